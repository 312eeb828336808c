import server/scenarios
import ./model { claims_on, is_flagged, reason_at, submissions, waiting_at, would_fit }
import ./samples { answered, blocked, released, reserved, started, submitted, unblocked }
import ./scenes {
  categories, minute, missed, operator, post_events, report, set_up_machine, with_events,
  with_server,
}
import ./worlds { Scale, World, random_world }

data Tally {
  categories: Categories = Categories {},
  conflicted: Int = 0,
  projects: Map<Text?, Int> = Map(),
}

fn Tally.add(edit self, world: World, stretch: Period) {
  (second, seconds) = (stretch.from, stretch.to - stretch.from)
  var free = 0, held_for = List<Text?>()
  for node in 1..=world.node_count {
    claims = claims_on(world.events, node, second)
    if is_flagged(claims) { @conflicted += seconds }
    counted = claims.first() else {
      free += 1
      continue
    }

    match counted.kind {
      :failure => @categories.down += seconds
      :reservation => @categories.reserved += seconds
      :hold => {
        @categories.held_for_large_job += seconds
        held_for.push(counted.held_for)
      }
      :job => {
        @categories.running += seconds
        submission = submissions(world.events).filter(each => each.job == counted.name)
        @projects.get_or_insert(submission.first()?.project, 0) += seconds
      }
    }
  }

  waiting = waiting_at(world.events, second)
  (ready, blocked) = (
    waiting.filter(each => reason_at(world.events, each.job, second) is none),
    waiting.filter(each => reason_at(world.events, each.job, second) is not none),
  )

  if waiting.is_empty() {
    @categories.no_demand += free * seconds
  } else if ready.any(each => would_fit(each, free, held_for)) {
    @categories.unexplained += free * seconds
  } else if ready.is_empty() or blocked.any(each => would_fit(each, free, held_for)) {
    @categories.jobs_blocked += free * seconds
  } else {
    @categories.too_few_nodes_free += free * seconds
  }
}

test "the breakdown agrees with counting each node in each second" (seed: u64) {
  world = random_world(seed, each(Scale.all))
  var tally = Tally {}
  for stretch in world.stretches() { tally.add(world, stretch) }

  report = answered(breakdown_of(world.history, world.period))
  expect report.categories == tally.categories
  expect report.conflicted_node_seconds == tally.conflicted
  expect Map.of(report.projects, share => (share.project, share.used_node_seconds))
    == tally.projects
  expect report.projects.map(share => -share.used_node_seconds).is_sorted()
}

test "the breakdown has each category and each project's share" with scenarios {
  with_server(() => {
    expect report("/breakdown").text_at("error") == "no_machine"
    set_up_machine(10)
    events = [
      submitted(minute(0), "a", "climate", 2),
      started(minute(10), "a", "1-2"),
      submitted(minute(20), "b", "fusion", 9),
      started(minute(50), "never submitted", "2-3"),
    ]

    expect post_events(operator(), events).status() == 200
    expect report("/breakdown").body
      == `{"from":"2027-01-06T09:00:00Z","to":"2027-01-06T10:00:00Z","node_count":10,`
        + `"total_node_seconds":36000,"categories":{"running":6600,"down":0,"reserved":0,"no_demand":4800,`
        + `"held_for_large_job":0,"jobs_blocked":0,"too_few_nodes_free":18600,"unexplained":6000},`
        + `"conflicted_node_seconds":600,"projects":[{"project":"climate","used_node_seconds":6000},`
        + `{"project":null,"used_node_seconds":600}]}`
  })
}

test "too few nodes are only blamed while a job is ready, and no blocked one would fit"
    with scenarios {
  events = [
    submitted(minute(0), "R", "b", 6),
    started(minute(0), "R", "1-6"),
    submitted(minute(0), "L", "a", 8),
    blocked(minute(0), "L", :quota),
    unblocked(minute(10), "L", :quota),
    submitted(minute(20), "S", "a", 2),
    blocked(minute(20), "S", :user),
    unblocked(minute(50), "S", :user),
  ]

  with_events(events, () => {
    expect categories() == Categories {
      running: 21_600,
      jobs_blocked: 9600,
      too_few_nodes_free: 2400,
      unexplained: 2400,
    }

    expect missed(report("/missed-starts")) == [("S", 50, 60, 2400, 0)]
    usage = report("/usage", "&project=a")
    expect usage.int_at("waiting_seconds") == 6000
    expect usage.contains(`"blocked_seconds":{"dependency":0,"quota":600,"user":1800}`)
  })
}

test "claims from long before a range still count in it" with scenarios {
  (before, day) = (minute(-400 * 24 * 60), 24 * 3600)
  events = [
    submitted(before, "j", "p", 10),
    reserved(before, none, "drain", "1-6", "j"),
    reserved(before, before + 800 * day, "spare", "7"),
    released(minute(30), "spare"),
    reserved(minute(60), none, "upgrade", "8-10"),
  ]

  with_events(events, () => {
    expect categories() == Categories {
      held_for_large_job: 21_600,
      reserved: 1800,
      too_few_nodes_free: 5400,
      unexplained: 7200,
    }
  })
}
