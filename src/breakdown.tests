import ./model { claims_on, is_flagged, reason_at, submissions, waiting_at, would_fit }
import ./worlds { Scale, World, random_world }

data Tally {
  categories: Categories = Categories {},
  conflicted: Int = 0,
  projects: Map<Text?, Int> = Map(),
}

fn Tally.add(edit self, world: World, stretch: Period) {
  (second, seconds) = (stretch.from, stretch.to - stretch.from)
  var free = 0, held_for = List<Text?>()
  for node in 1..=world.node_count {
    claims = claims_on(world.events, node, second)
    if is_flagged(claims) { @conflicted += seconds }
    counted = claims.first() else {
      free += 1
      continue
    }

    match counted.kind {
      :failure => @categories.down += seconds
      :reservation => @categories.reserved += seconds
      :hold => {
        @categories.held_for_large_job += seconds
        held_for.push(counted.held_for)
      }
      :job => {
        @categories.running += seconds
        submission = submissions(world.events).filter(each => each.job == counted.name)
        @projects.get_or_insert(submission.first()?.project, 0) += seconds
      }
    }
  }

  waiting = waiting_at(world.events, second)
  (ready, blocked) = (
    waiting.filter(each => reason_at(world.events, each.job, second) is none),
    waiting.filter(each => reason_at(world.events, each.job, second) is not none),
  )

  if waiting.is_empty() {
    @categories.no_demand += free * seconds
  } else if ready.any(each => would_fit(each, free, held_for)) {
    @categories.unexplained += free * seconds
  } else if ready.is_empty() or blocked.any(each => would_fit(each, free, held_for)) {
    @categories.jobs_blocked += free * seconds
  } else {
    @categories.too_few_nodes_free += free * seconds
  }
}

test "the breakdown agrees with counting each node in each second" (seed: u64) {
  world = random_world(seed, each(Scale.all))
  var tally = Tally {}
  for stretch in world.stretches() { tally.add(world, stretch) }

  report = breakdown_of(world.history, world.period) else panic("there's a machine")
  expect report.categories == tally.categories
  expect report.conflicted_node_seconds == tally.conflicted
  expect Map.of(report.projects, share => (share.project, share.used_node_seconds))
    == tally.projects
  expect report.projects.map(share => -share.used_node_seconds).is_sorted()
}
