import random
import tasks
import server/scenarios
import ./breakdown { breakdown_of }
import ./events { Event }
import ./model { claims_on, reason_at, waiting_at, would_fit }
import ./samples {
  answered, at, blocked, ended, history_of, reserved, started, submitted, unblocked,
}
import ./scenes {
  categories, listed_conflicts, minute, missed, operator, post_events, range, report, with_events,
}
import ./sweep { Categories }
import ./worlds { Scale, World, random_world }

// What the stretch would be listed as, if it were the whole range.
fn missed_in(world: World, stretch: Period) -> MissedStart? {
  (second, seconds) = (stretch.from, stretch.to - stretch.from)
  var free = 0, held_for = List<Text?>()
  for node in 1..=world.node_count {
    match claims_on(world.events, node, second).first() {
      some(counted) => if counted.kind is :hold { held_for.push(counted.held_for) }
      none => free += 1
    }
  }

  could_start = waiting_at(world.events, second).filter(
    each => reason_at(world.events, each.job, second) is none and would_fit(each, free, held_for)
  )

  first = try could_start.min_by(each => (each.at.second, each.job[..]))
  MissedStart {
    from: at(stretch.from),
    to: at(stretch.to),
    job: first.job,
    project: first.project,
    node_count: first.node_count,
    unexplained_node_seconds: free * seconds,
    held_node_seconds: held_for.count(job => job == first.job) * seconds,
  }
}

fn page_for(world: World, paging: Paging) -> MissedStarts {
  answered(missed_starts_in(world.history, world.period, paging))
}

test "the missed starts agree with looking at each job and node in each second" (seed: u64) {
  world = random_world(seed, each(Scale.all))
  var expected = List<MissedStart>()
  for stretch in world.stretches() {
    var missed = missed_in(world, stretch) else continue
    if expected.last() is some(last) and last.job == missed.job and last.to == missed.from {
      missed.from = last.from
      missed.unexplained_node_seconds += last.unexplained_node_seconds
      missed.held_node_seconds += last.held_node_seconds
      _ = expected.pop()
    }

    expected.push(missed)
  }

  expected.sort_by(
    each => (-each.unexplained_node_seconds - each.held_node_seconds, each.from.second)
  )
  count = expected.size
  expect page_for(world, Paging {}) == MissedStarts { count, missed_starts: expected }

  var rng = random.new(seed)
  (offset, limit) = (rng.between(0, count + 1), rng.between(1, 5))
  expect page_for(world, Paging { offset, limit }) == MissedStarts {
    count,
    missed_starts: expected[min(offset, count)..min(offset + limit, count)],
  }
}

test "the missed starts never overlap, and add up to what the breakdown can't explain" (seed: u64) {
  world = random_world(seed, each(Scale.all))
  listed = page_for(world, Paging {}).missed_starts.sorted_by(each => each.from.second)
  for next in 1..listed.size {
    expect listed[next - 1].to.second <= listed[next].from.second
  }

  breakdown = answered(breakdown_of(world.history, world.period))
  expect listed.sum(each => each.unexplained_node_seconds) == breakdown.categories.unexplained
}

// Only the last of 10,000 waiting jobs would fit, while 5,000 short ones come and go. Each report
// needs under 100ms, which a test counts in steps.
test "a long queue takes about as much work as it does in the breakdown" {
  has_holds = each(false, true)
  var events = List<Event>()
  for job in 1..10_000 {
    events.push(submitted(0, "{job}", "p", 20_000))
    if has_holds { events.push(reserved(0, none, "{job}", "{job}", "{job}")) }
  }

  events.extend([submitted(1, "small", "p", 1), started(0, "long", "20000")])
  for job in 0..5000 {
    events.extend([started(2 * job + 1, "short {job}", "1-10"), ended(2 * job + 2, "short {job}")])
  }

  history = history_of(20_000, events)
  period = Period { from: 0, to: 10_000 }
  limits = tasks.Limits { cpu: :total(150ms) }
  expect tasks.isolated(limits: limits, () => breakdown_of(history, period)) is not none
  page =
    tasks.isolated(limits: limits, () => { answered(missed_starts_in(history, period, Paging {})) })

  expect page.missed_starts.map(each => (each.job[..], each.from.second, each.to.second))
    == [("small", 1, 10_000)]
}

test "missed starts go to the first job submitted, come largest first, and are cut to the range"
    with scenarios {
  events = [
    submitted(minute(0), "R", "a", 6),
    started(minute(0), "R", "1-6"),
    ended(minute(30), "R"),
    submitted(minute(0), "L", "a", 8),
    started(minute(50), "L", "1-8"),
    submitted(minute(10), "S", "a", 2),
  ]

  with_events(events, () => {
    expect categories().unexplained == 18_000
    expect missed(report("/missed-starts"))
      == [("L", 30, 50, 12_000, 0), ("S", 10, 30, 4800, 0), ("S", 50, 60, 1200, 0)]

    page = report("/missed-starts", "&offset=1&limit=1")
    expect page.int_at("count") == 3 and missed(page) == [("S", 10, 30, 4800, 0)]
    expect missed(operator().get("/missed-starts?{range(minute(25), minute(35))}"))
      == [("L", 30, 35, 3000, 0), ("S", 25, 30, 1200, 0)]
  })
}

test "a scheduler that stalls behind a hold has missed a start, unless the job is blocked"
    with scenarios {
  events = [
    submitted(minute(0), "H", "a", 10),
    reserved(minute(0), none, "drain", "1-10", "H"),
    blocked(minute(20), "H", :user),
    unblocked(minute(40), "H", :user),
  ]

  with_events(events, () => {
    expect categories() == Categories { held_for_large_job: 36_000 }
    expect missed(report("/missed-starts")) == [("H", 0, 20, 0, 12_000), ("H", 40, 60, 0, 12_000)]
  })
}

test "a job whose start was lost has missed it, until the start is posted" with scenarios {
  with_events([submitted(minute(0), "A", "a", 4), ended(minute(50), "A")], () => {
    expect categories() == Categories { unexplained: 30_000, no_demand: 6000 }
    expect listed_conflicts().is_empty()
    expect missed(report("/missed-starts")) == [("A", 0, 50, 30_000, 0)]

    expect post_events(operator(), [started(minute(10), "A", "1-4")]).status() == 200
    expect categories() == Categories { running: 9600, unexplained: 6000, no_demand: 20_400 }
    expect missed(report("/missed-starts")) == [("A", 0, 10, 6000, 0)]
  })
}
