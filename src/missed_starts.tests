import random
import ./breakdown { breakdown_of }
import ./model { claims_on, reason_at, waiting_at, would_fit }
import ./samples { at }
import ./worlds { Scale, World, random_world }

// What the stretch would be listed as, if it were the whole range.
fn missed_in(world: World, stretch: Period) -> MissedStart? {
  (second, seconds) = (stretch.from, stretch.to - stretch.from)
  var free = 0, held_for = List<Text?>()
  for node in 1..=world.node_count {
    match claims_on(world.events, node, second).first() {
      some(counted) => if counted.kind is :hold { held_for.push(counted.held_for) }
      none => free += 1
    }
  }

  could_start = waiting_at(world.events, second).filter(
    each => reason_at(world.events, each.job, second) is none and would_fit(each, free, held_for)
  )

  first = try could_start.min_by(each => (each.at.second, each.job[..]))
  MissedStart {
    from: at(stretch.from),
    to: at(stretch.to),
    job: first.job,
    project: first.project,
    node_count: first.node_count,
    unexplained_node_seconds: free * seconds,
    held_node_seconds: held_for.count(job => job == first.job) * seconds,
  }
}

fn page_for(world: World, paging: Paging) -> MissedStarts {
  missed_starts_in(world.history, world.period, paging) else panic("there's a machine")
}

test "the missed starts agree with looking at each job and node in each second" (seed: u64) {
  world = random_world(seed, each(Scale.all))
  var expected = List<MissedStart>()
  for stretch in world.stretches() {
    var missed = missed_in(world, stretch) else continue
    if expected.last() is some(last) and last.job == missed.job and last.to == missed.from {
      missed.from = last.from
      missed.unexplained_node_seconds += last.unexplained_node_seconds
      missed.held_node_seconds += last.held_node_seconds
      _ = expected.pop()
    }

    expected.push(missed)
  }

  expected.sort_by(
    each => (-each.unexplained_node_seconds - each.held_node_seconds, each.from.second)
  )
  count = expected.size
  expect page_for(world, Paging {}) == MissedStarts { count, missed_starts: expected }

  var rng = random.new(seed)
  (offset, limit) = (rng.between(0, count + 1), rng.between(1, 5))
  expect page_for(world, Paging { offset, limit }) == MissedStarts {
    count,
    missed_starts: expected[min(offset, count)..min(offset + limit, count)],
  }
}

test "the missed starts never overlap, and add up to what the breakdown can't explain" (seed: u64) {
  world = random_world(seed, each(Scale.all))
  listed = page_for(world, Paging {}).missed_starts.sorted_by(each => each.from.second)
  for next in 1..listed.size {
    expect listed[next - 1].to.second <= listed[next].from.second
  }

  breakdown = breakdown_of(world.history, world.period) else panic("there's a machine")
  expect listed.sum(each => each.unexplained_node_seconds) == breakdown.categories.unexplained
}
