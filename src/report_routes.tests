// These compare whole reports, as they're sent, on histories that should give the same ones.
import random
import ./events { Event }
import ./model { claims_on, reason_at, submissions, waiting_at }
import ./reasons { Reason }
import ./reports { all_reports, leaders_reports }
import ./samples { blocked, failed, history_of, repaired, unblocked }
import ./worlds { Scale, World, jumbled, random_world }

test "the same events give the same bytes, in any order and however often" (seed: u64) {
  world = random_world(seed, each(Scale.all))
  var rng = random.new(seed)
  expected = all_reports(world.history, world.period)
  for events in [world.events, world.events.reversed(), jumbled(edit rng, world.events)] {
    expect all_reports(history_of(world.node_count, events), world.period) == expected
  }
}

// A world with only what a leader may know: their own jobs, why those were blocked as they waited,
// and when they had a node that was counted for something else. Whatever that was, it's a failure
// here.
fn as_known_to(project: Str, world: World) -> List<Event> {
  ours = submissions(world.events).filter(each => each.project == project).map(each => each.job)
  var events = world.events.filter(event => match event {
    :job_submitted(it) => ours.has(it.job)
    :job_started(it) => ours.has(it.job)
    :job_ended(it) => ours.has(it.job)
    else => false
  })

  for stretch in world.stretches() {
    for job in waiting_at(world.events, stretch.from).map(each => each.job) {
      if not ours.has(job) { continue }
      counted = reason_at(world.events, job, stretch.from)
      for reason in Reason.all {
        events.push(
          if counted == reason {
            blocked(stretch.from, job, reason)
          } else {
            unblocked(stretch.from, job, reason)
          }
        )
      }
    }

    for node in 1..=world.node_count {
      place = claims_on(world.events, node, stretch.from)
        .find_where(each => each.kind is :job and ours.has(each.name))
      is_lost = place is some(index) and index > 0
      events.push(if is_lost { failed(stretch.from, node) } else { repaired(stretch.from, node) })
    }
  }

  events
}

test "of other events, a leader's reports only show when their jobs were blocked or lost nodes" (
  seed: u64,
) {
  world = random_world(seed, each(Scale.all))
  known = history_of(world.node_count + 1, as_known_to("climate", world))
  expect leaders_reports(known, "climate", world.period)
    == leaders_reports(world.history, "climate", world.period)
}
