// Histories that have to give the same replies: the order of events doesn't matter, and a leader
// learns little of other projects.
import random
import server/scenarios
import ./events { Event }
import ./model { claims_on, reason_at, submissions, waiting_at }
import ./reasons { Reason }
import ./samples {
  all_reports, blocked, ended, failed, history_of, leaders_reports, repaired, reserved, started,
  submitted, unblocked,
}
import ./scenes {
  holder_of, issue_key, minute, operator, post_events, range, set_up_machine, with_server,
}
import ./worlds { Scale, World, jumbled, random_world }

// A world with only what a leader may know: their own jobs, why those were blocked as they waited,
// and when they had a node that was counted for something else. Whatever that was, it's a failure
// here.
fn as_known_to(project: Str, world: World) -> List<Event> {
  ours = submissions(world.events).filter(each => each.project == project).map(each => each.job)
  var events = world.events.filter(event => match event {
    :job_submitted(it) => ours.has(it.job)
    :job_started(it) => ours.has(it.job)
    :job_ended(it) => ours.has(it.job)
    else => false
  })

  for stretch in world.stretches() {
    for job in waiting_at(world.events, stretch.from).map(each => each.job) {
      if not ours.has(job) { continue }
      counted = reason_at(world.events, job, stretch.from)
      for reason in Reason.all {
        events.push(
          if counted == reason {
            blocked(stretch.from, job, reason)
          } else {
            unblocked(stretch.from, job, reason)
          }
        )
      }
    }

    for node in 1..=world.node_count {
      place = claims_on(world.events, node, stretch.from)
        .find_where(each => each.kind is :job and ours.has(each.name))
      is_lost = place is some(index) and index > 0
      events.push(if is_lost { failed(stretch.from, node) } else { repaired(stretch.from, node) })
    }
  }

  events
}

// All that Ann is sent by a new server that has these events beside her own. Her job has nodes 1
// and 2 from 09:10 to 09:40. `two_worlds` would find the routes by itself, but it tries every word
// in each of the five inputs of /jobs, and doesn't finish.
fn replies_to_ann(others: List<Event>) -> List<(Int, Text)> {
  var replies = List<(Int, Text)>()
  with_server(() => {
    set_up_machine(10)
    ann = holder_of(issue_key("ann", "leader", "climate"))
    own = [
      submitted(minute(0), "ice", "climate", 2),
      started(minute(10), "ice", "1-2"),
      ended(minute(40), "ice"),
      submitted(minute(30), "cloud", "climate", 9),
    ]

    expect post_events(operator(), own + others).int_at("recorded") == own.size + others.size
    for path in [
      "/usage", "/jobs", "/breakdown", "/conflicts", "/missed-starts", "/keys", "/healthz",
    ] {
      for query in ["project=climate", "project=climate&offset=1&limit=1", "project=fusion"] {
        for (from, to) in [(0, 60), (15, 16), (20, 21), (-9, 0)] {
          reply = ann.get("{path}?{query}&{range(minute(from), minute(to))}")
          replies.push((reply.status(), reply.body))
        }
      }
    }
  })

  expect replies[0].0 == 200
  replies
}

test "the same events give the same bytes, in any order and however often" (seed: u64) {
  world = random_world(seed, each(Scale.all))
  var rng = random.new(seed)
  expected = all_reports(world.history, world.period)
  for events in [world.events, world.events.reversed(), jumbled(edit rng, world.events)] {
    expect all_reports(history_of(world.node_count, events), world.period) == expected
  }
}

test "of other events, a leader's reports only show when their jobs were blocked or lost nodes" (
  seed: u64,
) {
  world = random_world(seed, each(Scale.all))
  known = history_of(world.node_count + 1, as_known_to("climate", world))
  expect leaders_reports(known, "climate", world.period)
    == leaders_reports(world.history, "climate", world.period)
}

test "a leader can't tell that another project exists, unless it takes their job's nodes"
    with scenarios {
  others = [
    submitted(minute(-5), "plasma", "fusion", 8),
    blocked(minute(0), "plasma", :dependency),
    blocked(minute(0), "ice2", :user),  // This name begins with that of Ann's job.
    reserved(minute(0), none, "drain", "1-10", "plasma"),
    // Ann's job had node 2 first, and is still charged for it.
    started(minute(20), "plasma", "2-9"),
    failed(minute(15), 10),
    reserved(minute(25), minute(50), "upgrade", "1"),
  ]

  expect replies_to_ann(others) == replies_to_ann([])
}

test "a leader whose job loses a node can tell when, but not which node or what took it"
    with scenarios {
  lost_to_job = replies_to_ann([
    submitted(minute(0), "plasma", "fusion", 5),
    started(minute(5), "plasma", "2-6"),
    ended(minute(20), "plasma"),
  ])
  expect lost_to_job == replies_to_ann([failed(minute(10), 1), repaired(minute(20), 1)])
  expect lost_to_job != replies_to_ann([])
}
