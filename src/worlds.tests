// Small random machines, whose events often tie, overlap or have gone missing.
import random { Rng }
import ./events { Event }
import ./history { History }
import ./nodes { NodeCount }
import ./periods { Period }
import ./samples { ended, failed, history_of, released, repaired, reserved, started, submitted }

// The history was given the events in another order, and some of them twice.
pub data World { node_count: NodeCount, period: Period, events: List<Event>, history: History }

const last_event = 12
const job_names: List<Text> = ["e", "b", "f", "a", "d", "c"]

pub fn random_world(seed: u64) -> World {
  var rng = random.new(seed), events = List<Event>()
  node_count = rng.between(1, 8)
  for job in job_names.first_items(rng.between(0, 6)) {
    add_job(edit events, edit rng, job, node_count)
  }

  for name in ["s", "r", "t"] { add_reservation(edit events, edit rng, name, node_count) }
  for _ in 0..rng.below(6) {
    (second, node) = (rng.below(last_event), rng.between(1, min(2, node_count)))
    events.push(if rng.chance(0.5) { failed(second, node) } else { repaired(second, node) })
  }

  var posted = events + rng.sample(events, events.size / 3)
  rng.shuffle(edit posted)
  from = rng.between(-1, last_event / 2)
  period = Period { from, to: rng.between(from, last_event + 2) }
  World { node_count, period, history: history_of(node_count, posted), events }
}

fn add_job(edit events: List<Event>, edit rng: Rng, job: Str, node_count: NodeCount) {
  times = List.filled_by(3, _ => rng.below(last_event)).sorted()
  project = if rng.chance(0.5) { "climate" } else { "fusion" }
  if rng.chance(0.9) {
    events.push(submitted(times[0], job, project, rng.between(1, node_count)))
  }

  if rng.chance(0.7) {
    events.push(started(times[1], job, some_nodes(edit rng, node_count)))
  }

  if rng.chance(0.7) { events.push(ended(times[2], job)) }
}

fn add_reservation(edit events: List<Event>, edit rng: Rng, name: Str, node_count: NodeCount) {
  from = rng.below(last_event / 2)
  to = if rng.chance(0.5) { some(rng.between(from, last_event)) } else { none }
  job = if rng.chance(0.7) { some(job_names[rng.below(3)]) } else { none }
  if rng.chance(0.7) {
    events.push(reserved(from, to, name, some_nodes(edit rng, node_count), job))
  }

  if rng.chance(0.3) { events.push(released(rng.below(last_event), name)) }
}

fn some_nodes(edit rng: Rng, node_count: NodeCount) -> Text {
  List.filled_by(rng.between(1, 4), _ => "{rng.between(1, node_count)}").join(",")
}
