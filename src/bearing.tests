// Events that have no bearing on a range must never make its reports fail.
import random { Rng }
import tasks
import ./events { Event }
import ./periods { Period }
import ./reasons { Reason }
import ./samples {
  all_reports, blocked, ended, failed, history_of, released, repaired, reserved, started, submitted,
  unblocked,
}
import ./worlds { random_world }

test "a hold that goes on moving doesn't shut off its first hour" {
  var events: List<Event> = [submitted(0, "j", "climate", 200)]
  for move in 0..1000 {
    nodes = List.filled_by(200, index => "{2 * index + 1 + move % 2}").join(",")
    events.push(reserved(300 * move, 300 * (move + 1), "{move}", nodes, "j"))
  }

  (first_hour, whole) = (history_of(1000, events[..13]), history_of(1000, events))
  for period in [Period { from: 0, to: 3600 }, Period { from: 0, to: 0 }] {
    found =
      tasks.isolated(limits: tasks.Limits { memory: 1 << 20 }, () => all_reports(whole, period))
    expect found == all_reports(first_hour, period)
  }
}

// Kinds of event that leave the seconds of a small world, which are near 0, as they were.
type Distant =
  | job
  | reservation
  | hold
  | canceled_reservation
  | hold_for_a_job_that_has_started
  | outage
  | block

// Those that are later may have no end, and so may a hold once its job has started.
fn distant_events(edit rng: Rng, kind: Distant, is_later: Bool) -> List<Event> {
  var events = List<Event>()
  (length, has_end) = (1 << rng.below(30), not is_later or rng.chance(0.5))
  for number in 0..3000 {
    name = "distant {number}"
    from = if is_later { 20 + 2 * number } else { -20 - 2 * number - length }
    to = if has_end { some(from + length) } else { none }
    events.extend(match kind {
      :job => [submitted(from, name, "climate", 1), started(from, name, "1")]
        + if to is some(end) { [ended(end, name)] } else { [] }
      :reservation => [reserved(from, to, name, "1")]
      :hold => [reserved(from, to, name, "1", "waiting")]
      :canceled_reservation => [reserved(from, none, name, "1"), released(min(from, 0), name)]
      :hold_for_a_job_that_has_started => [reserved(from, none, name, "1", "started")]
      :outage => [failed(from, 1), repaired(from + 1, 1)]
      :block => {
        reason = Reason.all[rng.below(Reason.all.size)]
        [blocked(from, "waiting", reason), unblocked(from + 1, "waiting", reason)]
      }
    })
  }

  events
}

// The reports need under 40 KB, so the limit leaves less than 10 bytes for each distant event.
test "distant events change no report, and take none of its memory" (seed: u64) {
  (kind, is_later) = (each(Distant.all), each(false, true))
  var rng = random.new(seed)
  world = random_world(seed, :small)
  near = world.events + [
    submitted(-(1 << 31), "waiting", "climate", 1),
    submitted(-(1 << 31), "started", "climate", 1),
    started(-10, "started", "1"),
  ]

  history = history_of(world.node_count, near + distant_events(edit rng, kind, is_later))
  limits = tasks.Limits { memory: 64 << 10 }
  expect tasks.isolated(limits: limits, () => all_reports(history, world.period))
    == all_reports(history_of(world.node_count, near), world.period)
}

// Reading 3,000 rows for each of the five reports takes over 5ms, which a test counts in steps.
test "later jobs and reservations take none of a report's time" (seed: u64) {
  var rng = random.new(seed)
  history = history_of(1, distant_events(edit rng, each(:job, :reservation, :hold), true))
  limits = tasks.Limits { cpu: :total(2ms) }
  _ = tasks.isolated(limits: limits, () => all_reports(history, Period { from: 0, to: 20 }))
}
