import ./events { Event }
import ./samples {
  answered, blocked, ended, failed, history_of, released, repaired, reserved, started, submitted,
  unblocked,
}

// The timeline of seconds 10 to 20.
fn cut(history: History) -> Timeline { answered(timeline_of(history, Period { from: 10, to: 20 })) }

fn claims_of(events: [Event]) -> List<(Stake, Text, Int, Int)> {
  history = history_of(4, events)
  cut(history).claims
    .map(each => (each.stake, "{each.nodes.get()}", each.period.from, each.period.to))
}

test "a job waits until it starts or is canceled, and runs until it ends" {
  events = [
    submitted(0, "long", "p", 2),
    started(12, "long", "1-2"),
    submitted(11, "canceled", "p", 1),
    ended(15, "canceled"),
    started(0, "earlier", "3"),
    ended(9, "earlier"),
    submitted(20, "later", "p", 1),
  ]

  history = history_of(4, events)
  timeline = cut(history)
  expect timeline.jobs.map(named => named.name) == ["long", "canceled"]
  expect timeline.waits.map(wait => (wait.period.from, wait.period.to)) == [(10, 12), (11, 15)]
  expect claims_of(events) == [(:job(0), "1-2", 12, 20)]
}

test "a wait is cut where its job is blocked or unblocked, but its hold isn't" {
  events = [
    blocked(0, "j", :quota),
    submitted(5, "j", "p", 3),
    reserved(0, none, "r", "1-3", "j"),
    unblocked(12, "j", :quota),
    blocked(15, "j", :user),
    started(18, "j", "4"),
  ]

  history = history_of(4, events)
  expect cut(history).waits.map(wait => (wait.standing, wait.period.from, wait.period.to))
    == [(:blocked, 10, 12), (:ready, 12, 15), (:blocked, 15, 18)]
  expect claims_of(events) == [(:job(0), "4", 18, 20), (:hold(0), "1-3", 10, 18)]
}

test "a reservation ends when it runs out or is released, whichever is first" {
  expect claims_of([reserved(0, 15, "r", "1"), released(18, "r")])
    == [(:reservation(0), "1", 10, 15)]
  expect claims_of([reserved(0, 15, "r", "1"), released(12, "r")])
    == [(:reservation(0), "1", 10, 12)]
  expect claims_of([reserved(14, none, "r", "1"), released(12, "r")]).is_empty()
}

test "a hold only counts while its job is waiting" {
  hold = reserved(0, none, "r", "1-3", "j")
  expect claims_of([hold]).is_empty()
  expect claims_of([hold, submitted(12, "j", "p", 3), ended(17, "j")])
    == [(:hold(0), "1-3", 12, 17)]
}

test "a node is down from its first failure to its next repair" {
  events = [repaired(1, 1), failed(5, 1), failed(12, 1), repaired(14, 1), failed(18, 2)]
  expect claims_of(events) == [(:failure, "1", 10, 14), (:failure, "2", 18, 20)]
}

test "a failure and a repair in the same second leave a node as it was" {
  blip = [failed(15, 1), repaired(15, 1)]
  expect claims_of(blip).is_empty()
  expect claims_of([failed(0, 1)] + blip) == [(:failure, "1", 10, 20)]
}
