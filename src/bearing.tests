// Events that have no bearing on a range must never make its reports fail.
import tasks
import ./events { Event }
import ./periods { Period }
import ./reports { all_reports }
import ./samples { history_of, reserved, submitted }

test "a hold that goes on moving doesn't shut off its first hour" {
  var events: List<Event> = [submitted(0, "j", "climate", 200)]
  for move in 0..1000 {
    nodes = List.filled_by(200, index => "{2 * index + 1 + move % 2}").join(",")
    events.push(reserved(300 * move, 300 * (move + 1), "{move}", nodes, "j"))
  }

  (first_hour, whole) = (history_of(1000, events[..13]), history_of(1000, events))
  for period in [Period { from: 0, to: 3600 }, Period { from: 0, to: 0 }] {
    found =
      tasks.isolated(limits: tasks.Limits { memory: 1 << 20 }, () => all_reports(whole, period))
    expect found == all_reports(first_hour, period)
  }
}
