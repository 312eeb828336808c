import ./periods { Second, first_second, last_second }
import ./samples { ended, history_of, submitted }

fn is_found(arrival: Second, end: Second?, period: Period) -> Bool {
  var history = history_of(1, [submitted(arrival, "j", "p", 1)])
  if end is some(second) { _ = history.record(ended(second, "j")) }
  jobs_during(history, period).size == 1
}

test "a job is found in just the ranges that it was around for" (
  life: Period,
  has_ended: Bool,
  period: Period,
) {
  expected = life.from < period.to and (life.to >= period.from or not has_ended)
  expect is_found(life.from, if has_ended { some(life.to) } else { none }, period) == expected
}

test "a job of any length is found in its first second" {
  lifetime = min((1 << each(0..=39)) + each(-1, 0, 1), last_second - first_second)
  expect is_found(first_second, first_second + lifetime, Period {
    from: first_second,
    to: first_second + 1,
  })
}
