// Rounds node-seconds to whole node-hours.

pub const hour = 3600

// A half goes up.
pub fn nearest_hours(seconds: Int) -> Int {
  seconds.floor_div(hour) + if leftover(seconds) >= hour / 2 { 1 } else { 0 }
}

// Rounds each amount of seconds up or down, so that the hours add up to `total`. The largest
// leftovers go up, and of equal ones, the first. That gives the nearest hours whenever those add
// up.
pub fn apportion_hours(amounts: [Int], total: Int) -> List<Int> {
  going_up = total - amounts.sum(seconds => seconds.floor_div(hour))
  cutoff = cutoff_for(amounts, going_up)
  var ties_going_up = going_up - amounts.count(seconds => leftover(seconds) > cutoff)
  var rounded = List<Int>()
  for seconds in amounts {
    var hours = seconds.floor_div(hour)
    if leftover(seconds) > cutoff {
      hours += 1
    } else if leftover(seconds) == cutoff and ties_going_up > 0 {
      hours += 1
      ties_going_up -= 1
    }

    rounded.push(hours)
  }

  rounded
}

// Finds by bisection a leftover that at least `going_up` amounts reach, and no more than that pass.
// It's never 0, so a whole number of hours stays as it is.
fn cutoff_for(amounts: [Int], going_up: Int) -> Int {
  var low = 1, high = hour
  while high - low > 1 {
    middle = (low + high) / 2
    if amounts.count(seconds => leftover(seconds) >= middle) >= going_up {
      low = middle
    } else {
      high = middle
    }
  }

  low
}

fn leftover(seconds: Int) -> Int { seconds.floor_mod(hour) }
