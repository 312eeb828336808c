// Rounds node-seconds to whole node-hours.

pub const hour = 3600

// The claims below spell out an hour's seconds, so that they don't share a slip with the code.
pub spec fn is_within_an_hour(hours: Int, seconds: Int) -> Bool {
  -3600 < 3600 * hours - seconds < 3600
}

pub spec fn nearest(seconds: Int) -> Int { (seconds + 1800).floor_div(3600) }

// What it means to round some amounts of seconds to hours that add up to a total.
pub spec fn is_apportioned(hours: [Int], amounts: [Int], total: Int) -> Bool {
  hours.size == amounts.size
    and hours.sum() == total
    and every i in 0..hours.size { is_within_an_hour(hours[i], amounts[i]) }
    and largest_go_up(hours, amounts)
    and if amounts.sum(seconds => nearest(seconds)) == total {
      every i in 0..hours.size { hours[i] == nearest(amounts[i]) }
    }
}

// If one went up and another didn't, it had the larger fraction, or the same and came first.
spec fn largest_go_up(hours: [Int], amounts: [Int]) -> Bool {
  hours.size <= amounts.size and every i in 0..hours.size {
    every j in 0..hours.size {
      if 3600 * hours[i] > amounts[i] and 3600 * hours[j] <= amounts[j] {
        (ours, theirs) = (amounts[i].floor_mod(3600), amounts[j].floor_mod(3600))
        ours > theirs or (ours == theirs and i < j)
      }
    }
  }
}

// A half goes up.
pub fn nearest_hours(seconds: Int) -> Int {
  claim result == nearest(seconds) and is_within_an_hour(result, seconds)

  seconds.floor_div(hour) + if leftover(seconds) >= hour / 2 { 1 } else { 0 }
}

// Rounds each amount of seconds up or down, so that the hours add up to `total`. The largest
// leftovers go up, and of equal ones, the first. That gives the nearest hours whenever those add
// up.
pub fn apportion_hours(amounts: [Int], total: Int) -> List<Int> {
  proved require is_within_an_hour(total, amounts.sum())
  claim is_apportioned(result, amounts, total)

  proof total_is_in_reach(amounts)
  going_up = total - amounts.sum(seconds => seconds.floor_div(hour))
  cutoff = cutoff_for(amounts, going_up)
  var ties_going_up = going_up - amounts.count(seconds => leftover(seconds) > cutoff)
  var rounded = List<Int>()
  spec ties = ties_going_up
  proof ties_make_the_difference(amounts, cutoff)
  for index, seconds in amounts {
    invariant rounded.size == index
    invariant ties_going_up
      == max(ties - amounts[..index].count(each => leftover(each) == cutoff), 0)
    invariant rounded.sum()
      == amounts[..index].sum(each => each.floor_div(hour))
        + amounts[..index].count(each => leftover(each) > cutoff)
        + ties
        - ties_going_up
    invariant every i in 0..index {
      down = amounts[i].floor_div(hour)
      (rounded[i] == down + 1 and leftover(amounts[i]) >= cutoff)
        or (rounded[i] == down and leftover(amounts[i]) < cutoff)
        or (rounded[i] == down and leftover(amounts[i]) == cutoff and ties_going_up == 0)
    }

    invariant largest_go_up(rounded, amounts)

    var hours = seconds.floor_div(hour)
    if leftover(seconds) > cutoff {
      hours += 1
    } else if leftover(seconds) == cutoff and ties_going_up > 0 {
      hours += 1
      ties_going_up -= 1
    }

    rounded.push(hours)
  }

  proof one_sided_misses_show(rounded, amounts, cutoff >= 1800)
  rounded
}

// Finds by bisection a leftover that at least `going_up` amounts reach, and no more than that pass.
// It's never 0, so a whole number of hours stays as it is.
fn cutoff_for(amounts: [Int], going_up: Int) -> Int {
  proved require 0 <= going_up <= amounts.count(seconds => leftover(seconds) > 0)
  claim 0 < result < hour
  claim amounts.count(seconds => leftover(seconds) > result)
    <= going_up
    <= amounts.count(seconds => leftover(seconds) >= result)

  var low = 1, high = hour
  while high - low > 1 {
    // A cutoff of `low` lets enough of them go up, and one of `high` lets no more than enough.
    invariant amounts.count(seconds => leftover(seconds) >= high)
      <= going_up
      <= amounts.count(seconds => leftover(seconds) >= low)

    middle = (low + high) / 2
    if amounts.count(seconds => leftover(seconds) >= middle) >= going_up {
      low = middle
    } else {
      high = middle
    }
  }

  low
}

fn leftover(seconds: Int) -> Int { seconds.floor_mod(hour) }

// Rounding every amount down isn't too much, and rounding every one up is enough.
proof fn total_is_in_reach(amounts: [Int]) {
  spec down = amounts.sum(seconds => seconds.floor_div(hour))
  claim hour * down
    <= amounts.sum()
    <= hour * (down + amounts.count(seconds => leftover(seconds) > 0))

  if not amounts.is_empty() { total_is_in_reach(amounts[..amounts.size - 1]) }
}

proof fn ties_make_the_difference(amounts: [Int], cutoff: Int) {
  claim amounts.count(seconds => leftover(seconds) >= cutoff)
    == amounts.count(seconds => leftover(seconds) > cutoff)
      + amounts.count(seconds => leftover(seconds) == cutoff)

  if not amounts.is_empty() {
    ties_make_the_difference(amounts[..amounts.size - 1], cutoff)
  }
}

// Figures that only miss the nearest in one direction can't have the same sum, unless none misses.
proof fn one_sided_misses_show(hours: [Int], amounts: [Int], are_low: Bool) {
  require hours.size == amounts.size
  require every i in 0..hours.size {
    if are_low { hours[i] <= nearest(amounts[i]) } else { hours[i] >= nearest(amounts[i]) }
  }

  spec nearest_sum = amounts.sum(seconds => nearest(seconds))
  claim if are_low { hours.sum() <= nearest_sum } else { hours.sum() >= nearest_sum }
  claim if hours.sum() == nearest_sum {
    every i in 0..hours.size { hours[i] == nearest(amounts[i]) }
  }

  if not hours.is_empty() {
    one_sided_misses_show(hours[..hours.size - 1], amounts[..hours.size - 1], are_low)
  }
}
