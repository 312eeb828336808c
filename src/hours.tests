import random

expect [0, 1799, 1800, 3600, 5399, 5400].map(seconds => nearest_hours(seconds))
  == [0, 0, 1, 1, 1, 2]

expect apportion_hours([], 0) == []
expect apportion_hours([1799, 1801, 7200], 3) == [0, 1, 2]

// The nearest hours would be too many, and then too few.
expect apportion_hours([1800, 1800], 1) == [1, 0]
expect apportion_hours([2000, 2600, 2600], 2) == [0, 1, 1]
expect apportion_hours([1200, 1200, 1200], 1) == [1, 0, 0]
expect apportion_hours([0, 3600, 1100, 1300, 1200], 2) == [0, 1, 0, 1, 0]

// The total may itself have been rounded either way.
expect apportion_hours([3600, 1], 2) == [1, 1]
expect apportion_hours([3599, 3600], 1) == [0, 1]

// A slow model. It starts from the nearest hours, and mends their sum an hour at a time, each time
// by the figure that's furthest out.
fn mended_hours(amounts: [Int], total: Int) -> List<Int> {
  var hours = amounts.map(seconds => (seconds + 1800) / 3600)
  while hours.sum() != total {
    errors = List.filled_by(amounts.size, index => (amounts[index] - 3600 * hours[index], -index))
    if hours.sum() < total {
      hours[errors.find_max_by(error => error) else panic("there's an amount")] += 1
    } else {
      hours[errors.find_min_by(error => error) else panic("there's an amount")] -= 1
    }
  }

  hours
}

test "apportioning agrees with mending the nearest hours one at a time" (seed: u64) {
  var rng = random.new(seed)
  step = each(1, 600, 1800)  // The larger steps give ties, halves and whole hours.
  amounts = List.filled_by(rng.below(40), _ => step * rng.below(1 << rng.below(40)))
  total = each(amounts.sum() / 3600, amounts.sum().ceil_div(3600))
  expect apportion_hours(amounts, total) == mended_hours(amounts, total)
}
