// A row of numbers, in which the first one that's small enough is found without visiting the rest.

// Each place has this until it's set.
pub const unset = Int.max_value()

// `least` is a binary tree, with its root at 1 and the children of n at 2n and 2n + 1. Its second
// half is the row, and each number before that is the lesser of its two children.
pub type MinTree { least: List<Int>, depth: Size, pub readonly width: Size }

pub fn MinTree.new(size: Size) -> MinTree {
  depth = max(size - 1, 0).bit_width()
  MinTree { least: List.filled(2 << depth, unset), depth, width: 1 << depth }
}

pub fn MinTree.set(edit self, place: Size, number: Int) {
  require place < @width

  var at = @width + place
  @least[at] = number
  while at > 1 {
    at /= 2
    lesser = min(@least[2 * at], @least[2 * at + 1])
    if replace(edit @least[at], lesser) == lesser { break }
  }
}

pub fn MinTree.first_at_most(self, limit: Int) -> Size? {
  if @least[1] > limit { return none }
  var at = 1
  for _ in 0..@depth {
    at = if @least[2 * at] <= limit { 2 * at } else { 2 * at + 1 }
  }

  at - @width
}
