// A row of numbers, in which the first one that's small enough is found without visiting the rest.

// Each place has this until it's set.
pub const unset = Int.max_value()

// `least` is a binary tree, with its root at 1 and the children of n at 2n and 2n + 1. Its second
// half is the row, and each number before that is the lesser of its two children.
pub type MinTree { least: List<Int>, depth: Size, pub readonly width: Size }
  claim @depth < 60 and @width == 1 << @depth and @least.size == 2 * @width
  claim every at in 1..@width { is_settled(@least, at) }

spec fn is_settled(least: [Int], at: Int) -> Bool {
  1 <= at and 2 * at + 1 < least.size and least[at] == min(least[2 * at], least[2 * at + 1])
}

pub spec fn MinTree.number_at(self, place: Int) -> Int { @least.get(@width + place) else unset }

pub fn MinTree.new(size: Size) -> MinTree {
  claim result.width >= size
  claim every place in 0..result.width { result.number_at(place) == unset }

  depth = max(size - 1, 0).bit_width()
  MinTree { least: List.filled(2 << depth, unset), depth, width: 1 << depth }
}

pub fn MinTree.set(edit self, place: Size, number: Int) {
  require place < @width
  claim @width == old @width
  claim every other in 0..@width {
    @number_at(other) == if other == place { number } else { (old self).number_at(other) }
  }

  var at = @width + place
  @least[at] = number
  while at > 1 {
    // Only the parent of the number that last changed can be out of date.
    invariant every other in 1..@width { other == at / 2 or is_settled(@least, other) }

    at /= 2
    lesser = min(@least[2 * at], @least[2 * at + 1])
    if replace(edit @least[at], lesser) == lesser { break }
  }
}

pub fn MinTree.first_at_most(self, limit: Int) -> Size? {
  claim if result is some(place) { place < @width and @number_at(place) <= limit }
  claim every place in 0..(result else @width) { @number_at(place) > limit }

  if @least[1] > limit {
    proof root_is_least(self, 2 * @width)
    return none
  }

  var at = 1
  for level in 0..@depth {
    // The number at `at` is small enough, and everything to its left on this level is too large.
    invariant 1 << level <= at < 2 << level and at < @least.size and @least[at] <= limit
    invariant every left in 1 << level..at { @least[left] > limit }

    at = if @least[2 * at] <= limit { 2 * at } else { 2 * at + 1 }
  }

  at - @width
}

proof fn root_is_least(tree: MinTree, end: Int) {
  require 1 <= end <= tree.least.size
  decreases end
  claim every at in 1..end { tree.least[1] <= tree.least[at] }

  if end > 2 { root_is_least(tree, end - 1) }
}
