import random

test "the next place is the least one that's in the set, however far off" (seed: u64) {
  var rng = random.new(seed)
  last = rng.between(0, 5 * block_size)
  var cuts = Cuts(last), expected = List<Int>()
  for _ in 0..50 {
    if rng.chance(0.5) and expected.pop() is some(place) {
      cuts.remove(place)
    } else {
      // Many are at the ends of blocks.
      place = min(
        block_size * rng.below(6) + [0, block_size - 1, rng.below(block_size)][rng.below(3)],
        last,
      )
      cuts.add(place)
      expected.push_unique(place)
      rng.shuffle(edit expected)
    }

    for from in [0, rng.between(0, last), last] + expected {
      expect cuts.first_from(from) == expected.filter(place => place >= from).min()
      expect cuts.has(from) == expected.has(from)
    }
  }
}
