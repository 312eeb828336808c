// A set of places in a row, in which the next one is found without visiting the gap before it.
import bitset { BitSet }

// About the square root of the longest row, so that neither level has many words to search.
const block_size = 1024

pub type Cuts { blocks: List<BitSet>, occupied: BitSet }
  claim every index, block in @blocks {
    every offset: Int {
      if block.has(offset) { 0 <= offset < block_size and @occupied.has(index) }
    }
  }

// An empty set, with room for the places from 0 to `last`.
pub fn Cuts.new(last: Size) -> Cuts {
  claim every place: Int { not result.has(place) }

  Cuts { blocks: List.filled(last / block_size + 1, BitSet()), occupied: BitSet() }
}

pub inline fn Cuts.has(self, place: Int) -> Bool {
  place >= 0 and @blocks.get(place / block_size) is some(block) and block.has(place % block_size)
}

pub fn Cuts.add(edit self, place: Size) {
  claim every other: Int { @has(other) == (other == place or (old self).has(other)) }

  @blocks[place / block_size].add(place % block_size)
  @occupied.add(place / block_size)
}

pub fn Cuts.remove(edit self, place: Size) {
  claim every other: Int { @has(other) == (other != place and (old self).has(other)) }

  edit block = @blocks[place / block_size]
  block.remove(place % block_size)
  if block.first_from(0) is none { @occupied.remove(place / block_size) }
}

// The first of the set that's at this place or after it.
pub fn Cuts.first_from(self, place: Size) -> Size? {
  claim if result is some(found) { found >= place and @has(found) }
  claim every other: Int {
    if other >= place and @has(other) { result is some(found) and found <= other }
  }

  index = place / block_size
  if @blocks[index].first_from(place % block_size) is some(offset) {
    return index * block_size + offset
  }

  next = try @occupied.first_from(index + 1)
  next * block_size + (@blocks[next].first_from(0) else panic("an occupied block is empty"))
}
