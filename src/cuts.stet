// A set of places in a row, in which the next one is found without visiting the gap before it.
import bitset { BitSet }

// A search reads at most 8 words of blocks, and in a row of a million, 62 words of `occupied`.
const block_size = 256

// `flags` says the same as `blocks`, and is quicker to test.
pub type Cuts { flags: List<Bool>, blocks: List<BitSet>, occupied: BitSet }
  claim every place: Int {
    (@flags.get(place) else false)
      == (place >= 0
        and @blocks.get(place / block_size) is some(block)
        and block.has(place % block_size))
  }
  claim every index, block in @blocks {
    every offset: Int {
      if block.has(offset) { 0 <= offset < block_size and @occupied.has(index) }
    }
  }

// An empty set, with room for the places from 0 to `last`.
pub fn Cuts.new(last: Size) -> Cuts {
  claim every place: Int { not result.has(place) }

  Cuts {
    flags: List.filled(last + 1, false),
    blocks: List.filled(last / block_size + 1, BitSet()),
    occupied: BitSet(),
  }
}

pub inline fn Cuts.has(self, place: Int) -> Bool { @flags.get(place) else false }

pub fn Cuts.add(edit self, place: Size) {
  claim every other: Int { @has(other) == (other == place or (old self).has(other)) }

  @flags[place] = true
  @blocks[place / block_size].add(place % block_size)
  @occupied.add(place / block_size)
}

pub fn Cuts.remove(edit self, place: Size) {
  claim every other: Int { @has(other) == (other != place and (old self).has(other)) }

  @flags[place] = false
  edit block = @blocks[place / block_size]
  block.remove(place % block_size)
  if block.first_from(0) is none { @occupied.remove(place / block_size) }
}

// The first of the set that's at this place or after it.
pub fn Cuts.first_from(self, place: Size) -> Size? {
  claim if result is some(found) { found >= place and @has(found) }
  claim every other: Int {
    if other >= place and @has(other) { result is some(found) and found <= other }
  }

  index = place / block_size
  if @blocks[index].first_from(place % block_size) is some(offset) {
    proof @has_its_blocks(index, offset)
    return index * block_size + offset
  }

  next = try @occupied.first_from(index + 1)
  offset = @blocks[next].first_from(0) else panic("an occupied block is empty")
  proof @has_its_blocks(next, offset)
  next * block_size + offset
}

proof fn Cuts.has_its_blocks(self, index: Size, offset: Size) {
  require index < @blocks.size, @blocks[index].has(offset)
  claim @flags.get(index * block_size + offset) == some(true)

  place = index * block_size + offset
  prove place / block_size == index and place % block_size == offset
}
