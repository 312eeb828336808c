// How something goes on and off, as a node's failure does, and each reason for blocking a job.

// What happened to it in one second.
pub data Switch { went_on: Bool = false, went_off: Bool = false }

// Two events in one second have no order, so going both on and off changes nothing.
pub fn Switch.leaves_on(self, was_on: Bool) -> Bool {
  if @went_on == @went_off { was_on } else { @went_on }
}

// The rest is for proofs about loops that read a table's rows in order of time.

// Whether a walk has just the rows from `done` on still to give.
pub spec fn are_left<K: Key + Copy + Owned, V: Copy + Owned>(
  left: SpecMap<K, V>,
  rows: [(K, V)],
  done: Int,
) -> Bool {
  0 <= done <= rows.size and every index, row in rows { left.has(row.0) == (index >= done) }
}

// Whether the first rows leave it on.
pub spec fn is_on_after<Row: Exact>(rows: [Row], done: Int, switch_in: fn(Row) -> Switch) -> Bool {
  last_word(rows, done, switch_in) is some(index) and switch_in(rows[index]).went_on
}

// The last of the first rows in which it went just on or just off.
spec fn last_word<Row: Exact>(rows: [Row], done: Int, switch_in: fn(Row) -> Switch) -> Int? {
  claim if result is some(index) {
    0 <= index < min(done, rows.size) and switch_in(rows[index]).decides()
  }

  claim every later in (result else -1) + 1..min(done, rows.size) {
    not switch_in(rows[later]).decides()
  }

  if done <= 0 { return none }
  if done <= rows.size and switch_in(rows[done - 1]).decides() { return done - 1 }
  last_word(rows, done - 1, switch_in)
}

spec fn Switch.decides(self) -> Bool { @went_on != @went_off }
