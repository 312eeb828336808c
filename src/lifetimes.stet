// Finds the jobs or the reservations that were around in a period, without reading the others.
// history.stet indexes both by how long they last, and then by when they begin.
import server/store
import ./history { History, Job, Reservation, group_for, last_group }
import ./periods { Period, Time, last_second }

type Rows<Row: Copy + Owned> = store.Iter<Text, Row, store.InMemory, store.ByIndex<(Int, Int)>>

// A kind of row that has such an index. `rows_between` proves that the index goes by these times.
pub trait Lasting: Copy + Owned {
  indexed(history: History) -> Rows<Self>
  spec saved(history: History) -> SpecMap<Text, Self>
  begins(self) -> Time? uses nothing
  ends(self) -> Time? uses nothing
}

pub Job is Lasting {
  inline fn indexed(history: History) -> Rows<Job> {
    history.jobs.all_by(it => it.lifetime_and_start)
  }

  spec fn saved(history: History) -> SpecMap<Text, Job> { history.jobs.contents() }
  fn begins(self) -> Time? { @submission?.at else @start?.at }
  fn ends(self) -> Time? { @end }
}

pub Reservation is Lasting {
  inline fn indexed(history: History) -> Rows<Reservation> {
    history.reservations.all_by(it => it.lifetime_and_start)
  }

  spec fn saved(history: History) -> SpecMap<Text, Reservation> { history.reservations.contents() }
  fn begins(self) -> Time? { @booking?.from }
  fn ends(self) -> Time? { @end() }
}

fn reaches<Row: Lasting>(row: Row, period: Period) -> Bool {
  row.begins() is some(start)
    and start.second < period.to
    and (row.ends()?.second else last_second) >= period.from
}

spec fn group_of<Row: Lasting>(row: Row) -> Int {
  start = row.begins() else return 0
  group_for(start, row.ends())
}

// What a report keeps of such a row.
pub trait Gathered {
  type Row: Lasting

  // Returns none if the report has no use for the row.
  of(history: History, take name: Text, take row: Self.Row, period: Period) -> Self?
    from history
    proved require is_found(history, name, row, period)

  // For proofs: the row that it came from, which rows `of` has to keep, and what's right of them.
  spec row_name(self) -> Text
  spec is_due(row: Self.Row, period: Period) -> Bool
  spec is_true_to(self, history: History, period: Period) -> Bool
}

spec fn is_found<Row: Lasting>(history: History, name: Text, row: Row, period: Period) -> Bool {
  Row.saved(history).get(name) is some(saved) and identical(saved, row) and reaches(row, period)
}

// What's kept of the wanted rows that reach the period, in no particular order.
pub fn gather<T: Gathered>(
  history: History,
  period: Period,
  is_wanted: fn(T.Row) -> Bool,
) -> List<T> {
  from history
  claim every each in result { each.is_true_to(history, period) }
  claim every name, row in T.Row.saved(history) {
    if reaches(row, period) and T.is_due(row, period) and is_wanted(row) { lists(result, name) }
  }

  var found = List<T>()
  for group in 0..last_group + 1 {
    invariant every name, row in T.Row.saved(history) {
      if reaches(row, period)
          and T.is_due(row, period)
          and is_wanted(row)
          and group_of(row) < group {
        lists(found, name)
      }
    }

    found.append(gather_group<T>(history, group, period, is_wanted))
  }

  found
}

fn gather_group<T: Gathered>(
  history: History,
  group: Int,
  period: Period,
  is_wanted: fn(T.Row) -> Bool,
) -> List<T> {
  from history
  require 0 <= group <= last_group
  claim every each in result { each.is_true_to(history, period) }
  claim every name, row in T.Row.saved(history) {
    if reaches(row, period)
        and T.is_due(row, period)
        and is_wanted(row)
        and group_of(row) == group {
      lists(result, name)
    }
  }

  rows = rows_between<T.Row>(history, group, period.from - (1 << group), period.to)

  // A row of this group that began any earlier was over before the period.
  prove every name, row in T.Row.saved(history) {
    if reaches(row, period) and group_of(row) == group { rows.rows_left().has(name) }
  }

  var found = List<T>()
  for entry in rows {
    invariant every each in found { each.is_true_to(history, period) }
    invariant every name, row in T.Row.saved(history) {
      if reaches(row, period)
          and T.is_due(row, period)
          and is_wanted(row)
          and group_of(row) == group {
        _rest.rows_left().has(name) or lists(found, name)
      }
    }

    row = entry.value()
    if not reaches(row, period) or not is_wanted(row) { continue }
    if T.of(history, entry.key(), row, period) is some(kept) { found.push(kept) }
  }

  found
}

spec fn lists<T: Gathered>(found: [T], name: Text) -> Bool {
  any each in found { each.row_name() == name }
}

// The rows of one group that begin in `from..to`.
fn rows_between<Row: Lasting>(history: History, group: Int, from: Int, to: Int) -> Rows<Row> {
  from history
  claim not result.has_started and not result.plan.is_limited
  claim every name, row in result.plan.rows { Row.saved(history).get(name) == some(row) }
  claim every name, row in Row.saved(history) {
    if row.begins() is some(start)
        and from <= start.second < to
        and group_for(start, row.ends()) == group {
      result.rows_left().has(name)
    }
  }

  Row.indexed(history).from((group, from)).before((group, to))
}
