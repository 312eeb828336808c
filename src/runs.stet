// A value for each node, which is kept once for a whole run of neighbors that share it.
import ./cuts { Cuts }
import ./nodes { NodeCount, NodeId, Span }

// Each run ends at one of the `ends`, and its value is in that node's slot. Other slots are stale.
pub type Runs<T> { pub readonly values: ProofOnly<List<T>>, slots: List<T>, ends: Cuts }
  claim @values.size == @slots.size and @ends.has(0) and @ends.has(@slots.size)
  claim every end: Int {
    if @ends.has(end) { end <= @slots.size }
  }
  claim every index, value in @values {
    if @ends.has(index + 1) {
      identical(value, @slots[index])
    } else {
      identical(value, @values[index + 1])
    }
  }

// Whether the span's nodes all have the same value.
pub spec fn is_even<T: Exact>(values: [T], span: Span) -> Bool {
  span.last <= values.size and every index in span.first - 1..span.last {
    identical(values[index], values[span.first - 1])
  }
}

// Whether the only change is to the span's nodes, which again share a value.
pub spec fn is_repainted<T: Exact>(after: [T], before: [T], span: Span) -> Bool {
  after.size == before.size
    and is_even(before, span)
    and is_even(after, span)
    and every index, value in after {
      span.first <= index + 1 <= span.last or identical(value, before[index])
    }
}

pub fn Runs.new<T: Copy + Owned>(node_count: NodeCount, value: T) -> Runs<T> {
  claim result.values.size == node_count
  claim every each in result.values { identical(each, value) }

  var ends = Cuts(node_count)
  ends.add(0)
  ends.add(node_count)
  slots = List.filled(node_count, value)
  Runs { values: proof_only(slots), slots, ends }
}

pub fn Runs.at<T>(self, node: NodeId) -> read T {
  claim node <= @values.size and identical(result, @values[node - 1])

  @slots[@end_of(node) - 1]
}

// The start of the span, for as far as its values are like its first node's.
pub inline fn Runs.run_from<T>(self, span: Span, are_alike: fn(T, T) -> Bool) -> Span {
  claim result.first == span.first and result.last <= span.last <= @values.size
  claim every index in result.first - 1..result.last {
    identical(@values[index], @values[span.first - 1])
      or are_alike(@values[span.first - 1], @values[index])
  }

  if span.last > @slots.size { panic("the machine has no such node") }
  if span.first == span.last { return span }
  var end = @end_of(span.first)
  value = @slots[end - 1]
  while end < span.last {
    next = @end_of(end + 1)
    if not are_alike(value, @slots[next - 1]) { break }
    end = next
  }

  Span { first: span.first, last: min(end, span.last) }
}

pub spec fn Runs.is_one_run(self, span: Span) -> Bool {
  every node in span.first - 1..span.last + 1 {
    @ends.has(node) == (node == span.first - 1 or node == span.last)
  }
}

// Returns the value that the run had.
pub inline fn Runs.replace<T: Copy + Owned>(edit self, run: Span, take value: T) -> T {
  proved require @is_one_run(run) and is_even(@values, run)
  claim @is_one_run(run) and is_repainted(@values, old @values, run)
  claim identical(result, (old @values)[run.first - 1])
    and identical(@values[run.first - 1], old value)

  @values = proof_only(
    @values[..run.first - 1] + range_list(0, run.size()).map(_ => value) + @values[run.last..]
  )
  replace(edit @slots[run.last - 1], value)
}

pub inline fn Runs.make_one_run<T: Copy + Owned>(edit self, span: Span) {
  proved require is_even(@values, span)
  claim identical(@values, old @values) and @is_one_run(span)

  if span.first == span.last and @ends.has(span.first - 1) and @ends.has(span.last) { return }
  @cut_and_join(span)
}

// Runs are only joined here, so claims on scattered nodes don't cut and join them over and over.
fn Runs.cut_and_join<T: Copy + Owned>(edit self, span: Span) {
  proved require is_even(@values, span)
  claim identical(@values, old @values) and @is_one_run(span)

  if not @ends.has(span.last) { @cut_after(span.last) }
  if not @ends.has(span.first - 1) { @cut_after(span.first - 1) }
  var node = span.first
  while node < span.last {
    invariant span.first <= node <= span.last and @ends.has(span.first - 1) and @ends.has(span.last)
    invariant every earlier in span.first..node { not @ends.has(earlier) }

    end = @end_of(node)
    if end == span.last { break }
    @ends.remove(end)
    node = end + 1
  }
}

fn Runs.cut_after<T: Copy + Owned>(edit self, node: NodeId) {
  claim identical(@values, old @values)
  claim every other: Int {
    @ends.has(other) == (other == node or (old @ends).has(other))
  }

  @slots[node - 1] = copy @at(node)
  @ends.add(node)
}

// The last node of this one's run.
inline fn Runs.end_of<T>(self, node: NodeId) -> NodeId {
  claim node <= result <= @slots.size and @ends.has(result)
  claim every earlier in node..result { not @ends.has(earlier) }
  claim every index in node - 1..result { identical(@values[index], @slots[result - 1]) }

  if @ends.has(node) { return node }  // This is quicker than a search, where the runs are short.
  @ends.first_from(node) else panic("the machine has no such node")
}

pub proof fn recount<T: Exact>(after: [T], before: [T], span: Span, counts: fn(T) -> Bool) {
  require is_repainted(after, before, span)
  claim after.count(counts) - before.count(counts)
    == span.gain(counts(before[span.first - 1]), counts(after[span.first - 1]))
}
