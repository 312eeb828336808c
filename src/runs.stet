// A value for each node, which is kept once for a whole run of neighbors that share it.
import ./cuts { Cuts }
import ./nodes { NodeCount, NodeId, Span }

// Each run ends at one of the `ends`, and its value is in that node's slot. Other slots are stale.
pub type Runs<T> { pub readonly values: ProofOnly<List<T>>, slots: List<T>, ends: Cuts }
  claim @values.size == @slots.size and @ends.has(0) and @ends.has(@slots.size)
  claim every index, value in @values {
    if @ends.has(index + 1) {
      identical(value, @slots[index])
    } else {
      identical(value, @values[index + 1])
    }
  }

// Whether the span's nodes all have the same value.
pub spec fn is_even<T: Exact>(values: [T], span: Span) -> Bool {
  span.last <= values.size and every index in span.first - 1..span.last {
    identical(values[index], values[span.first - 1])
  }
}

// Whether the only change is to the span's nodes, which again share a value.
pub spec fn is_repainted<T: Exact>(after: [T], before: [T], span: Span) -> Bool {
  after.size == before.size
    and is_even(before, span)
    and is_even(after, span)
    and every index, value in after {
      span.first <= index + 1 <= span.last or identical(value, before[index])
    }
}

pub fn Runs.new<T: Copy + Owned>(node_count: NodeCount, value: T) -> Runs<T> {
  claim result.values.size == node_count
  claim every each in result.values { identical(each, value) }

  var ends = Cuts(node_count)
  ends.add(0)
  ends.add(node_count)
  slots = List.filled(node_count, value)
  Runs { values: proof_only(slots), slots, ends }
}

pub fn Runs.at<T>(self, node: NodeId) -> read T {
  claim node <= @values.size and identical(result, @values[node - 1])

  @slots[@end_of(node) - 1]
}

// The start of the span, for as far as its values are like its first node's.
pub inline fn Runs.stretch<T>(self, span: Span, are_alike: fn(T, T) -> Bool) -> Span {
  if span.first == span.last { return span }
  var end = @end_of(span.first)
  value = @slots[end - 1]
  while end < span.last {
    next = @end_of(end + 1)
    if not are_alike(value, @slots[next - 1]) { break }
    end = next
  }

  Span { first: span.first, last: min(end, span.last) }
}

// Edits the value that the span's nodes share.
pub inline fn Runs.update<T: Copy + Owned, R: Owned>(
  edit self,
  span: Span,
  change: fn(edit T) -> R,
) -> R {
  @make_one_run(span)
  outcome = change(edit @slots[span.last - 1])
  @values = proof_only(repainted(@values, span, @slots[span.last - 1]))
  outcome
}

spec fn repainted<T: Exact>(values: [T], span: Span, value: T) -> [T] {
  range_list(0, values.size)
    .map(index => if span.first <= index + 1 <= span.last { value } else { values[index] })
}

// Runs are only joined here, so claims on scattered nodes don't cut and join them over and over.
fn Runs.make_one_run<T: Copy + Owned>(edit self, span: Span) {
  if not @ends.has(span.first - 1) { @cut_after(span.first - 1) }
  if not @ends.has(span.last) { @cut_after(span.last) }
  var node = span.first
  while node < span.last {
    end = @end_of(node)
    if end == span.last { break }
    @ends.remove(end)
    node = end + 1
  }
}

fn Runs.cut_after<T: Copy + Owned>(edit self, node: NodeId) {
  @slots[node - 1] = copy @at(node)
  @ends.add(node)
}

// The last node of this one's run.
inline fn Runs.end_of<T>(self, node: NodeId) -> NodeId {
  if @ends.has(node) { return node }  // This is quicker than a search, where the runs are short.
  @ends.first_from(node) else panic("the machine has no such node")
}

pub proof fn recount<T: Exact>(after: [T], before: [T], span: Span, counts: fn(T) -> Bool) {
  require is_repainted(after, before, span)
  claim after.count(counts) - before.count(counts)
    == (if counts(after[span.first - 1]) { span.size() } else { 0 })
      - (if counts(before[span.first - 1]) { span.size() } else { 0 })
}
