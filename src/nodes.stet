// The machine's nodes, which are numbered from 1, and sets of them.

// This is several times the largest machine that has been built.
pub const max_nodes = 1_000_000

pub type NodeCount = Int where 1 <= it <= max_nodes
pub type NodeId = Int where 1 <= it <= max_nodes

// Consecutive nodes, including both ends.
pub data Span { first: NodeId, last: NodeId } where first <= last

pub fn Span.size(self) -> Int { @last - @first + 1 }

// How a count of nodes changes, given whether the span's were in it, and whether they are now.
pub spec fn Span.gain(self, were_in: Bool, are_in: Bool) -> Int {
  (if are_in { @size() } else { 0 }) - (if were_in { @size() } else { 0 })
}

// One or more nodes, written as schedulers do: "1-64,70". The spans are in order and don't touch,
// so a node is never listed twice, and equal sets are equal however they were spelled.
pub type NodeSet { pub readonly spans: List<Span> } where not spans.is_empty()
  claim are_apart(@spans)

pub spec fn are_apart(spans: [Span]) -> Bool {
  every j in 0..spans.size {
    every i in 0..j { spans[i].last < spans[j].first }
  }
}

pub spec fn includes(spans: [Span], node: Int) -> Bool {
  any span in spans { span.first <= node <= span.last }
}

pub spec fn NodeSet.has(self, node: Int) -> Bool { includes(@spans, node) }

pub NodeSet is Equal

pub fn NodeSet.new(take spans: List<Span>) -> NodeSet {
  require not spans.is_empty()
  claim every node: Int { result.has(node) == includes(old spans, node) }

  spans.sort_by(span => span.first)
  var merged = List<Span>(), run = spans[0]
  for done, span in spans {
    invariant done == spans.size or run.first <= spans[done].first

    // No later span can reach back to one that has been merged.
    invariant every earlier in merged { earlier.last < run.first }
    invariant every node: Int {
      (includes(merged, node) or run.first <= node <= run.last)
        == includes(spans[..max(done, 1)], node)
    }

    if span.first <= run.last + 1 {
      run = Span { first: run.first, last: max(run.last, span.last) }
    } else {
      merged.push(run)
      run = span
    }
  }

  merged.push(run)
  NodeSet { spans: merged }
}

pub fn NodeSet.size(self) -> Int { @spans.sum(span => span.last - span.first + 1) }

pub fn NodeSet.highest(self) -> NodeId {
  claim every span in @spans { span.last <= result }
  claim any span in @spans { span.last == result }

  @spans[@spans.size - 1].last
}

pub NodeSet is Shown {
  fn text(self) -> Text { @spans.map(span => span_text(span)).join(",") }
}

pub NodeSet is FromText {
  misfit = "must list nodes by number, as in 1-64,70"

  fn read(text: Str) -> NodeSet? {
    var spans = List<Span>()
    for part in text.split(',') { spans.push(try parse_span(part)) }
    if spans.is_empty() { none } else { NodeSet(spans) }
  }
}

fn span_text(span: Span) -> Text {
  if span.first == span.last { "{span.first}" } else { "{span.first}-{span.last}" }
}

fn parse_span(text: Str) -> Span? {
  (before, after) = text.cut('-')
  first = try parse_node(before)
  last = try parse_node(after else before)
  if first <= last { Span { first, last } } else { none }
}

fn parse_node(text: Str) -> NodeId? { NodeId.of(try text.parse_digits(10)) }
