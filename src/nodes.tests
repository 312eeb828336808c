fn respelled(text: Str) -> Text? { NodeSet.read(text).map(set => "{set}") }

expect respelled("7") == "7"
expect respelled("70,1-64") == "1-64,70"
expect respelled("1-4,5,2-3,5") == "1-5"
expect respelled("1-1000000") == "1-1000000"

test "a list of nodes that makes no sense is refused" {
  text =
    each("", "0", "1,", "4-2", "1-", "-1", "1-2-3", "a", "1, 2", "1000001", "99999999999999999999")
  expect NodeSet.read(text) is none
}

type SmallNode = Int where 1 <= it <= 12

test "a set has just the nodes that were listed, once each" (ends: List<(SmallNode, SmallNode)>) {
  if ends.is_empty() { return }
  set = NodeSet(ends.map(((a, b)) => Span { first: min(a, b), last: max(a, b) }))
  var listed = List<Int>(), found = List<Int>()
  for node in 1..=12 {
    if ends.any(((a, b)) => a <= node <= b or b <= node <= a) { listed.push(node) }
  }

  for span in set.spans {
    for node in span.first..=span.last { found.push(node) }
  }

  expect found == listed
  expect set.size() == listed.size and listed.last() == set.highest()
  expect NodeSet.read("{set}") == set
}
