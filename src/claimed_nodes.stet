// The nodes of one claim, as a report holds them.
import ./history { History }
import ./nodes { NodeId, NodeSet, Span }

// A range may have millions of claims, each with thousands of spans. So a report only copies a set
// of up to this many, and reads a larger one from the history again whenever it needs it.
const max_copied_spans = 8

type Source = copied(NodeSet) | job(read History, Text) | reservation(read History, Text)

pub type ClaimedNodes { pub readonly set: ProofOnly<NodeSet>, source: Source }
  claim match @source {
    :copied(nodes) => nodes == @set
    :job(history, name) => history.jobs.row(name)?.start?.nodes == some(@set)
    :reservation(history, name) => history.reservations.row(name)?.booking?.nodes == some(@set)
  }

pub spec fn ClaimedNodes.has(self, node: Int) -> Bool { @set.has(node) }

pub fn ClaimedNodes.of_job(history: History, name: Str, take nodes: NodeSet) -> ClaimedNodes {
  proved require history.jobs.row(name)?.start?.nodes == some(nodes)
  claim result.set == old nodes

  ClaimedNodes {
    set: proof_only(nodes),
    source: if nodes.spans.size > max_copied_spans { :job(history, name) } else { :copied(nodes) },
  }
}

pub fn ClaimedNodes.of_reservation(
  history: History,
  name: Str,
  take nodes: NodeSet,
) -> ClaimedNodes {
  proved require history.reservations.row(name)?.booking?.nodes == some(nodes)
  claim result.set == old nodes

  ClaimedNodes {
    set: proof_only(nodes),
    source: if nodes.spans.size > max_copied_spans {
      :reservation(history, name)
    } else {
      :copied(nodes)
    },
  }
}

pub fn ClaimedNodes.of_node(node: NodeId) -> ClaimedNodes {
  claim every other: Int { result.has(other) == (other == node) }

  nodes = NodeSet([Span { first: node, last: node }])
  ClaimedNodes { set: proof_only(nodes), source: :copied(nodes) }
}

pub fn ClaimedNodes.get(self) -> NodeSet {
  claim result == @set

  match @source {
    :copied(nodes) => nodes
    :job(history, name) =>
      (history.jobs.get(name)?.start else panic("a job's start has gone")).nodes
    :reservation(history, name) =>
      (history.reservations.get(name)?.booking else panic("a booking has gone")).nodes
  }
}
