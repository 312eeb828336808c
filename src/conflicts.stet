// Lists the times when claims on a node conflicted.
import json { Json }
import ./floor { Floor, Stake, is_conflict }
import ./history { History }
import ./nodes { NodeId, NodeSet, Span }
import ./pages { Paging }
import ./periods { Period, Second, Time }
import ./timeline { Timeline, timeline_of }

// `count` is the number on all pages.
pub data Conflicts is Json { count: Size, conflicts: List<Conflict> }

// These nodes all had the same claims for all of this time, and were counted once, for the first.
pub data Conflict { from: Time, to: Time, nodes: NodeSet, claims: List<Claimant> }

pub type Kind = failure | job | reservation | hold

// The name is a job's or a reservation's. A failure has none.
pub data Claimant { kind: Kind, name: Text? }

// Returns none if the machine hasn't been described.
pub fn conflicts_in(history: History, period: Period, paging: Paging) -> Conflicts? {
  timeline = try timeline_of(history, period)
  var found = find_clashes(timeline).map((clash, spans) => (clash, NodeSet(spans)))
  found.sort_by(((clash, nodes)) => (clash.from, nodes.spans[0].first))
  conflicts = paging.page_of(found).map(((clash, nodes)) => Conflict {
    from: Time { second: clash.from },
    to: Time { second: clash.to },
    nodes,
    claims: clash.stakes.map(stake => claimant(stake, timeline)),
  })

  Conflicts { count: found.size, conflicts }
}

data Clash { from: Second, to: Second, stakes: List<Stake> }

// Returns each clash with the nodes that had it. Every claim ends by the end of the timeline, so a
// clash is noted at the change that ends it.
fn find_clashes(timeline: Timeline) -> Map<Clash, List<Span>> {
  var floor = Floor(timeline.node_count), clashes = Map<Clash, List<Span>>()
  var last_changed = List.filled(timeline.node_count, timeline.period.from)
  for edge in timeline.edges() {
    :node_claim(index) = edge.subject else continue
    node_claim = timeline.claims[index]
    for span in node_claim.nodes.spans {
      for node in span.first..=span.last {
        from = replace(edit last_changed[node - 1], edge.second)
        stakes = floor.stakes_on(node)
        if from < edge.second and is_conflict(stakes) {
          clash = Clash { from, to: edge.second, stakes: stakes.sorted_by(stake => stake.rank()) }
          add_node(edit clashes.get_or_insert(clash, []), node)
        }

        _ = floor.change(node, node_claim.stake, edge.turn)
      }
    }
  }

  clashes
}

// Joining neighbors at once keeps a clash on thousands of nodes small.
fn add_node(edit spans: List<Span>, node: NodeId) {
  if spans.last() is some(span) and span.last + 1 == node {
    spans[spans.size - 1] = Span { first: span.first, last: node }
  } else {
    spans.push(Span { first: node, last: node })
  }
}

fn claimant(stake: Stake, timeline: Timeline) -> Claimant {
  match stake {
    :failure => Claimant { kind: :failure, name: none }
    :job(number) => Claimant { kind: :job, name: timeline.jobs[number].name }
    :reservation(number) => Claimant { kind: :reservation, name: timeline.reservations[number] }
    :hold(number) => Claimant { kind: :hold, name: timeline.holds[number].reservation }
  }
}
