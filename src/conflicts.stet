// Lists the times when claims on a node conflicted.
part conflicts_truth

import json { Json }
import ./facts { Facts, facts_of }
import ./floor { Floor, Stake, Turn, is_conflict, winner }
import ./history { History }
import ./meaning { Claim, counted, is_conflicted }
import ./nodes { NodeId, NodeSet, Span, includes }
import ./pages { Paging }
import ./periods { Period, Second, Time, last_second }
import ./timeline { Edge, Timeline, are_due, timeline_of }

// `count` is the number on all pages.
pub data Conflicts is Json { count: Size, conflicts: List<Conflict> }

// These nodes all had the same claims for all of this time, and were counted once, for the first.
pub data Conflict { from: Time, to: Time, nodes: NodeSet, claims: List<Claimant> }

pub type Kind = failure | job | reservation | hold

// The name is a job's or a reservation's. A failure has none.
pub data Claimant { kind: Kind, name: Text? }

// Returns none if the machine hasn't been described.
pub fn conflicts_in(history: History, period: Period, paging: Paging) -> Conflicts? {
  claim (result is none) == (history.node_count is none)

  // Only real conflicts are listed.
  spec facts = facts_of(history)
  claim if result is some(page) and facts.are_valid() {
    every conflict in page.conflicts { conflict.is_true_to(facts, period) }
  }

  // A page is as full as it can be. If it has them all, each conflicted node-second is in just one.
  claim if result is some(page) {
    page.conflicts.size == min(max(page.count - paging.offset, 0), paging.limit)
  }

  claim if result is some(page) and facts.are_valid() and page.conflicts.size == page.count {
    every node: Int {
      every second: Int {
        page.conflicts.count(conflict => conflict.covers(node, second))
          == Int(should_list(facts, period, node, second))
      }
    }
  }

  timeline = try timeline_of(history, period)
  known: ProofOnly<Facts> = proof_only(facts)
  found = ordered_clashes(timeline, known)

  conflicts =
    paging.page_of(found).map(((clash, nodes)) => conflict_for(clash, nodes, timeline, known))
  Conflicts { count: found.size, conflicts }
}

data Clash { from: Second, to: Second, stakes: List<Stake> }

fn conflict_for(
  clash: Clash,
  nodes: NodeSet,
  timeline: Timeline,
  facts: ProofOnly<Facts>,
) -> Conflict {
  claim result.from.second == clash.from and result.to.second == clash.to and result.nodes == nodes
  spec is_true = timeline.is_true_to(facts)
    and clash.describes_all(timeline, nodes.spans)
    and every node: Int {
      every second: Int {
        if clash.covers(nodes.spans, node, second) {
          should_list(facts, timeline.period, node, second)
        }
      }
    }

  claim if is_true { result.is_true_to(facts, timeline.period) }

  claims = clash.stakes.map(stake => claimant(stake, timeline))
  prove every node: NodeId {
    every second: Second {
      if is_true and clash.covers(nodes.spans, node, second) {
        are_the_claims(claims, facts, node, second)
      }
    }
  } by {
    clash_names_the_claims(clash, claims, timeline, facts, node, second)
  }

  Conflict { from: Time { second: clash.from }, to: Time { second: clash.to }, nodes, claims }
}

// The list that pages are cut from. Each conflicted node-second is in it once.
fn ordered_clashes(timeline: Timeline, facts: ProofOnly<Facts>) -> List<(Clash, NodeSet)> {
  claim if timeline.is_true_to(facts) {
    every (clash, nodes) in result { clash.describes_all(timeline, nodes.spans) }
  }

  claim if timeline.is_true_to(facts) {
    every node: Int {
      every second: Int {
        times_listed(result, node, second) == Int(should_list(facts, timeline.period, node, second))
      }
    }
  }

  clashes = find_clashes(timeline, facts)
  var found = clashes.map((clash, spans) => (clash, NodeSet(spans)))
  prove every node: Int {
    every second: Int {
      times_listed(found, node, second) == times_noted(clashes, node, second)
    }
  }

  found.sort_by(((clash, nodes)) => (clash.from, nodes.spans[0].first))

  found
}

// Returns each clash with the nodes that had it. Every claim ends by the end of the timeline, so a
// clash is noted at the change that ends it.
fn find_clashes(timeline: Timeline, facts: ProofOnly<Facts>) -> Map<Clash, List<Span>> {
  claim if timeline.is_true_to(facts) { describe_their_nodes(result, timeline) }
  claim if timeline.is_true_to(facts) {
    every node: Int {
      every second: Int {
        times_noted(result, node, second) == Int(should_list(facts, timeline.period, node, second))
      }
    }
  }

  var finder = Finder {
    now: timeline.period.from,
    floor: Floor(timeline.node_count),
    last_changed: List.filled(timeline.node_count, timeline.period.from),
  }

  edges = timeline.edges()
  for done, edge in edges {
    invariant finder.has_crossed(edges, done, timeline)
    invariant if timeline.is_true_to(facts) { finder.is_true_to(timeline, facts) }

    prove every second in finder.now..edge.second { finder.shows(timeline, second) } by {
      floor_is_current(finder, timeline, edges, done, second)
    }

    finder.advance_to(edge.second, timeline, facts)
    finder.cross(edge, timeline, facts)
  }

  prove every second in finder.now..timeline.period.to { finder.shows(timeline, second) }

  finder.advance_to(timeline.period.to, timeline, facts)
  prove every node: Int {
    every second: Int {
      if timeline.is_true_to(facts) {
        times_noted(finder.clashes, node, second)
          == Int(should_list(facts, timeline.period, node, second))
      }
    }
  } by {
    nothing_is_left(finder, timeline, edges, facts, node, second)
  }

  finder.clashes
}

type Finder {
  now: Second,
  floor: Floor,
  last_changed: List<Second>,  // for each node
  clashes: Map<Clash, List<Span>> = Map(),
}

fn Finder.advance_to(edit self, second: Second, timeline: Timeline, facts: ProofOnly<Facts>) {
  require @now <= second <= timeline.period.to
  claim @now == second and old @now <= second
  claim if (old self).is_true_to(timeline, facts)
      and (every between in old @now..second { (old self).shows(timeline, between) }) {
    @is_true_to(timeline, facts)
  }

  @now = second
}

fn Finder.cross(edit self, edge: Edge, timeline: Timeline, facts: ProofOnly<Facts>) {
  claim if (old self).is_true_to(timeline, facts) { @is_true_to(timeline, facts) }
  claim every stake: Stake {
    every node: Int {
      @floor.copies(stake, node) - (old @floor).copies(stake, node)
        == timeline.change_at(edge, :on_node(stake, node))
    }
  }

  :node_claim(index) = edge.subject else return
  node_claim = timeline.claims[index]
  for done, span in node_claim.nodes.spans {
    invariant if (old self).is_true_to(timeline, facts) { @is_true_to(timeline, facts) }
    invariant every stake: Stake {
      every node: Int {
        @floor.copies(stake, node) - (old @floor).copies(stake, node)
          == if stake == node_claim.stake and includes(node_claim.nodes.spans[..done], node) {
            edge.turn.sign()
          } else {
            0
          }
      }
    }

    spec earlier = @floor
    for node in span.first..span.last + 1 {
      invariant @floor.follows(earlier, node_claim.stake, edge.turn, span.first, node)

      @change_node(node, node_claim.stake, edge.turn, proof_only(timeline), facts)
    }
  }
}

fn Finder.change_node(
  edit self,
  node: NodeId,
  stake: Stake,
  turn: Turn,
  timeline: ProofOnly<Timeline>,
  facts: ProofOnly<Facts>,
) {
  claim if (old self).is_true_to(timeline, facts) { @is_true_to(timeline, facts) }
  claim @floor.follows(old @floor, stake, turn, node, node + 1)

  from = replace(edit @last_changed[node - 1], @now)
  stakes = @floor.stakes_on(node)
  prove every second in from..@now {
    if (old self).is_true_to(timeline, facts) {
      is_conflict(stakes) == is_conflicted(facts, node, second)
    }
  } by {
    timeline.stakes_are_judged_truly(facts, @floor.nodes[node - 1], node, second)
  }

  if from < @now and is_conflict(stakes) {
    clash = Clash { from, to: @now, stakes }
    prove if (old self).is_true_to(timeline, facts) { clash.describes(timeline, node) }
    note(edit @clashes, clash, node, timeline)
  }

  _ = @floor.change(node, stake, turn)
}

fn note(
  edit clashes: Map<Clash, List<Span>>,
  take clash: Clash,
  node: NodeId,
  timeline: ProofOnly<Timeline>,
) {
  claim if describe_their_nodes(old clashes, timeline) and (old clash).describes(timeline, node) {
    describe_their_nodes(clashes, timeline)
  }

  claim every other: Int {
    every second: Int {
      if other == node and (old clash).from <= second < (old clash).to {
        times_noted(old clashes, other, second) > 0 or times_noted(clashes, other, second) == 1
      } else {
        times_noted(clashes, other, second) == times_noted(old clashes, other, second)
      }
    }
  }

  add_node(edit clashes.get_or_insert(clash, []), node)
}

// Joining neighbors at once keeps a clash on thousands of nodes small.
fn add_node(edit spans: List<Span>, node: NodeId) {
  claim every other: Int {
    includes(spans, other) == (other == node or includes(old spans, other))
  }

  if spans.last() is some(span) and span.last + 1 == node {
    spans[spans.size - 1] = Span { first: span.first, last: node }
  } else {
    spans.push(Span { first: node, last: node })
  }
}

fn claimant(stake: Stake, timeline: Timeline) -> Claimant {
  claim timeline.claim_for(stake) is some(named) and result == shown(named)

  match stake {
    :failure => Claimant { kind: :failure, name: none }
    :job(number) => Claimant { kind: :job, name: timeline.jobs[number].name }
    :reservation(number) => Claimant { kind: :reservation, name: timeline.reservations[number] }
    :hold(number) => Claimant { kind: :hold, name: timeline.holds[number].reservation }
  }
}
