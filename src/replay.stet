// The replay that every report shares. It goes through a timeline from edge to edge, and tells a
// report as time passes, as waits begin and end, and as claims do on each run of alike nodes.
part replay_truth

import ./facts { Facts }
import ./floor { Floor, Stake, Turn }
import ./floor_truth { has_the_stakes }
import ./nodes { Span, includes }
import ./periods { Second, last_second }
import ./queue { Standing, Waiter }
import ./runs { is_even }
import ./timeline { Edge, Mark, Timeline, Wait, are_due, places }

// A report's own part of the replay. Each report has to prove the claims here, and in return
// `replay` proves that it only counts a second while it has that second's claims and waits.
pub trait Replay {
  floor(self) -> read Floor uses nothing
  now(self) -> Second uses nothing

  // Which kinds of wait it keeps track of, and the jobs that it has in them now.
  spec tracks(standing: Standing) -> Bool
  spec has_queued(self, waiter: Waiter, standing: Standing) -> Bool

  // What it has found so far is right.
  spec is_true_to(self, timeline: Timeline, facts: Facts) -> Bool

  // Counts the seconds from now up to this one, in which nothing changes.
  advance_to(edit self, second: Second, timeline: Timeline)
    require timeline.period.from <= @now() <= second <= timeline.period.to
    claim @now() == second and old @now() <= second
    claim identical(@floor(), old @floor()) and has_same_queue(self, old self)
    claim every facts: Facts {
      if is_right(old self, timeline, facts)
          and (every between in old @now()..second { shows(old self, timeline, between) }) {
        @is_true_to(timeline, facts)
      }
    }

  change_wait(edit self, wait: Wait, turn: Turn)
    claim @now() == old @now() and identical(@floor(), old @floor())
    claim every waiter: Waiter {
      every standing: Standing {
        if Self.tracks(standing) {
          Int(@has_queued(waiter, standing)) - Int((old self).has_queued(waiter, standing))
            == if waiter == wait.waiter and standing == wait.standing { turn.sign() } else { 0 }
        }
      }
    }
    claim every timeline: Timeline {
      every facts: Facts {
        if is_right(old self, timeline, facts) { @is_true_to(timeline, facts) }
      }
    }

  // Changes the floor on some nodes that all have the same stakes.
  change_run(edit self, run: Span, stake: Stake, turn: Turn, timeline: Timeline)
    proved require is_even(@floor().nodes(), run)
    claim has_only_changed_stakes(self, old self)
    claim @floor().follows(old @floor(), stake, turn, run.first, run.last + 1)
    claim every facts: Facts {
      if is_right(old self, timeline, facts) and all_change(timeline, run, old @now()) {
        @is_true_to(timeline, facts)
      }
    }
}

// Takes a report from the start of the timeline to its end, by which every claim has ended.
pub fn replay<R: Replay>(edit report: R, timeline: Timeline) {
  proved require report.now() == timeline.period.from and is_blank(report, timeline)
  claim report.now() == timeline.period.to and report.floor().nodes().size == timeline.node_count
  claim every pile in report.floor().nodes() { pile.stakes.is_empty() }
  claim every facts: Facts {
    if is_right(old report, timeline, facts) { report.is_true_to(timeline, facts) }
  }

  edges = timeline.edges()
  for done, edge in edges {
    // The report has just the claims and waits that the edges so far leave.
    invariant has_crossed(report, edges, done, timeline)
    invariant every facts: Facts {
      if is_right(old report, timeline, facts) { report.is_true_to(timeline, facts) }
    }

    proof is_current_until(report, timeline, edges, done, edge.second)
    report.advance_to(edge.second, timeline)
    cross(edit report, edge, timeline)
  }

  proof is_current_until(report, timeline, edges, edges.size, timeline.period.to)
  proof floor_ends_empty(report, timeline, edges)
  report.advance_to(timeline.period.to, timeline)
}

// This and the next two are inline, since a call for each edge and span slows a report by a tenth
// where nodes are scattered.
inline fn cross<R: Replay>(edit report: R, edge: Edge, timeline: Timeline) {
  claim report.now() == (old report).now()
    and report.floor().nodes().size == (old report).floor().nodes().size
  claim every mark: Mark {
    if is_tracked<R>(mark) {
      marks(report, mark) == marks(old report, mark) + timeline.change_at(edge, mark)
    }
  }

  claim every facts: Facts {
    if is_right(old report, timeline, facts)
        and edge.second == (old report).now()
        and timeline.is_an_end(edge) {
      report.is_true_to(timeline, facts)
    }
  }

  match edge.subject {
    :wait(index) => report.change_wait(timeline.waits[index], edge.turn)
    :node_claim(index) => change_claim(edit report, index, edge.turn, timeline)
  }
}

inline fn change_claim<R: Replay>(edit report: R, index: Size, turn: Turn, timeline: Timeline) {
  require index < timeline.claims.size
  spec ours = timeline.claims[index]
  spec is_due = old report.now() == ours.period.from or old report.now() == ours.period.to
  claim has_only_changed_stakes(report, old report)
  claim has_changed(report.floor(), (old report).floor(), ours.stake, turn, ours.nodes.set.spans)
  claim every facts: Facts {
    if is_due and is_right(old report, timeline, facts) { report.is_true_to(timeline, facts) }
  }

  node_claim = timeline.claims[index]
  nodes = node_claim.nodes.get()
  for done, span in nodes.spans {
    invariant has_only_changed_stakes(report, old report)
    invariant has_changed(
      report.floor(),
      (old report).floor(),
      ours.stake,
      turn,
      nodes.spans[..done],
    )
    invariant every facts: Facts {
      if is_due and is_right(old report, timeline, facts) { report.is_true_to(timeline, facts) }
    }

    prove every facts: Facts {
      every node in span.first..span.last + 1 {
        if is_due and timeline.is_true_to(facts) { timeline.changes(node, report.now()) }
      }
    } by {
      timeline.an_end_is_a_change(facts, index, node, report.now())
    }

    change_span(edit report, span, node_claim.stake, turn, timeline)
  }
}

inline fn change_span<R: Replay>(
  edit report: R,
  span: Span,
  stake: Stake,
  turn: Turn,
  timeline: Timeline,
) {
  spec is_due = all_change(timeline, span, old report.now())
  claim has_only_changed_stakes(report, old report)
  claim report.floor().follows((old report).floor(), stake, turn, span.first, span.last + 1)
  claim every facts: Facts {
    if is_due and is_right(old report, timeline, facts) { report.is_true_to(timeline, facts) }
  }

  var next = span.first
  while next <= span.last {
    run = report.floor().run_from(Span { first: next, last: span.last })
    report.change_run(run, stake, turn, timeline)
    next = run.last + 1
  }
}
