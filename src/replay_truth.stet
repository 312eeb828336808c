// What a report has at each point of a replay, and why that's just its second's claims and waits.
part of replay

// The report has the claims of this second, and those of its waits that it keeps track of.
pub spec fn shows<R: Replay>(report: R, timeline: Timeline, second: Int) -> Bool {
  has_the_stakes(report.floor(), timeline, second) and every waiter: Waiter {
    every standing: Standing {
      if R.tracks(standing) {
        Int(report.has_queued(waiter, standing)) == places(timeline.waits, waiter, standing, second)
      }
    }
  }
}

pub spec fn all_change(timeline: Timeline, span: Span, second: Int) -> Bool {
  every node in span.first..span.last + 1 { timeline.changes(node, second) }
}

spec fn is_right<R: Replay>(report: R, timeline: Timeline, facts: Facts) -> Bool {
  timeline.is_true_to(facts) and report.is_true_to(timeline, facts)
}

spec fn is_blank<R: Replay>(report: R, timeline: Timeline) -> Bool {
  report.floor().nodes().size == timeline.node_count
    and every mark: Mark { marks(report, mark) == 0 }
}

spec fn has_same_queue<R: Replay>(report: R, before: R) -> Bool {
  every waiter: Waiter {
    every standing: Standing {
      report.has_queued(waiter, standing) == before.has_queued(waiter, standing)
    }
  }
}

spec fn has_only_changed_stakes<R: Replay>(report: R, before: R) -> Bool {
  report.now() == before.now()
    and report.floor().nodes().size == before.floor().nodes().size
    and has_same_queue(report, before)
}

// Whether the only change is that the stake began or ended on the nodes of these spans.
spec fn has_changed(floor: Floor, before: Floor, stake: Stake, turn: Turn, spans: [Span]) -> Bool {
  every other: Stake {
    every node: Int {
      floor.copies(other, node) - before.copies(other, node)
        == if other == stake and includes(spans, node) { turn.sign() } else { 0 }
    }
  }
}

spec fn marks<R: Replay>(report: R, mark: Mark) -> Int {
  match mark {
    :on_node(stake, node) => report.floor().copies(stake, node)
    :in_queue(waiter, standing) => Int(report.has_queued(waiter, standing))
  }
}

spec fn is_tracked<R: Replay>(mark: Mark) -> Bool {
  :in_queue(_, standing) = mark else return true
  R.tracks(standing)
}

spec fn has_crossed<R: Replay>(report: R, edges: [Edge], done: Int, timeline: Timeline) -> Bool {
  0 <= done <= edges.size
    and report.floor().nodes().size == timeline.node_count
    and (every index in 0..done { edges[index].second <= report.now() })
    and every mark: Mark {
      if is_tracked<R>(mark) { marks(report, mark) == timeline.net(edges[..done], mark) }
    }
}

// Nothing changes before the next edge.
proof fn is_current_until<R: Replay>(
  report: R,
  timeline: Timeline,
  edges: [Edge],
  done: Int,
  until: Int,
) {
  require timeline.is_replayed_by(edges), has_crossed(report, edges, done, timeline)
  require done == edges.size or until <= edges[done].second
  claim every second in report.now()..until { shows(report, timeline, second) } by {
    prove are_due(edges, done, second)
    prove every mark: Mark {
      if is_tracked<R>(mark) { marks(report, mark) == timeline.marks_at(mark, second) }
    }

    prove every index, pile in report.floor().nodes() {
      every stake: Stake {
        marks(report, :on_node(stake, index + 1)) == pile.stakes.count_of(stake)
      }
    }

    prove every waiter: Waiter {
      every standing: Standing {
        marks(report, :in_queue(waiter, standing)) == Int(report.has_queued(waiter, standing))
      }
    }
  }
}

proof fn floor_ends_empty<R: Replay>(report: R, timeline: Timeline, edges: [Edge]) {
  require timeline.is_replayed_by(edges), has_crossed(report, edges, edges.size, timeline)
  claim every index, pile in report.floor().nodes() { pile.stakes.is_empty() } by {
    prove are_due(edges, edges.size, last_second)
    prove every stake: Stake { marks(report, :on_node(stake, index + 1)) == 0 } by {
      prove timeline.marks_at(:on_node(stake, index + 1), last_second) == 0
    }

    if pile.stakes.first() is some(stake) { prove marks(report, :on_node(stake, index + 1)) > 0 }
  }
}
