// The times when a timeline's claims and waits begin and end, and why crossing them in order gives
// the right ones in each second.
part of timeline

// A position in `claims` or `waits`.
pub type Subject = node_claim(Size) | wait(Size)

pub data Edge { second: Second, turn: Turn, subject: Subject }

// Claims that end together go last in, first out, which is the quickest way off a node.
fn Edge.order_in_second(self) -> Int {
  if @turn is :ends and @subject is :node_claim(index) { -index } else { 0 }
}

// Each time that a claim or a wait begins or ends, in order. Nothing changes between two of them.
pub fn Timeline.edges(self) -> List<Edge> {
  claim @is_replayed_by(result)
  claim every edge in result { @is_an_end(edge) }

  var edges = List<Edge>()
  for index, each in @claims {
    invariant every mark: Mark {
      every second: Int {
        @net_by(edges, mark, second)
          == if mark is :on_node(stake, node) {
            copies(@claims[..index], stake, node, second)
          } else {
            0
          }
      }
    }

    invariant every edge in edges { @is_an_end(edge) }

    @add_edges(edit edges, each.period, :node_claim(index))
  }

  for index, each in @waits {
    invariant every mark: Mark {
      every second: Int {
        @net_by(edges, mark, second)
          == if mark is :in_queue(waiter, standing) {
            places(@waits[..index], waiter, standing, second)
          } else {
            @marks_at(mark, second)
          }
      }
    }

    @add_edges(edit edges, each.period, :wait(index))
  }

  // Both sorts have to be stable. The second keeps the first's order among edges of the same time.
  // The first leaves one part of a job's wait ending before the next begins, as they were added,
  // or else the job would be queued twice.
  spec unsorted = edges
  edges.sort_by_int(edge => edge.order_in_second())
  edges.sort_by_int(edge => edge.second)
  prove every mark: Mark {
    every second: Int {
      @net_by(edges, mark, second) == @net_by(unsorted, mark, second)
    }
  }

  prove every done in 0..edges.size + 1 {
    every second: Int {
      every mark: Mark {
        if are_due(edges, done, second) {
          @net(edges[..done], mark) == @net_by(edges, mark, second)
        }
      }
    }
  } by {
    only_due_edges_count(self, edges, done, mark, second)
  }

  edges
}

fn Timeline.add_edges(self, edit edges: List<Edge>, period: Period, subject: Subject) {
  claim every mark: Mark {
    every second: Int {
      @net_by(edges, mark, second) - @net_by(old edges, mark, second)
        == Int(@makes(subject, mark) and period.has(second))
    }
  }

  claim every edge in edges {
    (old edges).has(edge)
      or (edge.subject == subject and (edge.second == period.from or edge.second == period.to))
  }

  edges.push(Edge { second: period.from, turn: :begins, subject })
  edges.push(Edge { second: period.to, turn: :ends, subject })
}

// Something that a replay keeps track of.
pub type Mark = on_node(Stake, Int) | in_queue(Waiter, Standing)

// Crossing the edges that are due by a second leaves just that second's marks.
pub spec fn Timeline.is_replayed_by(self, edges: [Edge]) -> Bool {
  (every j in 0..edges.size {
    every i in 0..j { edges[i].second <= edges[j].second }
  })
    and every done in 0..edges.size + 1 {
      every second: Int {
        if are_due(edges, done, second) {
          every mark: Mark { @net(edges[..done], mark) == @marks_at(mark, second) }
        }
      }
    }
}

// Whether the first edges, and no others, are due by this second.
pub spec fn are_due(edges: [Edge], done: Int, second: Int) -> Bool {
  every index, edge in edges { (edge.second <= second) == (index < done) }
}

pub spec fn Timeline.marks_at(self, mark: Mark, second: Int) -> Int {
  match mark {
    :on_node(stake, node) => copies(@claims, stake, node, second)
    :in_queue(waiter, standing) => places(@waits, waiter, standing, second)
  }
}

pub spec fn places(waits: [Wait], waiter: Waiter, standing: Standing, second: Int) -> Int {
  waits.count(
    wait => wait.waiter == waiter and wait.standing == standing and wait.period.has(second)
  )
}

pub spec fn Timeline.makes(self, subject: Subject, mark: Mark) -> Bool {
  match (subject, mark) {
    (:node_claim(index), :on_node(stake, node)) =>
      @claims.get(index) is some(each) and each.stake == stake and each.nodes.has(node)
    (:wait(index), :in_queue(waiter, standing)) =>
      @waits.get(index) is some(wait) and wait.waiter == waiter and wait.standing == standing
    else => false
  }
}

pub spec fn Timeline.change_at(self, edge: Edge, mark: Mark) -> Int {
  if @makes(edge.subject, mark) { edge.turn.sign() } else { 0 }
}

pub spec fn Timeline.net(self, edges: [Edge], mark: Mark) -> Int {
  edges.sum(edge => @change_at(edge, mark))
}

spec fn Timeline.net_by(self, edges: [Edge], mark: Mark, second: Int) -> Int {
  edges.sum(edge => if edge.second <= second { @change_at(edge, mark) } else { 0 })
}

proof fn only_due_edges_count(
  timeline: Timeline,
  edges: [Edge],
  done: Int,
  mark: Mark,
  second: Int,
) {
  require 0 <= done <= edges.size, are_due(edges, done, second)
  claim timeline.net(edges[..done], mark) == timeline.net_by(edges, mark, second)
}

pub spec fn Timeline.is_an_end(self, edge: Edge) -> Bool {
  :node_claim(index) = edge.subject else return true
  @claims.get(index) is some(each)
    and (edge.second == each.period.from or edge.second == each.period.to)
}
