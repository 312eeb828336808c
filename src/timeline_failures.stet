// Gathers the times when each of a timeline's nodes was down.
part of timeline

fn Timeline.add_failures(edit self, history: History) {
  claim every stake: Stake {
    every node: Int {
      every second in @period.from..@period.to {
        copies(@claims, stake, node, second) - copies(old @claims, stake, node, second)
          == Int(stake is :failure and is_down(facts_of(history), node, second))
      }
    }
  }

  claim if (old self).has_own_stakes() { never_abut(@claims) }

  spec was_sound = @has_own_stakes()
  spec rows = history.node_news.entries()
  prove are_in_order(rows)
  var down_since = Map<NodeId, Time>()
  spec var done = 0
  for row in history.node_news.all() {
    invariant are_left(_rest.rows_left(), rows, done)

    // Each second that a node has been down so far is in one claim, or else in `down_since`.
    invariant every stake: Stake {
      every place: Int {
        every moment in @period.from..@period.to {
          copies(@claims, stake, place, moment)
              - copies(old @claims, stake, place, moment)
              + Int(stake is :failure and has_failed(down_since, place, moment))
            == Int(stake is :failure and is_down_after(rows, done, place, moment))
        }
      }
    }

    invariant every i in done..rows.size {
      every moment: Int {
        if moment >= rows[i].0.1 {
          is_down_after(rows, done, rows[i].0.0, moment)
            == has_failed(down_since, rows[i].0.0, moment)
        }
      }
    }

    invariant every i in done..rows.size {
      every place, failed in down_since {
        if place == rows[i].0.0 { failed.second <= rows[i].0.1 }
      }
    }

    invariant if was_sound { never_abut(@claims) }
    invariant if was_sound {
      every place, failed in down_since { was_repaired(@claims, place, failed.second) }
    }

    invariant if was_sound {
      every i in done..rows.size { was_repaired(@claims, rows[i].0.0, rows[i].0.1) }
    }

    ((node, second), news) = (row.key(), row.value())
    prove done < rows.size and rows[done] == ((node, second), news)
    at = Time { second }
    since = down_since.get(node)
    if news.switch().leaves_on(since is not none) {
      if since is none { down_since[node] = at }
    } else if down_since.swap_remove(node) is some(failed) {
      @add_failure(node, failed, at)
    }

    spec done += 1
  }

  for node, failed in down_since {
    invariant every stake: Stake {
      every place: Int {
        every moment in @period.from..@period.to {
          copies(@claims, stake, place, moment)
              - copies(old @claims, stake, place, moment)
              + Int(
                stake is :failure and has_failed(down_since, place, moment) and _rest.has(place)
              )
            == Int(stake is :failure and is_down_after(rows, rows.size, place, moment))
        }
      }
    }

    invariant if was_sound { never_abut(@claims) }
    invariant if was_sound {
      every place, since in down_since {
        if _rest.has(place) { was_repaired(@claims, place, since.second) }
      }
    }

    @add_failure(node, failed, none)
  }

  prove are_the_news(rows, facts_of(history))
  prove every node: Int {
    every second: Int {
      is_down_after(rows, rows.size, node, second) == is_down(facts_of(history), node, second)
    }
  } by {
    news_in_order_says_if_down(rows, facts_of(history), node, second)
  }
}

fn Timeline.add_failure(edit self, node: NodeId, failed: Time, repaired: Time?) {
  claim every stake: Stake {
    every place: Int {
      every second in @period.from..@period.to {
        copies(@claims, stake, place, second) - copies(old @claims, stake, place, second) == Int(
          stake is :failure
            and place == node
            and failed.second <= second
            and not has_come(repaired, second)
        )
      }
    }
  }

  claim if never_abut(old @claims) and was_repaired(old @claims, node, failed.second) {
    never_abut(@claims)
  }

  claim every place: Int {
    every second: Int {
      if was_repaired(old @claims, place, second)
          and (place != node or has_come(repaired, second - 1)) {
        was_repaired(@claims, place, second)
      }
    }
  }

  period = @period.overlap(failed, repaired) else return
  @claims.push(NodeClaim { stake: :failure, nodes: ClaimedNodes.of_node(node), period })
}

// A node and a second, with what happened then.
type NewsRow = ((Int, Int), NodeNews)

spec fn are_in_order(rows: [NewsRow]) -> Bool {
  every j in 0..rows.size {
    every i in 0..j {
      if rows[i].0.0 == rows[j].0.0 { rows[i].0.1 < rows[j].0.1 }
    }
  }
}

spec fn are_the_news(rows: [NewsRow], facts: Facts) -> Bool {
  (every row in rows { facts.node_news.get(row.0) == some(row.1) })
    and every key, _ in facts.node_news {
      any row in rows { row.0 == key }
    }
}

spec fn has_failed(down_since: Map<NodeId, Time>, node: Int, second: Int) -> Bool {
  1 <= node <= max_nodes and has_come(down_since.get(node), second)
}

// Whether the first rows leave a node down in this second.
spec fn is_down_after(rows: [NewsRow], done: Int, node: Int, second: Int) -> Bool {
  is_on_after(rows, done, row => if row.0.0 == node and row.0.1 <= second {
    row.1.switch()
  } else {
    Switch {}
  })
}

proof fn news_in_order_says_if_down(rows: [NewsRow], facts: Facts, node: Int, second: Int) {
  require are_in_order(rows), are_the_news(rows, facts)
  claim is_down_after(rows, rows.size, node, second) == is_down(facts, node, second)
}

// Each of the node's failures so far was over before this second.
spec fn was_repaired(claims: [NodeClaim], node: Int, second: Int) -> Bool {
  every each in claims {
    if each.stake is :failure and each.nodes.has(node) {
      each.period.from < each.period.to < second
    }
  }
}
