// What the list of conflicts should say, and how much of that a Finder has found so far.
part of conflicts

pub spec fn Conflict.covers(self, node: Int, second: Int) -> Bool {
  @nodes.has(node) and @from.second <= second < @to.second
}

// It's a real conflict on each of its nodes in each of its seconds, between just these claims.
pub spec fn Conflict.is_true_to(self, facts: Facts, period: Period) -> Bool {
  every node: NodeId {
    every second: Second {
      if @covers(node, second) {
        period.has(second)
          and is_conflicted(facts, node, second)
          and are_the_claims(@claims, facts, node, second)
      }
    }
  }
}

// The one that counts is first.
pub spec fn are_the_claims(claims: [Claimant], facts: Facts, node: Int, second: Int) -> Bool {
  counted(facts, node, second) is some(first)
    and claims.first() == some(shown(first))
    and (every named: Claim {
      if named.is_on(facts, node, second) { claims.has(shown(named)) }
    })
    and every each in claims {
      any named: Claim { named.is_on(facts, node, second) and shown(named) == each }
    }
}

spec fn shown(named: Claim) -> Claimant {
  match named {
    :failure => Claimant { kind: :failure, name: none }
    :job(name) => Claimant { kind: :job, name }
    :reservation(name) => Claimant { kind: :reservation, name }
    :hold(name) => Claimant { kind: :hold, name }
  }
}

spec fn Clash.covers(self, spans: [Span], node: Int, second: Int) -> Bool {
  includes(spans, node) and @from <= second < @to
}

spec fn times_noted(clashes: Map<Clash, List<Span>>, node: Int, second: Int) -> Int {
  clashes.entry_list().count(entry => entry.key.covers(entry.value, node, second))
}

spec fn times_listed(found: [(Clash, NodeSet)], node: Int, second: Int) -> Int {
  found.count(each => each.0.covers(each.1.spans, node, second))
}

pub spec fn should_list(facts: Facts, period: Period, node: Int, second: Int) -> Bool {
  1 <= node <= facts.node_count and period.has(second) and is_conflicted(facts, node, second)
}

// Between them, what's listed and what's only counted have each clash once, and miss no conflict.
spec fn Listing.has_every_clash(self, timeline: Timeline, facts: Facts) -> Bool {
  @skipped == @rest.size
    and @found.all_distinct(each => each.0)
    and @rest.all_distinct(clash => clash)
    and are_real(@rest, timeline)
    and (every (clash, nodes) in @found {
      clash.describes_all(timeline, nodes.spans)
        and every later in @rest { clash.from < later.from }
    })
    and (every j in 0..@found.size {
      every i in 0..j {
        (@found[i].0.from, @found[i].1.spans[0].first)
          <= (@found[j].0.from, @found[j].1.spans[0].first)
      }
    })
    and every node: Int {
      every second: Int {
        if should_list(facts, timeline.period, node, second) {
          times_listed(@found, node, second) > 0 or is_among(@rest, timeline, node, second)
        }
      }
    }
}

spec fn are_real(clashes: [Clash], timeline: Timeline) -> Bool {
  every clash in clashes {
    any node: Int { clash.describes(timeline, node) }
  }
}

spec fn is_among(clashes: [Clash], timeline: Timeline, node: Int, second: Int) -> Bool {
  any clash in clashes {
    clash.describes(timeline, node) and clash.from <= second < clash.to
  }
}

// It's noted once if it's due, and otherwise not at all, unless its clash was only counted.
spec fn Finder.has_noted(self, timeline: Timeline, node: Int, second: Int, is_due: Bool) -> Bool {
  times = times_noted(@clashes, node, second)
  times == Int(is_due) or (times == 0 and is_among(@skipped.counted, timeline, node, second))
}

// The node has just these stakes from one change to the next, and they conflict.
spec fn Clash.describes(self, timeline: Timeline, node: Int) -> Bool {
  1 <= node <= timeline.node_count
    and timeline.period.from <= @from < @to <= timeline.period.to
    and timeline.changes(node, @from)
    and timeline.changes(node, @to)
    and is_conflict(@stakes)
    and are_ranked(@stakes)
    and every second in @from..@to { timeline.has_stakes(@stakes, node, second) }
}

spec fn Clash.describes_all(self, timeline: Timeline, spans: [Span]) -> Bool {
  every node: Int {
    if includes(spans, node) { @describes(timeline, node) }
  }
}

spec fn describe_their_nodes(clashes: Map<Clash, List<Span>>, timeline: Timeline) -> Bool {
  every clash, spans in clashes { clash.describes_all(timeline, spans) }
}

// A node's conflicts are noted up to its last change. Since then it has had the one that it has
// now, or else none.
spec fn Finder.has_found(self, timeline: Timeline, facts: Facts) -> Bool {
  timeline.is_true_to(facts)
    and @floor.nodes().size == timeline.node_count
    and @last_changed.values.size == timeline.node_count
    and @now <= timeline.period.to
    and describe_their_nodes(@clashes, timeline)
    and are_real(@skipped.counted, timeline)
    and (every index, changed in @last_changed.values {
      timeline.period.from <= changed <= @now
        and timeline.changes(index + 1, changed)
        and every second in changed..@now {
          stakes = @floor.nodes()[index].stakes
          if is_conflict(stakes) {
            timeline.has_stakes(stakes, index + 1, second)
          } else {
            not is_conflicted(facts, index + 1, second)
          }
        }
    })
    and every node: Int {
      every second: Int {
        @has_noted(
          timeline,
          node,
          second,
          should_list(facts, timeline.period, node, second)
            and second < @last_changed.values[node - 1],
        )
      }
    }
}

// It has been right so far, and each of these nodes' stakes change now.
spec fn Finder.may_change(self, span: Span, timeline: Timeline, facts: Facts) -> Bool {
  @has_found(timeline, facts) and all_change(timeline, span, @now)
}

proof fn clash_names_the_claims(
  clash: Clash,
  claims: [Claimant],
  timeline: Timeline,
  facts: Facts,
  node: NodeId,
  second: Second,
) {
  require timeline.is_true_to(facts)
  require clash.describes(timeline, node), clash.from <= second < clash.to
  require claims.size == clash.stakes.size
  require every index, stake in clash.stakes {
    timeline.claim_for(stake) is some(named) and claims[index] == shown(named)
  }

  claim is_conflicted(facts, node, second) and are_the_claims(claims, facts, node, second)

  timeline.stakes_are_the_claims(facts, clash.stakes, node, second)
  timeline.stakes_are_judged_truly(facts, clash.stakes, node, second)
  prove winner(clash.stakes) == some(clash.stakes[0])
}
