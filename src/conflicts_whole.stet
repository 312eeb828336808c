// The whole list of conflicts, which is never built, and why each page is its part of that.
part of conflicts

// A conflict is known by its first second and its lowest node.
pub spec data Opening { second: Int, node: Int }

pub spec fn Opening.is_before(self, other: Opening) -> Bool {
  @second < other.second or (@second == other.second and @node < other.node)
}

pub spec fn have_the_same_claims(
  facts: Facts,
  node: Int,
  second: Int,
  other: Int,
  other_second: Int,
) -> Bool {
  every named: Claim {
    named.is_on(facts, node, second) == named.is_on(facts, other, other_second)
  }
}

// The node has the same conflicting claims for just these seconds of the period.
pub spec fn lasts(facts: Facts, period: Period, node: Int, from: Int, to: Int) -> Bool {
  should_list(facts, period, node, from)
    and from < to <= period.to
    and (every second in from..to { have_the_same_claims(facts, node, from, node, second) })
    and (from == period.from or not have_the_same_claims(facts, node, from, node, from - 1))
    and (to == period.to or not have_the_same_claims(facts, node, from, node, to))
}

// A conflict takes in each node that has the same claims for the same seconds.
pub spec fn Opening.takes_in(self, facts: Facts, period: Period, node: Int, second: Int) -> Bool {
  have_the_same_claims(facts, @node, @second, node, @second) and any to: Int {
    lasts(facts, period, @node, @second, to)
      and lasts(facts, period, node, @second, to)
      and @second <= second < to
  }
}

pub spec fn Opening.is_real(self, facts: Facts, period: Period) -> Bool {
  @takes_in(facts, period, @node, @second)
    and every lower in 1..@node { not @takes_in(facts, period, lower, @second) }
}

// Each conflict in the period, in order.
pub spec fn all_conflicts(facts: Facts, period: Period) -> [Opening] {
  opaque

  claim are_in_order(result)
  claim every opening in result { opening.is_real(facts, period) }
  claim every second: Int {
    every node: Int {
      if Opening { second, node }.is_real(facts, period) { result.has(Opening { second, node }) }
    }
  }

  conflicts_before(facts, period, period.to, 1)
}

spec fn conflicts_before(facts: Facts, period: Period, end: Int, end_node: Int) -> [Opening] {
  decreases (end - period.from, end_node)
  claim are_in_order(result)
  claim every opening in result {
    opening.is_real(facts, period) and opening.is_before(Opening { second: end, node: end_node })
  }

  claim every second: Int {
    every node: Int {
      opening = Opening { second, node }
      if opening.is_real(facts, period)
          and opening.is_before(Opening { second: end, node: end_node }) {
        result.has(opening)
      }
    }
  }

  if end < period.from or (end == period.from and end_node <= 1) { return [] }
  if end_node <= 1 {
    return conflicts_before(facts, period, end - 1, facts.node_count + 1)
  }

  (earlier, last) = (
    conflicts_before(facts, period, end, end_node - 1),
    Opening { second: end, node: end_node - 1 },
  )
  if last.is_real(facts, period) { earlier + [last] } else { earlier }
}

pub spec fn are_in_order(openings: [Opening]) -> Bool {
  every j in 0..openings.size {
    every i in 0..j { openings[i].is_before(openings[j]) }
  }
}

pub spec fn Conflict.is_just(self, opening: Opening, facts: Facts, period: Period) -> Bool {
  every node: Int {
    every second: Int {
      @covers(node, second) == opening.takes_in(facts, period, node, second)
    }
  }
}

// So the pages between them miss no conflicted node-second, and repeat none.
pub proof fn whole_list_has_each_once(facts: Facts, period: Period, node: Int, second: Int) {
  claim all_conflicts(facts, period).count(each => each.takes_in(facts, period, node, second))
    == Int(should_list(facts, period, node, second))

  whole = all_conflicts(facts, period)
  if should_list(facts, period, node, second) {
    (from, to) = (
      same_claims_from(facts, period, node, second),
      same_claims_until(facts, period, node, second),
    )
    prove lasts(facts, period, node, from, to)
    lowest = lowest_node(
      node,
      other => lasts(facts, period, other, from, to)
        and have_the_same_claims(facts, node, from, other, from),
    )
    ours = Opening { second: from, node: lowest else node }

    prove ours.is_real(facts, period)
    prove every each in whole { each.takes_in(facts, period, node, second) == (each == ours) } by {
      if each.takes_in(facts, period, node, second) {
        one_conflict_takes_it_in(each, ours, facts, period, node, second)
      }
    }

    prove whole.has(ours) and whole.all_distinct(each => each)
  } else {
    prove every each in whole { not each.takes_in(facts, period, node, second) } by {
      only_conflicts_are_taken_in(each, facts, period, node, second)
    }
  }
}

spec fn same_claims_from(facts: Facts, period: Period, node: Int, second: Int) -> Int {
  decreases second - period.from
  claim min(period.from, second) <= result <= second
  claim every between in result..second + 1 {
    have_the_same_claims(facts, node, second, node, between)
  }

  claim result <= period.from or not have_the_same_claims(facts, node, second, node, result - 1)

  goes_back = second > period.from and have_the_same_claims(facts, node, second, node, second - 1)
  if goes_back { same_claims_from(facts, period, node, second - 1) } else { second }
}

spec fn same_claims_until(facts: Facts, period: Period, node: Int, second: Int) -> Int {
  decreases period.to - second
  claim second < result <= max(period.to, second + 1)
  claim every between in second..result { have_the_same_claims(facts, node, second, node, between) }
  claim result >= period.to or not have_the_same_claims(facts, node, second, node, result)

  goes_on = second + 1 < period.to and have_the_same_claims(facts, node, second, node, second + 1)
  if goes_on { same_claims_until(facts, period, node, second + 1) } else { second + 1 }
}

spec fn lowest_node(last: Int, is_wanted: fn(Int) -> Bool) -> Int? {
  decreases last
  claim if result is some(node) { 1 <= node <= last and is_wanted(node) }
  claim every node in 1..(result else last + 1) { not is_wanted(node) }

  if last < 1 { return none }
  if lowest_node(last - 1, is_wanted) is some(node) { return node }
  if is_wanted(last) { last } else { none }
}

proof fn only_conflicts_are_taken_in(
  opening: Opening,
  facts: Facts,
  period: Period,
  node: Int,
  second: Int,
) {
  claim if opening.takes_in(facts, period, node, second) {
    should_list(facts, period, node, second)
  }
}

proof fn one_conflict_takes_it_in(
  a: Opening,
  b: Opening,
  facts: Facts,
  period: Period,
  node: Int,
  second: Int,
) {
  require a.is_real(facts, period), a.takes_in(facts, period, node, second)
  require b.is_real(facts, period), b.takes_in(facts, period, node, second)
  claim a == b
}

proof fn same_stakes_are_the_same_claims(
  timeline: Timeline,
  facts: Facts,
  stakes: List<Stake>,
  node: NodeId,
  second: Second,
  other: NodeId,
  other_second: Second,
) {
  require timeline.is_true_to(facts), timeline.period.has(second), timeline.period.has(other_second)
  require timeline.has_stakes(stakes, node, second)
  claim timeline.has_stakes(stakes, other, other_second)
    == have_the_same_claims(facts, node, second, other, other_second)

  if timeline.has_stakes(stakes, other, other_second) {
    timeline.stakes_are_the_claims(facts, stakes, node, second)
    timeline.stakes_are_the_claims(facts, stakes, other, other_second)
  }
}

// A clash is on just the nodes that have the claims of any one of them, for the same seconds.
proof fn clash_is_shared(
  clash: Clash,
  timeline: Timeline,
  facts: Facts,
  node: NodeId,
  other: NodeId,
) {
  require timeline.is_true_to(facts), clash.describes(timeline, node)
  claim clash.describes(timeline, other)
    == (lasts(facts, timeline.period, other, clash.from, clash.to)
      and have_the_same_claims(facts, node, clash.from, other, clash.from))

  prove every second in timeline.period.from..timeline.period.to {
    timeline.has_stakes(clash.stakes, other, second)
      == have_the_same_claims(facts, node, clash.from, other, second)
  } by {
    same_stakes_are_the_same_claims(timeline, facts, clash.stakes, node, clash.from, other, second)
  }

  if timeline.has_stakes(clash.stakes, other, clash.from) {
    timeline.stakes_are_judged_truly(facts, clash.stakes, other, clash.from)
    prove every second in timeline.period.from..timeline.period.to {
      timeline.has_stakes(clash.stakes, other, second)
        == have_the_same_claims(facts, other, clash.from, other, second)
    }

    prove if timeline.has_stakes(clash.stakes, other, clash.to - 1) {
      timeline.changes(other, clash.to)
        == (clash.to == timeline.period.to
          or not timeline.has_stakes(clash.stakes, other, clash.to))
    }
  }
}

// A node has one clash at a time.
proof fn clashes_are_the_same(a: Clash, b: Clash, timeline: Timeline, node: Int, second: Int) {
  require a.describes(timeline, node), a.from <= second < a.to
  require b.describes(timeline, node), b.from <= second < b.to
  claim a == b

  permutation_sorted(a.stakes, b.stakes, (x, y) => x.outranks(y))
}

spec fn Clash.opening(self, timeline: Timeline) -> Opening {
  claim result.second == @from
  claim every node: Int {
    if @describes(timeline, node) { result.node <= node and @describes(timeline, result.node) }
  }

  Opening {
    second: @from,
    node: lowest_node(timeline.node_count, node => @describes(timeline, node)) else 0,
  }
}

proof fn clash_is_a_conflict(clash: Clash, timeline: Timeline, facts: Facts) {
  require timeline.is_true_to(facts), any node: Int { clash.describes(timeline, node) }

  spec opening = clash.opening(timeline)
  claim every node: Int {
    every second: Int {
      opening.takes_in(facts, timeline.period, node, second)
        == (clash.describes(timeline, node) and clash.from <= second < clash.to)
    }
  }

  claim opening.is_real(facts, timeline.period)

  prove every node: NodeId {
    clash.describes(timeline, node)
      == (lasts(facts, timeline.period, node, clash.from, clash.to)
        and have_the_same_claims(facts, opening.node, clash.from, node, clash.from))
  } by {
    clash_is_shared(clash, timeline, facts, opening.node, node)
  }
}

spec fn Listing.clashes(self) -> [Clash] { @found.map(each => each.0) + @rest }

// A listed clash has all of its nodes, since each of those is in some clash, and only in one.
proof fn clash_has_its_nodes(
  listing: Listing,
  timeline: Timeline,
  facts: Facts,
  index: Size,
  node: Int,
) {
  require timeline.is_true_to(facts),
    listing.has_every_clash(timeline, facts),
    index < listing.found.size

  spec clash = listing.found[index].0
  claim listing.found[index].1.has(node) == clash.describes(timeline, node)

  if clash.describes(timeline, node) {
    timeline.stakes_are_judged_truly(facts, clash.stakes, node, clash.from)
    prove every each in listing.found {
      if each.0.covers(each.1.spans, node, clash.from) { each.0 == clash }
    } by {
      clashes_are_the_same(each.0, clash, timeline, node, clash.from)
    }
  }
}

proof fn conflict_has_a_clash(
  listing: Listing,
  timeline: Timeline,
  facts: Facts,
  opening: Opening,
) {
  require timeline.is_true_to(facts), listing.has_every_clash(timeline, facts)
  require opening.is_real(facts, timeline.period)
  claim any clash in listing.clashes() { clash.opening(timeline) == opening }

  prove should_list(facts, timeline.period, opening.node, opening.second)
  prove is_among(listing.clashes(), timeline, opening.node, opening.second)
  prove every clash in listing.clashes() {
    if clash.describes(timeline, opening.node) and clash.from <= opening.second < clash.to {
      clash.opening(timeline) == opening
    }
  } by {
    clash_is_a_conflict(clash, timeline, facts)
    one_conflict_takes_it_in(
      clash.opening(timeline),
      opening,
      facts,
      timeline.period,
      opening.node,
      opening.second,
    )
  }
}

// The clashes that are listed or counted stand for the conflicts, one for one.
proof fn clashes_are_the_conflicts(listing: Listing, timeline: Timeline, facts: Facts) {
  require timeline.is_true_to(facts), listing.has_every_clash(timeline, facts)

  spec openings = listing.clashes().map(clash => clash.opening(timeline))
  claim openings.all_distinct(each => each)
  claim is_permutation(openings, all_conflicts(facts, timeline.period))

  (clashes, whole) = (listing.clashes(), all_conflicts(facts, timeline.period))
  prove every (clash, nodes) in listing.found { clash.describes(timeline, nodes.spans[0].first) }
  prove clashes.all_distinct(clash => clash)
  prove every a in clashes {
    every b in clashes {
      if a.opening(timeline) == b.opening(timeline) { a == b }
    }
  } by {
    clashes_are_the_same(a, b, timeline, a.opening(timeline).node, a.from)
  }

  prove every clash in clashes { whole.has(clash.opening(timeline)) } by {
    clash_is_a_conflict(clash, timeline, facts)
  }

  prove every opening in whole { openings.has(opening) } by {
    conflict_has_a_clash(listing, timeline, facts, opening)
  }

  same_items(openings, whole)
}

proof fn listing_starts_the_whole_list(listing: Listing, timeline: Timeline, facts: Facts) {
  require timeline.is_true_to(facts), listing.has_every_clash(timeline, facts)

  spec whole = all_conflicts(facts, timeline.period)
  claim whole.size == listing.found.size + listing.skipped
  claim every index, (clash, nodes) in listing.found {
    every node: Int {
      every second: Int {
        clash.covers(nodes.spans, node, second)
          == whole[index].takes_in(facts, timeline.period, node, second)
      }
    }
  }

  clashes_are_the_conflicts(listing, timeline, facts)
  openings = listing.clashes().map(clash => clash.opening(timeline))
  prove every index, (clash, nodes) in listing.found {
    every node: Int { nodes.has(node) == clash.describes(timeline, node) }
  } by {
    clash_has_its_nodes(listing, timeline, facts, index, node)
  }

  prove every index, (clash, nodes) in listing.found {
    clash.describes(timeline, nodes.spans[0].first)
      and openings[index] == Opening { second: clash.from, node: nodes.spans[0].first }
  }

  least_come_first(openings, whole, listing.found.size)
  prove every index, (clash, nodes) in listing.found {
    every node: Int {
      every second: Int {
        clash.covers(nodes.spans, node, second)
          == whole[index].takes_in(facts, timeline.period, node, second)
      }
    }
  } by {
    clash_is_a_conflict(clash, timeline, facts)
  }
}

proof fn least_come_first(openings: [Opening], whole: [Opening], count: Int) {
  require is_permutation(openings, whole), are_in_order(whole), 0 <= count <= openings.size
  require every i in 0..count {
    every j in i + 1..openings.size { openings[i].is_before(openings[j]) }
  }

  decreases count
  claim every i in 0..count { openings[i] == whole[i] }

  if count > 0 { least_come_first(openings, whole, count - 1) }
}
