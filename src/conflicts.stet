// Lists the times when claims on a node conflicted.
part conflicts_truth, conflicts_whole

import json { Json }
import ./facts { Facts, facts_of }
import ./floor { Floor, Pile, Stake, Turn, are_ranked, is_conflict, winner }
import ./history { History }
import ./meaning { Claim, counted, is_conflicted }
import ./measures
import ./nodes { NodeId, NodeSet, Span, includes }
import ./pages { Paging }
import ./periods { Period, Second, Time, last_second }
import ./runs { Runs, is_even, is_repainted }
import ./timeline { Edge, Timeline, are_due, timeline_of }

// `count` is the number on all pages.
pub data Conflicts is Json { count: Size, conflicts: List<Conflict> }

// These nodes all had the same claims for all of this time, and were counted once, for the first.
pub data Conflict { from: Time, to: Time, nodes: NodeSet, claims: List<Claimant> }

pub type Kind = failure | job | reservation | hold

// The name is a job's or a reservation's. A failure has none.
pub data Claimant { kind: Kind, name: Text? }

// Returns none if the machine hasn't been described.
pub fn conflicts_in(history: History, period: Period, paging: Paging) -> Conflicts? {
  claim (result is none) == (history.node_count is none)

  // Only real conflicts are listed.
  spec facts = facts_of(history)
  claim if result is some(page) and facts.are_valid() {
    every conflict in page.conflicts { conflict.is_true_to(facts, period) }
  }

  // A page is as full as it can be.
  claim if result is some(page) {
    page.conflicts.size == min(max(page.count - paging.offset, 0), paging.limit)
  }

  // Every page is its part of the whole list, and has that list's count. That list has each
  // conflicted node-second once, by `whole_list_has_each_once`.
  claim if result is some(page) and facts.are_valid() {
    whole = all_conflicts(facts, period)
    page.count == whole.size and every index, conflict in page.conflicts {
      conflict.is_just(whole[paging.offset + index], facts, period)
    }
  }

  timeline = try timeline_of(history, period)
  known: ProofOnly<Facts> = proof_only(facts)
  listing = ordered_clashes(timeline, paging.offset + paging.limit, known)
  found = listing.found
  proof if facts.are_valid() { listing_starts_the_whole_list(listing, timeline, facts) }

  conflicts =
    paging.page_of(found).map(((clash, nodes)) => conflict_for(clash, nodes, timeline, known))
  Conflicts { count: found.size + listing.skipped, conflicts }
}

data Clash { from: Second, to: Second, stakes: List<Stake> }

fn conflict_for(
  clash: Clash,
  nodes: NodeSet,
  timeline: Timeline,
  facts: ProofOnly<Facts>,
) -> Conflict {
  claim result.from.second == clash.from and result.to.second == clash.to and result.nodes == nodes
  spec is_true = timeline.is_true_to(facts) and clash.describes_all(timeline, nodes.spans)
  claim if is_true { result.is_true_to(facts, timeline.period) }

  claims = clash.stakes.map(stake => claimant(stake, timeline))
  prove every node: NodeId {
    every second: Second {
      if is_true and clash.covers(nodes.spans, node, second) {
        is_conflicted(facts, node, second) and are_the_claims(claims, facts, node, second)
      }
    }
  } by {
    clash_names_the_claims(clash, claims, timeline, facts, node, second)
  }

  Conflict { from: Time { second: clash.from }, to: Time { second: clash.to }, nodes, claims }
}

// The start of the list that pages are cut from, and how many clashes come after that.
data Listing { found: List<(Clash, NodeSet)>, skipped: Size, rest: ProofOnly<List<Clash>> }

// Each clash holds all of its claims, so a long list of them wouldn't fit in memory. This has at
// least the first `wanted`, if there are that many.
fn ordered_clashes(timeline: Timeline, wanted: Int, facts: ProofOnly<Facts>) -> Listing {
  claim result.skipped == 0 or result.found.size >= wanted
  claim if timeline.is_true_to(facts) { result.has_every_clash(timeline, facts) }

  finder = find_clashes(timeline, wanted, facts)
  var found = finder.clashes.map((clash, spans) => (clash, NodeSet(spans)))
  prove every node: Int {
    every second: Int {
      times_listed(found, node, second) == times_noted(finder.clashes, node, second)
    }
  }

  prove found.all_distinct(each => each.0)
  found.sort_by(((clash, nodes)) => (clash.from, nodes.spans[0].first))

  Listing { found, skipped: finder.skipped.count, rest: finder.skipped.counted }
}

// Every claim ends by the end of the timeline, so a clash is noted at the change that ends it.
fn find_clashes(timeline: Timeline, wanted: Int, facts: ProofOnly<Facts>) -> Finder {
  claim result.wanted == wanted
  claim if timeline.is_true_to(facts) {
    describe_their_nodes(result.clashes, timeline) and are_real(result.skipped.counted, timeline)
  }

  claim if timeline.is_true_to(facts) {
    every node: Int {
      every second: Int {
        result.has_noted(timeline, node, second, should_list(facts, timeline.period, node, second))
      }
    }
  }

  var finder = Finder {
    now: timeline.period.from,
    floor: Floor(timeline.node_count),
    last_changed: Runs(timeline.node_count, timeline.period.from),
    wanted,
  }

  edges = timeline.edges()
  for done, edge in edges {
    invariant finder.has_crossed(edges, done, timeline)
    invariant if timeline.is_true_to(facts) { finder.is_true_to(timeline, facts) }

    prove every second in finder.now..edge.second { finder.shows(timeline, second) } by {
      floor_is_current(finder, timeline, edges, done, second)
    }

    finder.advance_to(edge.second, timeline, facts)
    finder.cross(edge, timeline, facts)
  }

  prove every second in finder.now..timeline.period.to { finder.shows(timeline, second) }

  finder.advance_to(timeline.period.to, timeline, facts)
  prove every node: Int {
    every second: Int {
      if timeline.is_true_to(facts) {
        finder.has_noted(timeline, node, second, should_list(facts, timeline.period, node, second))
      }
    }
  } by {
    nothing_is_left(finder, timeline, edges, facts, node, second)
  }

  finder
}

type Finder {
  now: Second,
  floor: Floor,
  last_changed: Runs<Second>,  // when each node last had a change that involved two stakes
  wanted: Int,
  clashes: Map<Clash, List<Span>> = Map(),

  // By this time, `wanted` clashes had ended. Any that begins from then on is past the page.
  cutoff: Second? = none,
  skipped: ClashCounter = ClashCounter {},
}
  claim if @cutoff is none { @skipped.count == 0 } else { @clashes.size >= @wanted }
  claim every clash, _ in @clashes { clash.from < (@cutoff else @now) }
  claim every clash in @skipped.counted {
    @cutoff is some(cutoff) and cutoff <= clash.from and clash.to <= @now
  }

// Counts clashes in the order that they end, and remembers only those of the latest second.
type ClashCounter {
  count: Size = 0,
  latest: Clash? = none,
  seen: Set<Clash> = Set(),
  counted: ProofOnly<List<Clash>> = proof_only([]),  // This takes no memory.
}
  claim if @latest is none { @seen.is_empty() } else { @count > 0 }
  claim @count == @counted.size and @counted.all_distinct(clash => clash)
  claim if @latest is some(latest) { @counted.has(latest) }
  claim every clash in @counted { @latest is some(latest) and clash.to <= latest.to }
  claim every clash: Clash {
    @seen.has(clash) == (@counted.has(clash) and @latest?.to == some(clash.to))
  }

fn ClashCounter.add(edit self, from: Second, to: Second, stakes: [Stake]) {
  proved require every clash in @counted { clash.to <= to }
  claim @count > 0
  claim @counted
    == if (old @counted).has(Clash { from, to, stakes }) {
      old @counted
    } else {
      old @counted + [Clash { from, to, stakes }]
    }

  if @latest is some(latest) {
    if latest.to != to {
      @seen = Set()
    } else if latest.from == from and latest.stakes == stakes {
      return  // Neighbors usually have the same clash, and this is quicker than looking it up.
    }
  }

  if @seen.add(Clash { from, to, stakes }) {
    @count += 1
    @counted = proof_only(@counted + [Clash { from, to, stakes }])
  }

  @latest = Clash { from, to, stakes }
}

fn Finder.advance_to(edit self, second: Second, timeline: Timeline, facts: ProofOnly<Facts>) {
  require @now <= second <= timeline.period.to
  claim @now == second and old @now <= second
  claim if (old self).is_true_to(timeline, facts)
      and (every between in old @now..second { (old self).shows(timeline, between) }) {
    @is_true_to(timeline, facts)
  }

  prove every index, pile in @floor.nodes() {
    every between in @now..second {
      if @is_true_to(timeline, facts) and @shows(timeline, between) {
        is_conflict(pile.stakes) == is_conflicted(facts, index + 1, between)
      }
    }
  } by {
    timeline.stakes_are_judged_truly(facts, pile.stakes, index + 1, between)
  }

  @now = second
  if @cutoff is none and @clashes.size >= @wanted { @cutoff = second }
}

fn Finder.cross(edit self, edge: Edge, timeline: Timeline, facts: ProofOnly<Facts>) {
  spec was_true =
    (old self).is_true_to(timeline, facts) and edge.second == old @now and timeline.is_an_end(edge)
  claim if was_true { @is_true_to(timeline, facts) }
  claim every stake: Stake {
    every node: Int {
      @floor.copies(stake, node) - (old @floor).copies(stake, node)
        == timeline.change_at(edge, :on_node(stake, node))
    }
  }

  :node_claim(index) = edge.subject else return
  node_claim = timeline.claims[index]
  nodes = node_claim.nodes.get()
  for done, span in nodes.spans {
    invariant if was_true { @is_true_to(timeline, facts) }
    invariant every stake: Stake {
      every node: Int {
        @floor.copies(stake, node) - (old @floor).copies(stake, node)
          == if stake == node_claim.stake and includes(nodes.spans[..done], node) {
            edge.turn.sign()
          } else {
            0
          }
      }
    }

    prove every node in span.first..span.last + 1 {
      if was_true { timeline.changes(node, @now) }
    } by {
      timeline.an_end_is_a_change(facts, index, node, @now)
    }

    @change_span(span, node_claim.stake, edge.turn, proof_only(timeline), facts)
  }
}

fn Finder.change_span(
  edit self,
  span: Span,
  stake: Stake,
  turn: Turn,
  timeline: ProofOnly<Timeline>,
  facts: ProofOnly<Facts>,
) {
  spec was_true = (old self).is_true_to(timeline, facts) and all_change(timeline, span, old @now)
  claim if was_true { @is_true_to(timeline, facts) }
  claim @floor.follows(old @floor, stake, turn, span.first, span.last + 1)

  var next = span.first
  while next <= span.last {
    run = @floor.run_from(Span { first: next, last: span.last })
    @change_run(run, stake, turn, timeline, facts)
    next = run.last + 1
  }
}

fn Finder.change_run(
  edit self,
  run: Span,
  stake: Stake,
  turn: Turn,
  timeline: ProofOnly<Timeline>,
  facts: ProofOnly<Facts>,
) {
  proved require is_even(@floor.nodes(), run)
  spec was_true = (old self).is_true_to(timeline, facts) and all_change(timeline, run, old @now)
  claim if was_true { @is_true_to(timeline, facts) }
  claim @floor.follows(old @floor, stake, turn, run.first, run.last + 1)

  // A stake that's alone on its nodes neither begins a clash nor ends one.
  is_alone = @floor.stakes_on(run.last).size + Int(turn is :begins) <= 1
  if not is_alone { @end_clashes(run, timeline, facts) }
  _ = @floor.change(run, stake, turn)
}

// These nodes have the same stakes, which are about to change. They may have had them since
// different times.
fn Finder.end_clashes(
  edit self,
  run: Span,
  timeline: ProofOnly<Timeline>,
  facts: ProofOnly<Facts>,
) {
  proved require is_even(@floor.nodes(), run)
  spec was_true = (old self).is_true_to(timeline, facts) and all_change(timeline, run, old @now)
  claim if was_true { @is_true_to(timeline, facts) }
  claim every index in run.first - 1..run.last { @last_changed.values.get(index) == some(@now) }

  var next = run.first
  while next <= run.last {
    part = @last_changed.run_from(Span { first: next, last: run.last }, (a, b) => a == b)
    @end_clash(part, timeline, facts)
    next = part.last + 1
  }
}

fn Finder.end_clash(edit self, span: Span, timeline: ProofOnly<Timeline>, facts: ProofOnly<Facts>) {
  proved require is_even(@floor.nodes(), span) and is_even(@last_changed.values, span)
  spec was_true = (old self).is_true_to(timeline, facts) and all_change(timeline, span, old @now)
  claim if was_true { @is_true_to(timeline, facts) }
  claim is_repainted(@last_changed.values, (old @last_changed).values, span)
    and @last_changed.values[span.first - 1] == @now

  @last_changed.make_one_run(span)
  from = @last_changed.replace(span, @now)
  stakes = @floor.stakes_on(span.first)
  prove every node in span.first..span.last + 1 {
    every second in from..@now {
      if was_true { is_conflict(stakes) == is_conflicted(facts, node, second) }
    }
  } by {
    if is_conflict(stakes) {
      timeline.stakes_are_judged_truly(facts, @floor.nodes()[node - 1].stakes, node, second)
    }
  }

  if from < @now and is_conflict(stakes) {
    prove if was_true {
      Clash { from, to: @now, stakes }.describes_all(timeline, [span])
    }

    if @cutoff is some(cutoff) and from >= cutoff {
      @skipped.add(from, @now, stakes)
    } else {
      clash = Clash { from, to: @now, stakes }
      note(edit @clashes, clash, span, timeline)
    }
  }
}

fn note(
  edit clashes: Map<Clash, List<Span>>,
  take clash: Clash,
  span: Span,
  timeline: ProofOnly<Timeline>,
) {
  claim clashes.size >= (old clashes).size
  claim if describe_their_nodes(old clashes, timeline)
      and (old clash).describes_all(timeline, [span]) {
    describe_their_nodes(clashes, timeline)
  }

  claim every node: Int {
    every second: Int {
      if span.first <= node <= span.last and (old clash).from <= second < (old clash).to {
        times_noted(old clashes, node, second) > 0 or times_noted(clashes, node, second) == 1
      } else {
        times_noted(clashes, node, second) == times_noted(old clashes, node, second)
      }
    }
  }

  add_span(edit clashes.get_or_insert(clash, []), span)
}

// Joining neighbors at once keeps a clash on thousands of nodes small.
fn add_span(edit spans: List<Span>, span: Span) {
  claim every node: Int {
    includes(spans, node) == (span.first <= node <= span.last or includes(old spans, node))
  }

  if spans.last() is some(earlier) and earlier.last + 1 == span.first {
    spans[spans.size - 1] = Span { first: earlier.first, last: span.last }
  } else {
    spans.push(span)
  }
}

fn claimant(stake: Stake, timeline: Timeline) -> Claimant {
  claim timeline.claim_for(stake) is some(named) and result == shown(named)

  match stake {
    :failure => Claimant { kind: :failure, name: none }
    :job(number) => Claimant { kind: :job, name: timeline.jobs[number].name }
    :reservation(number) => Claimant { kind: :reservation, name: timeline.reservations[number] }
    :hold(number) => Claimant { kind: :hold, name: timeline.holds[number].reservation }
  }
}
