// Lists the times when claims on a node conflicted.
part conflicts_truth, conflicts_whole

import json { Json }
import ./facts { Facts, facts_of }
import ./floor { Floor, Stake, Turn, are_ranked, is_conflict, winner }
import ./floor_truth { has_the_stakes }
import ./history { History }
import ./list_lemmas { same_items }
import ./meaning { Claim, counted, is_conflicted }
import ./nodes { NodeId, NodeSet, Span, includes }
import ./pages { Paging }
import ./periods { Period, Second, Time }
import ./queue { Standing, Waiter }
import ./replay { Replay, all_change, replay }
import ./runs { Runs, is_even, is_repainted }
import ./timeline { Timeline, Wait, timeline_of }

// `count` is the number on all pages.
pub data Conflicts is Json { count: Size, conflicts: List<Conflict> }

// These nodes all had the same claims for all of this time, and were counted once, for the first.
pub data Conflict { from: Time, to: Time, nodes: NodeSet, claims: List<Claimant> }

pub type Kind = failure | job | reservation | hold

// The name is a job's or a reservation's. A failure has none.
pub data Claimant { kind: Kind, name: Text? }

// Returns none if the machine hasn't been described.
pub fn conflicts_in(history: History, period: Period, paging: Paging) -> Conflicts? {
  claim (result is none) == (history.node_count is none)

  // Only real conflicts are listed.
  spec facts = facts_of(history)
  claim if result is some(page) and facts.are_valid() {
    every conflict in page.conflicts { conflict.is_true_to(facts, period) }
  }

  // A page is as full as it can be.
  claim if result is some(page) {
    page.conflicts.size == min(max(page.count - paging.offset, 0), paging.limit)
  }

  // Every page is its part of the whole list, and has that list's count. That list has each
  // conflicted node-second once, by `whole_list_has_each_once`.
  claim if result is some(page) and facts.are_valid() {
    whole = all_conflicts(facts, period)
    page.count == whole.size and every index, conflict in page.conflicts {
      conflict.is_just(whole[paging.offset + index], facts, period)
    }
  }

  timeline = try timeline_of(history, period)
  known: ProofOnly<Facts> = proof_only(facts)
  listing = ordered_clashes(timeline, paging.offset + paging.limit, known)
  found = listing.found
  proof if facts.are_valid() { listing_starts_the_whole_list(listing, timeline, facts) }

  conflicts =
    paging.page_of(found).map(((clash, nodes)) => conflict_for(clash, nodes, timeline, known))
  Conflicts { count: found.size + listing.skipped, conflicts }
}

data Clash { from: Second, to: Second, stakes: List<Stake> }

fn conflict_for(
  clash: Clash,
  nodes: NodeSet,
  timeline: Timeline,
  facts: ProofOnly<Facts>,
) -> Conflict {
  claim result.from.second == clash.from and result.to.second == clash.to and result.nodes == nodes
  spec is_true = timeline.is_true_to(facts) and clash.describes_all(timeline, nodes.spans)
  claim if is_true { result.is_true_to(facts, timeline.period) }

  claims = clash.stakes.map(stake => claimant(stake, timeline))
  prove every node: NodeId {
    every second: Second {
      if is_true and clash.covers(nodes.spans, node, second) {
        is_conflicted(facts, node, second) and are_the_claims(claims, facts, node, second)
      }
    }
  } by {
    clash_names_the_claims(clash, claims, timeline, facts, node, second)
  }

  Conflict { from: Time { second: clash.from }, to: Time { second: clash.to }, nodes, claims }
}

// The start of the list that pages are cut from, and how many clashes come after that.
data Listing { found: List<(Clash, NodeSet)>, skipped: Size, rest: ProofOnly<List<Clash>> }

// Each clash holds all of its claims, so a long list of them wouldn't fit in memory. This has at
// least the first `wanted`, if there are that many.
fn ordered_clashes(timeline: Timeline, wanted: Int, facts: ProofOnly<Facts>) -> Listing {
  claim result.skipped == 0 or result.found.size >= wanted
  claim if timeline.is_true_to(facts) { result.has_every_clash(timeline, facts) }

  var finder = Finder {
    now: timeline.period.from,
    floor: Floor(timeline.node_count),
    last_changed: Runs(timeline.node_count, timeline.period.from),
    wanted,
  }

  // Every claim ends by the end of the timeline, so a clash is noted at the change that ends it.
  replay(edit finder, timeline)
  prove every node: Int {
    every second: Int {
      if timeline.is_true_to(facts) {
        finder.has_noted(timeline, node, second, should_list(facts, timeline.period, node, second))
      }
    }
  }

  var found = finder.clashes.map((clash, spans) => (clash, NodeSet(spans)))

  // Putting each clash's nodes in order neither loses nor repeats any.
  prove every node: Int {
    every second: Int {
      times_listed(found, node, second) == times_noted(finder.clashes, node, second)
    }
  }

  prove found.all_distinct(each => each.0)
  found.sort_by(((clash, nodes)) => (clash.from, nodes.spans[0].first))

  Listing { found, skipped: finder.skipped.count, rest: finder.skipped.counted }
}

type Finder {
  now: Second,
  floor: Floor,
  last_changed: Runs<Second>,  // when each node last had a change that involved two stakes
  wanted: Int,
  clashes: Map<Clash, List<Span>> = Map(),

  // By this time, `wanted` clashes had ended. Any that begins from then on is past the page.
  cutoff: Second? = none,
  skipped: ClashCounter = ClashCounter {},
}
  claim if @cutoff is none { @skipped.count == 0 } else { @clashes.size >= @wanted }
  claim every clash, _ in @clashes { clash.from < (@cutoff else @now) }
  claim every clash in @skipped.counted {
    @cutoff is some(cutoff) and cutoff <= clash.from and clash.to <= @now
  }

// Counts clashes in the order that they end, and remembers only those of the latest second.
type ClashCounter {
  count: Size = 0,
  latest: Clash? = none,
  seen: Set<Clash> = Set(),
  counted: ProofOnly<List<Clash>> = proof_only([]),  // This takes no memory.
}
  claim if @latest is none { @seen.is_empty() } else { @count > 0 }
  claim @count == @counted.size and @counted.all_distinct(clash => clash)
  claim if @latest is some(latest) { @counted.has(latest) }
  claim every clash in @counted { @latest is some(latest) and clash.to <= latest.to }
  claim every clash: Clash {
    @seen.has(clash) == (@counted.has(clash) and @latest?.to == some(clash.to))
  }

fn ClashCounter.add(edit self, from: Second, to: Second, stakes: [Stake]) {
  proved require every clash in @counted { clash.to <= to }
  claim @count > 0
  claim @counted
    == if (old @counted).has(Clash { from, to, stakes }) {
      old @counted
    } else {
      old @counted + [Clash { from, to, stakes }]
    }

  if @latest is some(latest) {
    if latest.to != to {
      @seen = Set()
    } else if latest.from == from and latest.stakes == stakes {
      return  // Neighbors usually have the same clash, and this is quicker than looking it up.
    }
  }

  if @seen.add(Clash { from, to, stakes }) {
    @count += 1
    @counted = proof_only(@counted + [Clash { from, to, stakes }])
  }

  @latest = Clash { from, to, stakes }
}

Finder is Replay {
  fn floor(self) -> read Floor { @floor }
  fn now(self) -> Second { @now }
  spec fn tracks(_standing: Standing) -> Bool { false }
  spec fn has_queued(self, _waiter: Waiter, _standing: Standing) -> Bool { false }
  spec fn is_true_to(self, timeline: Timeline, facts: Facts) -> Bool { @has_found(timeline, facts) }

  fn advance_to(edit self, second: Second, timeline: Timeline) {
    prove every facts: Facts {
      every index, pile in @floor.nodes() {
        every between in @now..second {
          if @has_found(timeline, facts) and has_the_stakes(@floor, timeline, between) {
            is_conflict(pile.stakes) == is_conflicted(facts, index + 1, between)
          }
        }
      }
    } by {
      timeline.stakes_are_judged_truly(facts, pile.stakes, index + 1, between)
    }

    @now = second
    if @cutoff is none and @clashes.size >= @wanted { @cutoff = second }
  }

  fn change_wait(edit self, _wait: Wait, _turn: Turn) {}

  fn change_run(edit self, run: Span, stake: Stake, turn: Turn, timeline: Timeline) {
    // A stake that's alone on its nodes neither begins a clash nor ends one.
    is_alone = @floor.stakes_on(run.last).size + Int(turn is :begins) <= 1
    if not is_alone { @end_clashes(run, proof_only(timeline)) }
    _ = @floor.change(run, stake, turn)
  }
}

// These nodes have the same stakes, which are about to change. They may have had them since
// different times.
fn Finder.end_clashes(edit self, run: Span, timeline: ProofOnly<Timeline>) {
  proved require is_even(@floor.nodes(), run)
  claim every facts: Facts {
    if (old self).may_change(run, timeline, facts) { @has_found(timeline, facts) }
  }

  claim every index in run.first - 1..run.last { @last_changed.values.get(index) == some(@now) }

  var next = run.first
  while next <= run.last {
    part = @last_changed.run_from(Span { first: next, last: run.last }, (a, b) => a == b)
    @end_clash(part, timeline)
    next = part.last + 1
  }
}

fn Finder.end_clash(edit self, span: Span, timeline: ProofOnly<Timeline>) {
  proved require is_even(@floor.nodes(), span) and is_even(@last_changed.values, span)
  claim every facts: Facts {
    if (old self).may_change(span, timeline, facts) { @has_found(timeline, facts) }
  }

  claim is_repainted(@last_changed.values, (old @last_changed).values, span)
    and @last_changed.values[span.first - 1] == @now

  spec before = self
  @last_changed.make_one_run(span)
  from = @last_changed.replace(span, @now)
  stakes = @floor.stakes_on(span.first)
  prove every facts: Facts {
    every node in span.first..span.last + 1 {
      every second in from..@now {
        if before.may_change(span, timeline, facts) {
          is_conflict(stakes) == is_conflicted(facts, node, second)
        }
      }
    }
  } by {
    if is_conflict(stakes) {
      timeline.stakes_are_judged_truly(facts, @floor.nodes()[node - 1].stakes, node, second)
    }
  }

  if from < @now and is_conflict(stakes) {
    prove every facts: Facts {
      if before.may_change(span, timeline, facts) {
        Clash { from, to: @now, stakes }.describes_all(timeline, [span])
      }
    }

    if @cutoff is some(cutoff) and from >= cutoff {
      @skipped.add(from, @now, stakes)
    } else {
      clash = Clash { from, to: @now, stakes }
      note(edit @clashes, clash, span, timeline)
    }
  }
}

fn note(
  edit clashes: Map<Clash, List<Span>>,
  take clash: Clash,
  span: Span,
  timeline: ProofOnly<Timeline>,
) {
  claim clashes.size >= (old clashes).size
  claim if describe_their_nodes(old clashes, timeline)
      and (old clash).describes_all(timeline, [span]) {
    describe_their_nodes(clashes, timeline)
  }

  claim every node: Int {
    every second: Int {
      if span.first <= node <= span.last and (old clash).from <= second < (old clash).to {
        times_noted(old clashes, node, second) > 0 or times_noted(clashes, node, second) == 1
      } else {
        times_noted(clashes, node, second) == times_noted(old clashes, node, second)
      }
    }
  }

  add_span(edit clashes.get_or_insert(clash, []), span)
}

// Joining neighbors at once keeps a clash on thousands of nodes small.
fn add_span(edit spans: List<Span>, span: Span) {
  claim every node: Int {
    includes(spans, node) == (span.first <= node <= span.last or includes(old spans, node))
  }

  if spans.last() is some(earlier) and earlier.last + 1 == span.first {
    spans[spans.size - 1] = Span { first: earlier.first, last: span.last }
  } else {
    spans.push(span)
  }
}

fn claimant(stake: Stake, timeline: Timeline) -> Claimant {
  claim timeline.claim_for(stake) is some(named) and result == shown(named)

  match stake {
    :failure => Claimant { kind: :failure, name: none }
    :job(number) => Claimant { kind: :job, name: timeline.jobs[number].name }
    :reservation(number) => Claimant { kind: :reservation, name: timeline.reservations[number] }
    :hold(number) => Claimant { kind: :hold, name: timeline.holds[number].reservation }
  }
}
