// Lists the times when a ready job would have fit, and wasn't started.
part missed_starts_truth

import json { Json }
import ./breakdown { breakdown_of }
import ./facts { Facts, facts_of }
import ./floor { Floor, Pile, Stake, Turn, winner }
import ./history { History }
import ./lineup { Lineup, are_in_order }
import ./meaning { blocked_on, is_waiting }
import ./measures {
  Measure, is_first_to_start, could_start, free_nodes, is_held_for, is_ready, nodes_held_for,
  one_could_start,
}
import ./named_jobs { NamedJob }
import ./nodes { NodeId, Span, includes }
import ./pages { Paging }
import ./periods { Period, Second, Time }
import ./queue { Waiter }
import ./runs { is_even, recount }
import ./sweep {
  census_is_true, is_judged_truly, jobs_have_their_own_names, right_stakes_are_judged_truly,
  same_nodes,
}
import ./timeline { Edge, Hold, Timeline, are_due, places, timeline_of }

// `count` is the number on all pages.
pub data MissedStarts is Json { count: Size, missed_starts: List<MissedStart> }

// For all of this time, the job was the first submitted of the ready ones that would fit.
pub data MissedStart {
  from: Time,
  to: Time,
  job: Text,
  project: Text,
  node_count: Int,
  unexplained_node_seconds: Int,
  held_node_seconds: Int,
}

// Returns none if the machine hasn't been described.
pub fn missed_starts_in(history: History, period: Period, paging: Paging) -> MissedStarts? {
  claim (result is none) == (history.node_count is none)
  spec facts = facts_of(history)
  claim if result is some(page) and facts.are_valid() {
    every missed in page.missed_starts { missed.is_true_to(facts, period) }
  }

  // Every page is cut from the same list, and `ranked_misses` says what's in that.
  claim if result is some(page) and timeline_of(history, period) is some(timeline) {
    page.is_cut_from(ranked_misses(timeline), timeline.jobs, paging)
  }

  // The harm to avoid: blaming the scheduler for a job that it couldn't have started.
  claim if result is some(page) and facts.are_valid() {
    every missed in page.missed_starts {
      every second in missed.from.second..missed.to.second {
        is_waiting(facts.job(missed.job), second)
          and blocked_on(facts, missed.job, second) is none
          and missed.node_count
            <= free_nodes(facts, second) + nodes_held_for(facts, missed.job, second)
      }
    }
  }

  timeline = try timeline_of(history, period)
  misses = ranked_misses(timeline)
  MissedStarts {
    count: misses.size,
    missed_starts: paging.page_of(misses).map(miss => missed_start_for(miss, timeline)),
  }
}

// A missed start without its names, which only those on the page need.
data Miss { from: Second, to: Second, job: Size, unexplained: Int, held: Int }

fn missed_start_for(miss: Miss, timeline: Timeline) -> MissedStart {
  claim result.shows(miss, timeline.jobs)

  named = timeline.jobs[miss.job]
  submission = named.submission else panic("a job waited without being submitted")
  MissedStart {
    from: Time { second: miss.from },
    to: Time { second: miss.to },
    job: named.name,
    project: submission.project,
    node_count: submission.node_count,
    unexplained_node_seconds: miss.unexplained,
    held_node_seconds: miss.held,
  }
}

// The list that pages are cut from.
fn ranked_misses(timeline: Timeline) -> List<Miss> {
  claim every facts: Facts {
    if timeline.is_true_to(facts) {
      are_all_the_misses(result, facts, timeline.jobs, timeline.period)
    }
  }

  claim every facts: Facts {
    if timeline.is_true_to(facts) { are_ranked(result) }
  }

  var misses = find_misses(timeline)
  spec in_time = misses

  // The sort is stable, so of two that tie the earlier stays first.
  misses.sort_by_int(miss => -(miss.unexplained + miss.held))
  prove every facts: Facts {
    if timeline.is_true_to(facts) {
      are_all_the_misses(misses, facts, timeline.jobs, timeline.period)
    }
  } by {
    misses_are_whole(in_time, timeline, facts)
    order_does_not_matter(in_time, misses, facts, timeline.jobs, timeline.period)
  }

  misses
}

// These are in order of time.
fn find_misses(timeline: Timeline) -> List<Miss> {
  claim every facts: Facts {
    if timeline.is_true_to(facts) {
      are_the_misses_between(result, facts, timeline.jobs, timeline.period.from, timeline.period.to)
    }
  }

  var watch = Watch {
    now: timeline.period.from,
    floor: Floor(timeline.node_count),
    lineup: Lineup(timeline.jobs),
  }

  edges = timeline.edges()
  for done, edge in edges {
    invariant watch.has_crossed(edges, done, timeline)
    invariant every facts: Facts {
      if timeline.is_true_to(facts) {
        are_the_misses_between(watch.misses, facts, timeline.jobs, timeline.period.from, watch.now)
      }
    }

    prove every second in watch.now..edge.second { watch.shows(timeline, second) } by {
      watch_is_current(watch, timeline, edges, done, second)
    }

    watch.advance_to(edge.second, timeline)
    watch.cross(edge, timeline)
  }

  prove every second in watch.now..timeline.period.to { watch.shows(timeline, second) }

  watch.advance_to(timeline.period.to, timeline)
  watch.misses
}

// The nodes and the ready jobs at one instant, and the starts that were missed before it.
type Watch { now: Second, floor: Floor, lineup: Lineup, misses: List<Miss> = [] }

fn Watch.advance_to(edit self, second: Second, timeline: Timeline) {
  require timeline.period.from <= @now <= second <= timeline.period.to
  claim @now == second and old @now <= second
  claim identical(@floor, old @floor)
    and @lineup.places == (old @lineup).places
    and @lineup.numbers == (old @lineup).numbers
  claim every facts: Facts {
    if timeline.is_true_to(facts)
        and are_the_misses_between(
          old @misses,
          facts,
          timeline.jobs,
          timeline.period.from,
          old @now,
        )
        and (every between in old @now..second { (old self).shows(timeline, between) }) {
      are_the_misses_between(@misses, facts, timeline.jobs, timeline.period.from, second)
    }
  }

  if second == @now { return }
  spec before = self
  (from, free) = (replace(edit @now, second), @floor.census.free)
  first = @lineup.first_to_fit(free)
  prove every facts: Facts {
    if timeline.is_true_to(facts)
        and (every between in from..second { before.shows(timeline, between) }) {
      every between in from..second {
        is_verdict(first, free, before.lineup.held_for(first else 0), facts, timeline.jobs, between)
      }
    }
  } by {
    prove every between in from..second {
      is_verdict(first, free, before.lineup.held_for(first else 0), facts, timeline.jobs, between)
    } by {
      first_to_fit_is_true(before, first, timeline, facts, between)
    }
  }

  job = first else {
    proof nothing_is_missed(
      @misses,
      free,
      before.lineup.held_for(0),
      timeline.jobs,
      timeline.period.from,
      from,
      second,
    )
    return
  }

  held = @lineup.places[job].held
  miss = Miss {
    from,
    to: second,
    job,
    unexplained: free * (second - from),
    held: held * (second - from),
  }

  proof steady_miss_is_true(miss, free, held, timeline.jobs)
  add_miss(edit @misses, miss, proof_only(timeline))
}

// A miss that carries on from the last one is part of it.
fn add_miss(edit misses: List<Miss>, miss: Miss, timeline: ProofOnly<Timeline>) {
  claim every facts: Facts {
    if timeline.period.from <= miss.from
        and are_the_misses_between(
          old misses,
          facts,
          timeline.jobs,
          timeline.period.from,
          miss.from,
        )
        and miss.is_true_to(facts, timeline.jobs) {
      are_the_misses_between(misses, facts, timeline.jobs, timeline.period.from, miss.to)
    }
  }

  if misses.last() is some(last) and last.job == miss.job and last.to == miss.from {
    joined = Miss {
      ..last,
      to: miss.to,
      unexplained: last.unexplained + miss.unexplained,
      held: last.held + miss.held,
    }

    proof miss_goes_on(misses, miss, joined, timeline.jobs, timeline.period.from)
    misses[misses.size - 1] = joined
  } else {
    proof miss_begins(misses, miss, timeline.jobs, timeline.period.from)
    misses.push(miss)
  }
}

fn Watch.cross(edit self, edge: Edge, timeline: Timeline) {
  claim @keeps_track_of(old self, timeline.holds)
  claim every stake: Stake {
    every node: Int {
      @floor.copies(stake, node) - (old @floor).copies(stake, node)
        == timeline.change_at(edge, :on_node(stake, node))
    }
  }

  claim every waiter: Waiter {
    Int(@lineup.has(waiter)) - Int((old @lineup).has(waiter))
      == timeline.change_at(edge, :in_queue(waiter, :ready))
  }

  match edge.subject {
    :wait(index) => {
      wait = timeline.waits[index]
      match (wait.standing, edge.turn) {
        (:ready, :begins) => @lineup.join(wait.waiter)
        (:ready, :ends) => @lineup.leave(wait.waiter)
        (:blocked, _) => {}
      }
    }
    :node_claim(index) => {
      node_claim = timeline.claims[index]
      nodes = node_claim.nodes.get()
      for done, span in nodes.spans {
        invariant every stake: Stake {
          every node: Int {
            @floor.copies(stake, node) - (old @floor).copies(stake, node)
              == if stake == node_claim.stake and includes(nodes.spans[..done], node) {
                edge.turn.sign()
              } else {
                0
              }
          }
        }

        @change_span(span, node_claim.stake, edge.turn, timeline.holds)
      }
    }
  }
}

fn Watch.change_span(edit self, span: Span, stake: Stake, turn: Turn, holds: [Hold]) {
  claim @keeps_track_of(old self, holds)
  claim @floor.follows(old @floor, stake, turn, span.first, span.last + 1)
  claim every waiter: Waiter { @lineup.has(waiter) == (old @lineup).has(waiter) }

  var next = span.first
  while next <= span.last {
    run = @floor.run_from(Span { first: next, last: span.last })
    @change_run(run, stake, turn, holds)
    next = run.last + 1
  }
}

fn Watch.change_run(edit self, run: Span, stake: Stake, turn: Turn, holds: [Hold]) {
  proved require is_even(@floor.nodes(), run)
  claim @keeps_track_of(old self, holds)
  claim @floor.follows(old @floor, stake, turn, run.first, run.last + 1)
  claim every waiter: Waiter { @lineup.has(waiter) == (old @lineup).has(waiter) }

  spec before = @floor
  handover = @floor.change(run, stake, turn)
  prove every job: Int {
    nodes_held(@floor, job, holds) - nodes_held(before, job, holds)
      == run.gain(holds_for(handover.from, job, holds), holds_for(handover.to, job, holds))
  } by {
    recount(@floor.nodes(), before.nodes(), run, pile => holds_for(winner(pile.stakes), job, holds))
  }

  if handover.from is some(:hold(hold)) { @lineup.add_held(holds[hold].waiter.job, -run.size()) }
  if handover.to is some(:hold(hold)) { @lineup.add_held(holds[hold].waiter.job, run.size()) }
}
