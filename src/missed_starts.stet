// Lists the times when a ready job would have fit, and wasn't started.
part missed_starts_truth

import json { Json }
import ./breakdown { breakdown_of }
import ./facts { Facts, facts_of }
import ./floor { Floor, Stake, Turn }
import ./floor_truth {
  census_is_true, floor_is_judged_truly, held_is_true, knows_held, recount_held,
}
import ./history { History }
import ./lineup { Lineup, are_in_order }
import ./meaning { blocked_on, is_waiting }
import ./measures {
  Measure, could_start, free_nodes, is_first_to_start, is_ready, nodes_held_for, one_could_start,
}
import ./named_jobs { NamedJob }
import ./nodes { Span }
import ./pages { Paging }
import ./periods { Period, Second, Time }
import ./queue { Standing, Waiter }
import ./replay { Replay, replay, shows }
import ./timeline { Timeline, Wait, places, timeline_of }

// `count` is the number on all pages.
pub data MissedStarts is Json { count: Size, missed_starts: List<MissedStart> }

// For all of this time, the job was the first submitted of the ready ones that would fit.
pub data MissedStart {
  from: Time,
  to: Time,
  job: Text,
  project: Text,
  node_count: Int,
  unexplained_node_seconds: Int,
  held_node_seconds: Int,
}

// Returns none if the machine hasn't been described.
pub fn missed_starts_in(history: History, period: Period, paging: Paging) -> MissedStarts? {
  claim (result is none) == (history.node_count is none)
  spec facts = facts_of(history)
  claim if result is some(page) and facts.are_valid() {
    every missed in page.missed_starts { missed.is_true_to(facts, period) }
  }

  // Every page is cut from the same list, and `ranked_misses` says what's in that.
  claim if result is some(page) and timeline_of(history, period) is some(timeline) {
    page.is_cut_from(ranked_misses(timeline), timeline.jobs, paging)
  }

  // The harm to avoid: blaming the scheduler for a job that it couldn't have started.
  claim if result is some(page) and facts.are_valid() {
    every missed in page.missed_starts {
      every second in missed.from.second..missed.to.second {
        is_waiting(facts.job(missed.job), second)
          and blocked_on(facts, missed.job, second) is none
          and missed.node_count
            <= free_nodes(facts, second) + nodes_held_for(facts, missed.job, second)
      }
    }
  }

  timeline = try timeline_of(history, period)
  misses = ranked_misses(timeline)
  MissedStarts {
    count: misses.size,
    missed_starts: paging.page_of(misses).map(miss => missed_start_for(miss, timeline)),
  }
}

// A missed start without its names, which only those on the page need.
data Miss { from: Second, to: Second, job: Size, unexplained: Int, held: Int }

fn missed_start_for(miss: Miss, timeline: Timeline) -> MissedStart {
  claim result.shows(miss, timeline.jobs)

  named = timeline.jobs[miss.job]
  submission = named.submission else panic("a job waited without being submitted")
  MissedStart {
    from: Time { second: miss.from },
    to: Time { second: miss.to },
    job: named.name,
    project: submission.project,
    node_count: submission.node_count,
    unexplained_node_seconds: miss.unexplained,
    held_node_seconds: miss.held,
  }
}

// The list that pages are cut from.
fn ranked_misses(timeline: Timeline) -> List<Miss> {
  claim every facts: Facts {
    if timeline.is_true_to(facts) {
      are_all_the_misses(result, facts, timeline.jobs, timeline.period)
    }
  }

  claim every facts: Facts {
    if timeline.is_true_to(facts) { are_ranked(result) }
  }

  var misses = find_misses(timeline)
  spec in_time = misses

  // The sort is stable, so of two that tie the earlier stays first.
  misses.sort_by_int(miss => -(miss.unexplained + miss.held))
  prove every facts: Facts {
    if timeline.is_true_to(facts) {
      are_all_the_misses(misses, facts, timeline.jobs, timeline.period)
    }
  } by {
    misses_are_whole(in_time, timeline, facts)
    order_does_not_matter(in_time, misses, facts, timeline.jobs, timeline.period)
  }

  misses
}

// These are in order of time.
fn find_misses(timeline: Timeline) -> List<Miss> {
  claim every facts: Facts {
    if timeline.is_true_to(facts) {
      are_the_misses_between(result, facts, timeline.jobs, timeline.period.from, timeline.period.to)
    }
  }

  var watch = Watch {
    now: timeline.period.from,
    floor: Floor(timeline.node_count),
    lineup: Lineup(timeline.jobs),
  }

  replay(edit watch, timeline)
  watch.misses
}

// The nodes and the ready jobs at one instant, and the starts that were missed before it.
type Watch { now: Second, floor: Floor, lineup: Lineup, misses: List<Miss> = [] }

Watch is Replay {
  fn floor(self) -> read Floor { @floor }
  fn now(self) -> Second { @now }
  spec fn tracks(standing: Standing) -> Bool { standing is :ready }

  spec fn has_queued(self, waiter: Waiter, standing: Standing) -> Bool {
    standing is :ready and @lineup.has(waiter)
  }

  spec fn is_true_to(self, timeline: Timeline, facts: Facts) -> Bool {
    @is_for(timeline)
      and are_the_misses_between(@misses, facts, timeline.jobs, timeline.period.from, @now)
  }

  fn advance_to(edit self, second: Second, timeline: Timeline) {
    if second != @now { @watch_until(second, timeline) }
  }

  fn change_wait(edit self, wait: Wait, turn: Turn) {
    match (wait.standing, turn) {
      (:ready, :begins) => @lineup.join(wait.waiter)
      (:ready, :ends) => @lineup.leave(wait.waiter)
      (:blocked, _) => {}
    }
  }

  fn change_run(edit self, run: Span, stake: Stake, turn: Turn, timeline: Timeline) {
    spec before = @floor
    handover = @floor.change(run, stake, turn)
    proof recount_held(@floor, before, run, timeline.holds)
    if handover.from is some(:hold(hold)) {
      @lineup.add_held(timeline.holds[hold].waiter.job, -run.size())
    }

    if handover.to is some(:hold(hold)) {
      @lineup.add_held(timeline.holds[hold].waiter.job, run.size())
    }
  }
}

fn Watch.watch_until(edit self, second: Second, timeline: Timeline) {
  proved require timeline.period.from <= @now < second <= timeline.period.to
  claim @now == second
  claim identical(@floor, old @floor)
    and @lineup.places == (old @lineup).places
    and @lineup.numbers == (old @lineup).numbers
  claim every facts: Facts {
    if timeline.is_true_to(facts)
        and are_the_misses_between(
          old @misses,
          facts,
          timeline.jobs,
          timeline.period.from,
          old @now,
        )
        and (every between in old @now..second { (old self).is_current(timeline, between) }) {
      are_the_misses_between(@misses, facts, timeline.jobs, timeline.period.from, second)
    }
  }

  spec before = self
  (from, free) = (replace(edit @now, second), @floor.census.free)
  first = @lineup.first_to_fit(free)
  prove every facts: Facts {
    if timeline.is_true_to(facts)
        and (every between in from..second { before.is_current(timeline, between) }) {
      every between in from..second {
        is_verdict(first, free, before.lineup.held_for(first else 0), facts, timeline.jobs, between)
      }
    }
  } by {
    prove every between in from..second {
      is_verdict(first, free, before.lineup.held_for(first else 0), facts, timeline.jobs, between)
    } by {
      first_to_fit_is_true(before, first, timeline, facts, between)
    }
  }

  job = first else {
    proof nothing_is_missed(
      @misses,
      free,
      before.lineup.held_for(0),
      timeline.jobs,
      timeline.period.from,
      from,
      second,
    )
    return
  }

  held = @lineup.places[job].held
  miss = Miss {
    from,
    to: second,
    job,
    unexplained: free * (second - from),
    held: held * (second - from),
  }

  proof steady_miss_is_true(miss, free, held, timeline.jobs)
  add_miss(edit @misses, miss, proof_only(timeline))
}

// A miss that carries on from the last one is part of it.
fn add_miss(edit misses: List<Miss>, miss: Miss, timeline: ProofOnly<Timeline>) {
  claim every facts: Facts {
    if timeline.period.from <= miss.from
        and are_the_misses_between(
          old misses,
          facts,
          timeline.jobs,
          timeline.period.from,
          miss.from,
        )
        and miss.is_true_to(facts, timeline.jobs) {
      are_the_misses_between(misses, facts, timeline.jobs, timeline.period.from, miss.to)
    }
  }

  if misses.last() is some(last) and last.job == miss.job and last.to == miss.from {
    joined = Miss {
      ..last,
      to: miss.to,
      unexplained: last.unexplained + miss.unexplained,
      held: last.held + miss.held,
    }

    proof miss_goes_on(misses, miss, joined, timeline.jobs, timeline.period.from)
    misses[misses.size - 1] = joined
  } else {
    proof miss_begins(misses, miss, timeline.jobs, timeline.period.from)
    misses.push(miss)
  }
}
