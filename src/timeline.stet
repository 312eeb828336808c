// The part of the history that matters to one range of time, as claims on nodes and waits in the
// queue, each cut to that range.
part timeline_jobs, timeline_reservations, timeline_failures, timeline_edges
part timeline_truth, timeline_stakes

import ./blocks { Spell, spells_of }
import ./claimed_nodes { ClaimedNodes }
import ./facts { Facts, facts_of, goes_forward, is_around }
import ./floor { Stake, Turn, is_conflict, may_share, winner }
import ./history { History, NodeNews, Reservation }
import ./lifetimes { Gathered, gather }
import ./list_lemmas { same_items }
import ./meaning {
  Claim, blocked_on, counted, has_come, is_conflicted, is_down, is_in_force, is_waiting, runs_on,
}
import ./measures { jobs_in }
import ./named_jobs { NamedJob, jobs_during }
import ./nodes { NodeCount, NodeId, max_nodes }
import ./periods { Period, Second, Time, last_second }
import ./queue { Standing, Waiter }
import ./switches { Switch, are_left, is_on_after }

pub data Hold { reservation: Text, waiter: Waiter }
pub data NodeClaim { stake: Stake, nodes: ClaimedNodes, period: Period }

// A job's wait is cut into several of these if it's blocked or unblocked.
pub data Wait { waiter: Waiter, standing: Standing, period: Period }

// A Stake's number is a position in `jobs`, `reservations` or `holds`. Those are in the order that
// they began, and then by name, so the same claim wins a conflict whatever the range is.
pub data Timeline {
  node_count: NodeCount,
  period: Period,
  jobs: List<NamedJob> = [],
  reservations: List<Text> = [],
  holds: List<Hold> = [],
  claims: List<NodeClaim> = [],
  waits: List<Wait> = [],
}

// Returns none if the machine hasn't been described.
pub fn timeline_of(history: History, period: Period) -> Timeline? {
  claim (result is none) == (history.node_count is none)
  claim if result is some(timeline) {
    timeline.node_count == history.node_count and timeline.period == period
  }

  claim if result is some(timeline) {
    every named in timeline.jobs { history.jobs.row(named.name) == named.proof_row }
  }

  claim if result is some(timeline) and facts_of(history).are_valid() {
    timeline.is_true_to(facts_of(history))
  }

  spec facts = facts_of(history)
  var timeline = Timeline {
    node_count: try history.node_count,
    period,
    jobs: ranked_jobs(history, period),
  }

  timeline.add_waits(history)
  timeline.add_job_claims()
  prove if facts.are_valid() {
    timeline.has_jobs_of(facts) and timeline.lays_all_but_failures(facts)
  }

  timeline.add_reservations(history)
  timeline.add_failures(history)
  timeline
}
