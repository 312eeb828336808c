// Lists the times when a ready job would have fit, and wasn't started.
import json { Json }
import ./floor { Floor, Stake, Turn }
import ./history { History }
import ./lineup { Lineup }
import ./nodes { NodeId, Span }
import ./pages { Paging }
import ./periods { Period, Second, Time }
import ./timeline { Edge, Hold, Timeline, timeline_of }

// `count` is the number on all pages.
pub data MissedStarts is Json { count: Size, missed_starts: List<MissedStart> }

// For all of this time, the job was the first submitted of the ready ones that would fit.
pub data MissedStart {
  from: Time,
  to: Time,
  job: Text,
  project: Text,
  node_count: Int,
  unexplained_node_seconds: Int,
  held_node_seconds: Int,
}

// Returns none if the machine hasn't been described.
pub fn missed_starts_in(history: History, period: Period, paging: Paging) -> MissedStarts? {
  timeline = try timeline_of(history, period)
  misses = ranked_misses(timeline)
  MissedStarts {
    count: misses.size,
    missed_starts: paging.page_of(misses).map(miss => missed_start_for(miss, timeline)),
  }
}

// A missed start without its names, which only those on the page need.
data Miss { from: Second, to: Second, job: Size, unexplained: Int, held: Int }

fn missed_start_for(miss: Miss, timeline: Timeline) -> MissedStart {
  named = timeline.jobs[miss.job]
  submission = named.job.submission else panic("a job waited without being submitted")
  MissedStart {
    from: Time { second: miss.from },
    to: Time { second: miss.to },
    job: named.name,
    project: submission.project,
    node_count: submission.node_count,
    unexplained_node_seconds: miss.unexplained,
    held_node_seconds: miss.held,
  }
}

// The list that pages are cut from. The sort is stable, so of two that tie the earlier comes first.
fn ranked_misses(timeline: Timeline) -> List<Miss> {
  var misses = find_misses(timeline)
  misses.sort_by_int(miss => -(miss.unexplained + miss.held))
  misses
}

// These are in order of time.
fn find_misses(timeline: Timeline) -> List<Miss> {
  var watch = Watch { floor: Floor(timeline.node_count), lineup: Lineup(timeline.jobs) }
  var misses = List<Miss>(), now = timeline.period.from
  for edge in timeline.edges() {
    if edge.second != now {
      note(edit misses, edit watch, Period { from: now, to: edge.second })
    }

    now = edge.second
    watch.cross(edge, timeline)
  }

  misses
}

// Adds some seconds in which nothing changed.
fn note(edit misses: List<Miss>, edit watch: Watch, stretch: Period) {
  free = watch.floor.census.free
  job = watch.lineup.first_to_fit(free) else return
  unexplained = free * stretch.seconds()
  held = watch.lineup.places[job].held * stretch.seconds()
  if misses.last() is some(last) and last.job == job and last.to == stretch.from {
    misses[misses.size - 1] = Miss {
      ..last,
      to: stretch.to,
      unexplained: last.unexplained + unexplained,
      held: last.held + held,
    }
  } else {
    misses.push(Miss { from: stretch.from, to: stretch.to, job, unexplained, held })
  }
}

// The nodes and the ready jobs at one instant.
type Watch { floor: Floor, lineup: Lineup }

fn Watch.cross(edit self, edge: Edge, timeline: Timeline) {
  match edge.subject {
    :wait(index) => {
      wait = timeline.waits[index]
      match (wait.standing, edge.turn) {
        (:ready, :begins) => @lineup.join(wait.waiter)
        (:ready, :ends) => @lineup.leave(wait.waiter)
        (:blocked, _) => {}
      }
    }
    :node_claim(index) => {
      node_claim = timeline.claims[index]
      for span in node_claim.nodes.spans {
        @change_span(span, node_claim.stake, edge.turn, timeline.holds)
      }
    }
  }
}

fn Watch.change_span(edit self, span: Span, stake: Stake, turn: Turn, holds: [Hold]) {
  for node in span.first..span.last + 1 { @change_node(node, stake, turn, holds) }
}

fn Watch.change_node(edit self, node: NodeId, stake: Stake, turn: Turn, holds: [Hold]) {
  handover = @floor.change(node, stake, turn)
  if handover.from == handover.to { return }
  if handover.from is some(:hold(hold)) { @lineup.add_held(holds[hold].waiter.job, -1) }
  if handover.to is some(:hold(hold)) { @lineup.add_held(holds[hold].waiter.job, 1) }
}
