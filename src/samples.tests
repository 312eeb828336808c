// Short ways for tests to write events and ask for reports. Times are in seconds since 1970.
import json
import ./breakdown { breakdown_of }
import ./conflicts { conflicts_in }
import ./events {
  BlockChanged, Event, JobEnded, JobStarted, JobSubmitted, Name, NodeChanged, NodesReserved,
  ReservationReleased,
}
import ./history { History }
import ./missed_starts { missed_starts_in }
import ./nodes { NodeCount, NodeId, NodeSet }
import ./pages { Paging }
import ./periods { Period, Second, Time }
import ./reasons { Reason }
import ./usage { jobs_of, usage_of }

pub fn at(second: Second) -> Time { Time { second } }

pub fn node_set(text: Str) -> NodeSet { NodeSet.read(text) else panic("a test has bad nodes") }

pub fn submitted(second: Second, job: Name, project: Name, node_count: NodeCount) -> Event {
  :job_submitted(JobSubmitted { at: at(second), job, project, node_count })
}

pub fn started(second: Second, job: Name, nodes: Str) -> Event {
  :job_started(JobStarted { at: at(second), job, nodes: node_set(nodes) })
}

// A job that starts as soon as it's submitted, on as many nodes as it asked for.
pub fn runs_from(second: Second, job: Name, project: Name, nodes: Str) -> List<Event> {
  [submitted(second, job, project, node_set(nodes).size()), started(second, job, nodes)]
}

pub fn ended(second: Second, job: Name) -> Event { :job_ended(JobEnded { at: at(second), job }) }

pub fn blocked(second: Second, job: Name, reason: Reason) -> Event {
  :job_blocked(BlockChanged { at: at(second), job, reason })
}

pub fn unblocked(second: Second, job: Name, reason: Reason) -> Event {
  :job_unblocked(BlockChanged { at: at(second), job, reason })
}

pub fn failed(second: Second, node: NodeId) -> Event {
  :node_failed(NodeChanged { at: at(second), node })
}

pub fn repaired(second: Second, node: NodeId) -> Event {
  :node_repaired(NodeChanged { at: at(second), node })
}

pub fn reserved(
  from: Second,
  to: Second?,
  reservation: Name,
  nodes: Str,
  job: Name? = none,
) -> Event {
  :nodes_reserved(NodesReserved {
    reservation,
    nodes: node_set(nodes),
    from: at(from),
    to: to.map(second => at(second)),
    job,
  })
}

pub fn released(second: Second, reservation: Name) -> Event {
  :reservation_released(ReservationReleased { at: at(second), reservation })
}

pub fn history_of(node_count: NodeCount, events: [Event]) -> History {
  var history = History()
  expect history.set_node_count(node_count)
  for event in events { _ = history.record(event) }
  history
}

// A report is only none until its machine is described, and `history_of` has done that.
pub fn answered<T>(take report: T?) -> T { report else panic("the machine wasn't described") }

// A project's reports, as they're sent.
pub fn leaders_reports(history: History, project: Str, period: Period) -> List<Text> {
  [
    json.encode(answered(usage_of(history, project, period))),
    json.encode(answered(jobs_of(history, project, period, Paging {}))),
  ]
}

// All five reports, as they're sent.
pub fn all_reports(history: History, period: Period) -> List<Text> {
  leaders_reports(history, "climate", period) + [
    json.encode(answered(breakdown_of(history, period))),
    json.encode(answered(conflicts_in(history, period, Paging {}))),
    json.encode(answered(missed_starts_in(history, period, Paging {}))),
  ]
}
