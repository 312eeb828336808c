// A slow, plain model of the machine. It works out one node in one second from the raw events, and
// calls none of the code that it checks.
import ./events { Event, JobSubmitted }
import ./nodes { NodeSet }
import ./reasons { Reason }

pub type Kind = failure | job | reservation | hold

pub data ModelClaim { kind: Kind, name: Text = "", since: Int = 0, held_for: Text? = none }

// The claims on a node, with the one that counts first.
pub fn claims_on(events: [Event], node: Int, second: Int) -> List<ModelClaim> {
  var claims = List<ModelClaim>()
  if is_down(events, node, second) { claims.push(ModelClaim { kind: :failure }) }
  for event in events {
    if event is :job_started(start)
        and includes(start.nodes, node)
        and start.at.second <= second
        and not has_ended(events, start.job, second) {
      claims.push(ModelClaim { kind: :job, name: start.job, since: start.at.second })
    }

    :nodes_reserved(booked) = event else continue
    is_over = (booked.to is some(to) and to.second <= second)
      or is_released(events, booked.reservation, second)
    if is_over or second < booked.from.second or not includes(booked.nodes, node) { continue }
    (name, since) = (booked.reservation, booked.from.second)
    if booked.job is none {
      claims.push(ModelClaim { kind: :reservation, name, since })
    } else if waiting_at(events, second).any(waiting => waiting.job == booked.job) {
      claims.push(ModelClaim { kind: :hold, name, since, held_for: booked.job })
    }
  }

  claims.sorted_by(each => (Int(each.kind), each.since, each.name[..]))
}

pub fn is_flagged(claims: [ModelClaim]) -> Bool {
  claims.size > 1 and claims.map(each => each.kind) != [Kind.job, Kind.hold]
}

pub fn waiting_at(events: [Event], second: Int) -> List<JobSubmitted> {
  submissions(events).filter(submission => {
    submission.at.second <= second
      and not has_started(events, submission.job, second)
      and not has_ended(events, submission.job, second)
  })
}

// `held_for` has the job of each node that's counted as held.
pub fn would_fit(submission: JobSubmitted, free: Int, held_for: [Text?]) -> Bool {
  submission.node_count <= free + held_for.count(job => job == submission.job)
}

pub fn submissions(events: [Event]) -> List<JobSubmitted> {
  events.filter_map(event => if event is :job_submitted(submission) {
    some(submission)
  } else {
    none
  })
}

fn has_started(events: [Event], job: Str, second: Int) -> Bool {
  events.any(
    event => event is :job_started(start) and start.job == job and start.at.second <= second
  )
}

fn has_ended(events: [Event], job: Str, second: Int) -> Bool {
  events.any(event => event is :job_ended(end) and end.job == job and end.at.second <= second)
}

fn is_released(events: [Event], name: Str, second: Int) -> Bool {
  events.any(
    event => event is :reservation_released(end)
      and end.reservation == name
      and end.at.second <= second
  )
}

fn is_down(events: [Event], node: Int, second: Int) -> Bool {
  var failures = List<Int>(), repairs = List<Int>()
  for event in events {
    if event is :node_failed(news) and news.node == node { failures.push(news.at.second) }
    if event is :node_repaired(news) and news.node == node { repairs.push(news.at.second) }
  }

  is_on(failures, repairs, second)
}

// The reason that a waiting job's second counts for, or none if it's ready.
pub fn reason_at(events: [Event], job: Str, second: Int) -> Reason? {
  for reason in [Reason.dependency, Reason.quota, Reason.user] {
    var blocks = List<Int>(), unblocks = List<Int>()
    for event in events {
      if event is :job_blocked(it) and it.job == job and it.reason == reason {
        blocks.push(it.at.second)
      }

      if event is :job_unblocked(it) and it.job == job and it.reason == reason {
        unblocks.push(it.at.second)
      }
    }

    if is_on(blocks, unblocks, second) { return reason }
  }

  none
}

// Looks back for the latest second in which something went just on or just off.
fn is_on(ons: [Int], offs: [Int], second: Int) -> Bool {
  for earlier in reverse (ons + offs).sorted() {
    went_on = ons.has(earlier)
    if earlier <= second and went_on != offs.has(earlier) { return went_on }
  }

  false
}

pub fn includes(nodes: NodeSet, node: Int) -> Bool {
  nodes.spans.any(span => span.first <= node <= span.last)
}
