// What the facts say of each node in each second, in the words of README.md. The reports are proved
// against this. Nothing here runs, and it calls none of the code that makes them.
import ./facts { Facts }
import ./history { Job, Reservation }
import ./periods { Period, Time, last_second }
import ./reasons { Reason }

pub spec fn has_come(time: Time?, second: Int) -> Bool { time is some(at) and at.second <= second }

pub spec fn is_waiting(job: Job, second: Int) -> Bool {
  has_come(job.submission?.at, second)
    and not has_come(job.start?.at, second)
    and not has_come(job.end, second)
}

pub spec fn runs_on(job: Job, node: Int, second: Int) -> Bool {
  job.start is some(start)
    and start.nodes.has(node)
    and start.at.second <= second
    and not has_come(job.end, second)
}

pub spec fn is_in_force(reservation: Reservation, second: Int) -> Bool {
  reservation.booking is some(booking)
    and booking.from.second <= second
    and not has_come(booking.to, second)
    and not has_come(reservation.released, second)
}

// A failure and a repair in one second cancel out.
pub spec fn is_down(facts: Facts, node: Int, second: Int) -> Bool {
  any failed: Int {
    failed <= second
      and facts.news(node, failed).failed
      and not facts.news(node, failed).repaired
      and every later in failed..second + 1 {
        facts.news(node, later).failed or not facts.news(node, later).repaired
      }
  }
}

// So do a block and an unblock for one reason.
pub spec fn has_block(facts: Facts, job: Text, reason: Reason, second: Int) -> Bool {
  any began: Int {
    began <= second
      and facts.block(job, reason, began).blocked
      and not facts.block(job, reason, began).unblocked
      and every later in began..second + 1 {
        facts.block(job, reason, later).blocked or not facts.block(job, reason, later).unblocked
      }
  }
}

// The one reason that a second of a job's wait counts for, or none if the job is ready then.
pub spec fn blocked_on(facts: Facts, job: Text, second: Int) -> Reason? {
  if has_block(facts, job, :dependency, second) { return :dependency }
  if has_block(facts, job, :quota, second) { return :quota }
  if has_block(facts, job, :user, second) { return :user }
  none
}

// A claim on nodes, with the name of its job or reservation.
pub type Claim = failure | job(Text) | reservation(Text) | hold(Text)

pub spec fn Claim.is_on(self, facts: Facts, node: Int, second: Int) -> Bool {
  match self {
    :failure => is_down(facts, node, second)
    :job(name) => runs_on(facts.job(name), node, second)
    :reservation(name) => is_booked(facts.reservation(name), node, second)
      and facts.reservation(name).booking?.job is none
    :hold(name) => is_booked(facts.reservation(name), node, second)
      and facts.reservation(name).booking?.job is some(job)
      and is_waiting(facts.job(job), second)
  }
}

pub spec fn Claim.is_during(self, period: Period, facts: Facts) -> Bool {
  any node: Int {
    any second in period.from..period.to { @is_on(facts, node, second) }
  }
}

spec fn is_booked(reservation: Reservation, node: Int, second: Int) -> Bool {
  is_in_force(reservation, second)
    and reservation.booking is some(booking)
    and booking.nodes.has(node)
}

// Claims go by kind, then by when they began, and then by name.
pub spec fn Claim.outranks(self, other: Claim, facts: Facts) -> Bool {
  if @kind() != other.kind() { return @kind() < other.kind() }
  if @began(facts) != other.began(facts) { return @began(facts) < other.began(facts) }
  @name() < other.name()
}

spec fn Claim.kind(self) -> Int {
  match self {
    :failure => 0
    :job(_) => 1
    :reservation(_) => 2
    :hold(_) => 3
  }
}

spec fn Claim.name(self) -> Text {
  match self {
    :failure => ""
    :job(name) | :reservation(name) | :hold(name) => name
  }
}

spec fn Claim.began(self, facts: Facts) -> Int {
  match self {
    :failure => 0
    :job(name) => facts.job(name).start?.at.second else last_second
    :reservation(name) | :hold(name) =>
      facts.reservation(name).booking?.from.second else last_second
  }
}

// The one claim that a node is counted for, or none if it's free.
pub spec fn counted(facts: Facts, node: Int, second: Int) -> Claim? {
  opaque

  claim if result is some(first) { first.is_on(facts, node, second) }
  claim every other: Claim {
    if other.is_on(facts, node, second) {
      result is some(first) and (first == other or first.outranks(other, facts))
    }
  }

  claims = all_claims(facts).filter(each => each.is_on(facts, node, second))
  prove every other: Claim {
    if other.is_on(facts, node, second) { all_claims(facts).has(other) and claims.has(other) }
  }

  first_of(claims, facts)
}

spec fn all_claims(facts: Facts) -> [Claim] {
  claim result.has(:failure)
  claim every name: Text {
    if facts.jobs.has(name) { result.has(:job(name)) }
  }

  claim every name: Text {
    if facts.reservations.has(name) { result.has(:reservation(name)) and result.has(:hold(name)) }
  }

  [Claim.failure]
    + facts.jobs.keys().map(name => Claim.job(name))
    + facts.reservations.keys().map(name => Claim.reservation(name))
    + facts.reservations.keys().map(name => Claim.hold(name))
}

spec fn first_of(claims: [Claim], facts: Facts) -> Claim? {
  claim if result is some(first) { claims.has(first) }
  claim every other in claims {
    result is some(first) and (first == other or first.outranks(other, facts))
  }

  last = claims.last() else return none
  earlier = first_of(claims[..claims.size - 1], facts) else return last
  if last.outranks(earlier, facts) { last } else { earlier }
}

// Any two claims at once are a conflict, except one job with one hold.
pub spec fn is_conflicted(facts: Facts, node: Int, second: Int) -> Bool {
  any one: Claim {
    any other: Claim {
      one.is_on(facts, node, second)
        and other.is_on(facts, node, second)
        and one.conflicts_with(other)
    }
  }
}

pub spec fn Claim.conflicts_with(self, other: Claim) -> Bool {
  self != other and (self, other) is not (:job(_), :hold(_)) | (:hold(_), :job(_))
}
