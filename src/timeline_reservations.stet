// Gathers a timeline's reservations and holds.
part of timeline

// Its period is the part of the timeline's in which it was in force.
data ActiveReservation { name: Text, from: Time, job: Text?, nodes: ClaimedNodes, period: Period }

ActiveReservation is Gathered {
  Row = Reservation

  fn of(
    history: History,
    take name: Text,
    take reservation: Reservation,
    period: Period,
  ) -> ActiveReservation? {
    booking = try reservation.booking
    in_force = try period.overlap(booking.from, reservation.end())
    nodes = ClaimedNodes.of_reservation(history, name, booking.nodes)
    ActiveReservation { name, from: booking.from, job: booking.job, nodes, period: in_force }
  }

  spec fn is_due(reservation: Reservation, period: Period) -> Bool {
    any second in period.from..period.to { is_in_force(reservation, second) }
  }

  spec fn row_name(self) -> Text { @name }
  spec fn is_true_to(self, history: History, period: Period) -> Bool {
    @matches(facts_of(history), period)
  }
}

// Each job that waited in the period, by name, with the part of the period in which it did.
type WaitsByJob = Map<Text, (Waiter, Period)>

// The reservations that were in force in the period, in order of precedence. A hold needn't ever be
// released, so those for jobs that didn't wait in the period are left out.
fn active_reservations(
  history: History,
  period: Period,
  waits: WaitsByJob,
) -> List<ActiveReservation> {
  from history
  claim active_match(result, facts_of(history), period, waits)

  spec facts = facts_of(history)
  var active = gather<ActiveReservation>(history, period, reservation => {
    job = reservation.booking?.job else return true
    waits.has(job)
  })

  active.sort_by(each => (each.from.second, each.name[..]))
  for next in 1..active.size {
    if active[next - 1].name == active[next].name { panic("the index has a reservation twice") }
  }

  prove every each in active { each.matches(facts, period) }
  active
}

// A hold only counts while its job is waiting.
fn Timeline.add_reservations(edit self, history: History) {
  from history

  proved require @reservations.is_empty() and @holds.is_empty()
  spec facts = facts_of(history)
  claim if (old self).has_jobs_of(facts) and (old self).lays_all_but_failures(facts) {
    reservations_match(@reservations, facts, @period)
      and holds_match(@holds, @jobs, facts, @period)
      and @lays_all_but_failures(facts)
  }

  claim if (old self).has_own_stakes() { @has_own_stakes() }

  spec was_true = @has_jobs_of(facts) and @lays_all_but_failures(facts)
  waits_by_job = @waits_by_job(proof_only(facts))
  ranked = active_reservations(history, @period, waits_by_job)
  spec active = ranked
  for done, each in take ranked {
    invariant if (old self).has_own_stakes() { @has_own_stakes() }
    invariant if was_true { @lays_all_but_failures(facts) }
    invariant if was_true {
      every hold in @holds { hold_matches(hold, @jobs, facts) }
    }

    invariant every name in @reservations {
      any i in 0..done { active[i].name == name }
    }

    invariant every hold in @holds {
      any i in 0..done { active[i].name == hold.reservation }
    }

    invariant every j in 0..@reservations.size {
      every i in 0..j {
        Claim.reservation(@reservations[i]).outranks(:reservation(@reservations[j]), facts)
      }
    }

    invariant every j in 0..@holds.size {
      every i in 0..j {
        Claim.hold(@holds[i].reservation).outranks(:hold(@holds[j].reservation), facts)
      }
    }

    invariant every i in 0..done {
      if active[i].job is none { @reservations.has(active[i].name) }
    }

    invariant every i in 0..done {
      if was_true and Claim.hold(active[i].name).is_during(@period, facts) {
        any hold in @holds { hold.reservation == active[i].name }
      }
    }

    if each.job is some(job) {
      prove if was_true {
        every second in @period.from..@period.to {
          is_waiting(facts.job(job), second)
            == (waits_by_job.get(job) is some((_, found)) and found.has(second))
        }
      }

      (waiter, wait) = waits_by_job.get(job) else continue
      held = each.period.intersection(wait) else continue
      @add_hold(each, waiter, held, proof_only(facts))
    } else {
      @add_reservation(each, proof_only(facts))
    }
  }
}

fn Timeline.waits_by_job(self, facts: ProofOnly<Facts>) -> WaitsByJob {
  claim if @has_jobs_of(facts) {
    every name, (waiter, wait) in result {
      is_whole_wait(waiter, wait, @jobs, @period) and @jobs[waiter.job].name == name
    }
  }

  claim if @has_jobs_of(facts) {
    every name: Text {
      every second in @period.from..@period.to {
        is_waiting(facts.job(name), second)
          == (result.get(name) is some((_, wait)) and wait.has(second))
      }
    }
  }

  var waits = Map<Text, (Waiter, Period)>()
  for number, named in @jobs {
    invariant if @has_jobs_of(facts) {
      every i in 0..number {
        every second in @period.from..@period.to {
          if is_waiting(@jobs[i].proof_row, second) { waits.has(@jobs[i].name) }
        }
      }
    }

    if @whole_wait(number) is some(wait) { waits[named.name] = wait }
  }

  waits
}

fn Timeline.add_hold(
  edit self,
  take hold: ActiveReservation,
  waiter: Waiter,
  held: Period,
  facts: ProofOnly<Facts>,
) {
  claim if (old self).has_own_stakes() and held.from < held.to { @has_own_stakes() }
  claim @holds == old @holds + [Hold { reservation: hold.name, waiter }]
  claim if (old self).lays_all_but_failures(facts)
      and covers_just(:hold(hold.name), hold.nodes, held, facts, @period) {
    @lays_all_but_failures(facts)
  }

  @claims.push(NodeClaim { stake: :hold(@holds.size), nodes: hold.nodes, period: held })
  @holds.push(Hold { reservation: hold.name, waiter })
}

fn Timeline.add_reservation(edit self, take active: ActiveReservation, facts: ProofOnly<Facts>) {
  claim if (old self).has_own_stakes() and active.period.from < active.period.to {
    @has_own_stakes()
  }

  claim @reservations == old @reservations + [active.name]
  claim if (old self).lays_all_but_failures(facts)
      and covers_just(:reservation(active.name), active.nodes, active.period, facts, @period) {
    @lays_all_but_failures(facts)
  }

  @claims.push(NodeClaim {
    stake: :reservation(@reservations.size),
    nodes: active.nodes,
    period: active.period,
  })

  @reservations.push(active.name)
}

// Within `period`, the claim is on these nodes for this `part` of it, and nowhere else.
spec fn covers_just(
  named: Claim,
  nodes: ClaimedNodes,
  part: Period,
  facts: Facts,
  period: Period,
) -> Bool {
  every node: Int {
    every second in period.from..period.to {
      named.is_on(facts, node, second) == (nodes.has(node) and part.has(second))
    }
  }
}

// Whether it's in force during the period, and isn't a hold for a job that has no wait.
spec fn is_due(reservation: Reservation, period: Period, waits: WaitsByJob) -> Bool {
  (any second in period.from..period.to { is_in_force(reservation, second) })
    and not (reservation.booking?.job is some(job) and not waits.has(job))
}

spec fn active_match(
  active: [ActiveReservation],
  facts: Facts,
  period: Period,
  waits: WaitsByJob,
) -> Bool {
  (every each in active { each.matches(facts, period) })
    and (every name: Text {
      if is_due(facts.reservation(name), period, waits) {
        any each in active { each.name == name }
      }
    })
    and every j in 0..active.size {
      every i in 0..j {
        Claim.reservation(active[i].name).outranks(:reservation(active[j].name), facts)
      }
    }
}

spec fn ActiveReservation.matches(self, facts: Facts, period: Period) -> Bool {
  @period.from < @period.to
    and facts.reservation(@name).booking is some(booking)
    and (booking.from, booking.job, booking.nodes) == (@from, @job, @nodes.set)
    and every second: Int {
      @period.has(second) == (period.has(second) and is_in_force(facts.reservation(@name), second))
    }
}
