// What it means for a timeline to say the same as the facts, in each second of its period.
part of timeline

pub spec fn Timeline.is_true_to(self, facts: Facts) -> Bool {
  @node_count == facts.node_count
    and jobs_match(@jobs, facts, @period)
    and waits_match(@waits, @jobs, @period)
    and reservations_match(@reservations, facts, @period)
    and holds_match(@holds, @jobs, facts, @period)
    and every stake: Stake { @lays_truly(stake, facts) }
}

// The stake is on each node once while its claim is, and otherwise isn't there.
pub spec fn Timeline.lays_truly(self, stake: Stake, facts: Facts) -> Bool {
  every node: Int {
    every second in @period.from..@period.to {
      copies(@claims, stake, node, second)
        == Int(@claim_for(stake) is some(named) and named.is_on(facts, node, second))
    }
  }
}

pub spec fn Timeline.claim_for(self, stake: Stake) -> Claim? {
  match stake {
    :failure => some(Claim.failure)
    :job(number) => if number < @jobs.size { some(Claim.job(@jobs[number].name)) } else { none }
    :reservation(number) => if number < @reservations.size {
      some(Claim.reservation(@reservations[number]))
    } else {
      none
    }
    :hold(number) => if number < @holds.size {
      some(Claim.hold(@holds[number].reservation))
    } else {
      none
    }
  }
}

pub spec fn copies(claims: [NodeClaim], stake: Stake, node: Int, second: Int) -> Int {
  claims.count(each => each.stake == stake and each.nodes.has(node) and each.period.has(second))
}

// Just the jobs that were around, in order of precedence.
pub spec fn jobs_match(jobs: [NamedJob], facts: Facts, period: Period) -> Bool {
  (every named in jobs {
    named.job == facts.job(named.name) and is_around(named.job, period)
  })
    and (every name: Text {
      if is_around(facts.job(name), period) {
        any named in jobs { named.name == name }
      }
    })
    and every j in 0..jobs.size {
      every i in 0..j { Claim.job(jobs[i].name).outranks(:job(jobs[j].name), facts) }
    }
}

pub spec fn waits_match(waits: [Wait], jobs: [NamedJob], period: Period) -> Bool {
  (every wait in waits { wait_matches(wait, jobs, period) }) and every number, named in jobs {
    every second in period.from..period.to {
      if is_waiting(named.job, second) {
        any wait in waits { wait.waiter.job == number }
      }
    }
  }
}

pub spec fn wait_matches(wait: Wait, jobs: [NamedJob], period: Period) -> Bool {
  jobs.get(wait.waiter.job) is some(named)
    and named.job.submission?.node_count == some(wait.waiter.node_count)
    and every second: Int {
      wait.period.has(second) == (period.has(second) and is_waiting(named.job, second))
    }
}

// Each reservation that was in force, in order of precedence.
pub spec fn reservations_match(names: [Text], facts: Facts, period: Period) -> Bool {
  (every name: Text {
    if Claim.reservation(name).is_during(period, facts) { names.has(name) }
  })
    and every j in 0..names.size {
      every i in 0..j {
        Claim.reservation(names[i]).outranks(:reservation(names[j]), facts)
      }
    }
}

// The same for holds, each with the job that it's for.
pub spec fn holds_match(holds: [Hold], jobs: [NamedJob], facts: Facts, period: Period) -> Bool {
  (every hold in holds { hold_matches(hold, jobs, facts) })
    and (every name: Text {
      if Claim.hold(name).is_during(period, facts) {
        any hold in holds { hold.reservation == name }
      }
    })
    and every j in 0..holds.size {
      every i in 0..j {
        Claim.hold(holds[i].reservation).outranks(:hold(holds[j].reservation), facts)
      }
    }
}

pub spec fn hold_matches(hold: Hold, jobs: [NamedJob], facts: Facts) -> Bool {
  jobs.get(hold.waiter.job) is some(named)
    and named.job.submission?.node_count == some(hold.waiter.node_count)
    and facts.reservation(hold.reservation).booking?.job == some(named.name)
}

// The claims are those of the first jobs, and no others.
spec fn has_runs(claims: [NodeClaim], jobs: [NamedJob], done: Int, period: Period) -> Bool {
  every stake: Stake {
    every node: Int {
      every second in period.from..period.to {
        copies(claims, stake, node, second) == Int(
          stake is :job(number)
            and number < done
            and number < jobs.size
            and runs_on(jobs[number].job, node, second)
        )
      }
    }
  }
}

spec fn Timeline.has_jobs_of(self, facts: Facts) -> Bool {
  jobs_match(@jobs, facts, @period) and waits_match(@waits, @jobs, @period)
}

spec fn Timeline.lays_all_but_failures(self, facts: Facts) -> Bool {
  every stake: Stake {
    every node: Int {
      every second in @period.from..@period.to {
        copies(@claims, stake, node, second) == Int(
          stake is not :failure
            and @claim_for(stake) is some(named)
            and named.is_on(facts, node, second)
        )
      }
    }
  }
}

// Within `period`, the claim is on these nodes for this `part` of it, and nowhere else.
spec fn covers_just(
  named: Claim,
  nodes: NodeSet,
  part: Period,
  facts: Facts,
  period: Period,
) -> Bool {
  every node: Int {
    every second in period.from..period.to {
      named.is_on(facts, node, second) == (nodes.has(node) and part.has(second))
    }
  }
}

spec fn active_match(active: [ActiveReservation], facts: Facts, period: Period) -> Bool {
  (every each in active { each.matches(facts, period) })
    and (every name: Text {
      every second in period.from..period.to {
        if is_in_force(facts.reservation(name), second) {
          any each in active { each.name == name }
        }
      }
    })
    and every j in 0..active.size {
      every i in 0..j {
        Claim.reservation(active[i].name).outranks(:reservation(active[j].name), facts)
      }
    }
}

spec fn ActiveReservation.matches(self, facts: Facts, period: Period) -> Bool {
  facts.reservation(@name).booking == some(@booking) and every second: Int {
    @period.has(second) == (period.has(second) and is_in_force(facts.reservation(@name), second))
  }
}
