// What it means for a timeline to say the same as the facts, in each second of its period.
part of timeline

pub spec fn Timeline.is_true_to(self, facts: Facts) -> Bool {
  facts.are_valid()
    and @node_count == facts.node_count
    and jobs_match(@jobs, facts, @period)
    and waits_match(@waits, @jobs, facts, @period)
    and reservations_match(@reservations, facts, @period)
    and holds_match(@holds, @jobs, facts, @period)
    and never_abut(@claims)
    and every stake: Stake { @lays_truly(stake, facts) }
}

// A claim isn't cut in two, so wherever one begins or ends, its nodes' stakes really change.
pub spec fn never_abut(claims: [NodeClaim]) -> Bool {
  every one in claims {
    one.period.from < one.period.to and every next in claims {
      if one.stake == next.stake and one.period.to == next.period.from {
        every node: Int { not (one.nodes.has(node) and next.nodes.has(node)) }
      }
    }
  }
}

// No claim is empty, and each has a stake of its own, which is one of the timeline's.
spec fn Timeline.has_own_stakes(self) -> Bool {
  (every each in @claims {
    each.period.from < each.period.to
      and each.stake is not :failure
      and @claim_for(each.stake) is not none
  }) and @claims.all_distinct(each => each.stake)
}

// The stake is on each node once while its claim is, and otherwise isn't there.
pub spec fn Timeline.lays_truly(self, stake: Stake, facts: Facts) -> Bool {
  every node: Int {
    every second in @period.from..@period.to {
      copies(@claims, stake, node, second)
        == Int(@claim_for(stake) is some(named) and named.is_on(facts, node, second))
    }
  }
}

pub spec fn Timeline.claim_for(self, stake: Stake) -> Claim? {
  match stake {
    :failure => some(Claim.failure)
    :job(number) => if number < @jobs.size { some(Claim.job(@jobs[number].name)) } else { none }
    :reservation(number) => if number < @reservations.size {
      some(Claim.reservation(@reservations[number]))
    } else {
      none
    }
    :hold(number) => if number < @holds.size {
      some(Claim.hold(@holds[number].reservation))
    } else {
      none
    }
  }
}

pub spec fn copies(claims: [NodeClaim], stake: Stake, node: Int, second: Int) -> Int {
  claims.count(each => each.stake == stake and each.nodes.has(node) and each.period.has(second))
}

// Just the jobs that were around, in order of precedence.
pub spec fn jobs_match(jobs: [NamedJob], facts: Facts, period: Period) -> Bool {
  (every named in jobs {
    named.proof_row == facts.job(named.name) and is_around(named.proof_row, period)
  })
    and (every name: Text {
      if is_around(facts.job(name), period) {
        any named in jobs { named.name == name }
      }
    })
    and every j in 0..jobs.size {
      every i in 0..j { Claim.job(jobs[i].name).outranks(:job(jobs[j].name), facts) }
    }
}

pub spec fn waits_match(waits: [Wait], jobs: [NamedJob], facts: Facts, period: Period) -> Bool {
  (every wait in waits { wait_matches(wait, jobs, facts) })
    and have_waits(waits, jobs, jobs.size, period)
}

// Each second in which one of the first jobs waited is in one of its waits.
spec fn have_waits(waits: [Wait], jobs: [NamedJob], done: Int, period: Period) -> Bool {
  every number, named in jobs {
    every second in period.from..period.to {
      if number < done and is_waiting(named.proof_row, second) {
        any wait in waits { wait.waiter.job == number and wait.period.has(second) }
      }
    }
  }
}

pub spec fn wait_matches(wait: Wait, jobs: [NamedJob], facts: Facts) -> Bool {
  jobs.get(wait.waiter.job) is some(named)
    and named.proof_row.submission?.node_count == some(wait.waiter.node_count)
    and every second in wait.period.from..wait.period.to {
      is_waiting(named.proof_row, second)
        and (wait.standing is :ready) == (blocked_on(facts, named.name, second) is none)
    }
}

spec fn is_whole_wait(waiter: Waiter, wait: Period, jobs: [NamedJob], period: Period) -> Bool {
  jobs.get(waiter.job) is some(named)
    and named.proof_row.submission?.node_count == some(waiter.node_count)
    and every second: Int {
      wait.has(second) == (period.has(second) and is_waiting(named.proof_row, second))
    }
}

// Each reservation that was in force, in order of precedence.
pub spec fn reservations_match(names: [Text], facts: Facts, period: Period) -> Bool {
  (every name: Text {
    if Claim.reservation(name).is_during(period, facts) { names.has(name) }
  })
    and every j in 0..names.size {
      every i in 0..j {
        Claim.reservation(names[i]).outranks(:reservation(names[j]), facts)
      }
    }
}

// The same for holds, each with the job that it's for.
pub spec fn holds_match(holds: [Hold], jobs: [NamedJob], facts: Facts, period: Period) -> Bool {
  (every hold in holds { hold_matches(hold, jobs, facts) })
    and (every name: Text {
      if Claim.hold(name).is_during(period, facts) {
        any hold in holds { hold.reservation == name }
      }
    })
    and every j in 0..holds.size {
      every i in 0..j {
        Claim.hold(holds[i].reservation).outranks(:hold(holds[j].reservation), facts)
      }
    }
}

pub spec fn hold_matches(hold: Hold, jobs: [NamedJob], facts: Facts) -> Bool {
  jobs.get(hold.waiter.job) is some(named)
    and named.proof_row.submission?.node_count == some(hold.waiter.node_count)
    and facts.reservation(hold.reservation).booking?.job == some(named.name)
}

spec fn Timeline.has_jobs_of(self, facts: Facts) -> Bool {
  facts.are_valid() and jobs_match(@jobs, facts, @period)
}

spec fn Timeline.lays_all_but_failures(self, facts: Facts) -> Bool {
  every stake: Stake {
    every node: Int {
      every second in @period.from..@period.to {
        copies(@claims, stake, node, second) == Int(
          stake is not :failure
            and @claim_for(stake) is some(named)
            and named.is_on(facts, node, second)
        )
      }
    }
  }
}
