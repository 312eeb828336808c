// What it means for a timeline to say the same as the facts, in each second of its period.
part of timeline

import ./list_lemmas

pub spec fn Timeline.is_true_to(self, facts: Facts) -> Bool {
  facts.are_valid()
    and @node_count == facts.node_count
    and jobs_match(@jobs, facts, @period)
    and waits_match(@waits, @jobs, facts, @period)
    and reservations_match(@reservations, facts, @period)
    and holds_match(@holds, @jobs, facts, @period)
    and never_abut(@claims)
    and every stake: Stake { @lays_truly(stake, facts) }
}

// A claim isn't cut in two, so wherever one begins or ends, its nodes' stakes really change.
pub spec fn never_abut(claims: [NodeClaim]) -> Bool {
  every one in claims {
    one.period.from < one.period.to and every next in claims {
      if one.stake == next.stake and one.period.to == next.period.from {
        every node: Int { not (one.nodes.has(node) and next.nodes.has(node)) }
      }
    }
  }
}

// No claim is empty, and each has a stake of its own, which is one of the timeline's.
spec fn Timeline.has_own_stakes(self) -> Bool {
  (every each in @claims {
    each.period.from < each.period.to
      and each.stake is not :failure
      and @claim_for(each.stake) is not none
  }) and @claims.all_distinct(each => each.stake)
}

// Each of the node's failures so far was over before this second.
spec fn was_repaired(claims: [NodeClaim], node: Int, second: Int) -> Bool {
  every each in claims {
    if each.stake is :failure and each.nodes.has(node) {
      each.period.from < each.period.to < second
    }
  }
}

// The stake is on each node once while its claim is, and otherwise isn't there.
pub spec fn Timeline.lays_truly(self, stake: Stake, facts: Facts) -> Bool {
  every node: Int {
    every second in @period.from..@period.to {
      copies(@claims, stake, node, second)
        == Int(@claim_for(stake) is some(named) and named.is_on(facts, node, second))
    }
  }
}

pub spec fn Timeline.claim_for(self, stake: Stake) -> Claim? {
  match stake {
    :failure => some(Claim.failure)
    :job(number) => if number < @jobs.size { some(Claim.job(@jobs[number].name)) } else { none }
    :reservation(number) => if number < @reservations.size {
      some(Claim.reservation(@reservations[number]))
    } else {
      none
    }
    :hold(number) => if number < @holds.size {
      some(Claim.hold(@holds[number].reservation))
    } else {
      none
    }
  }
}

pub spec fn copies(claims: [NodeClaim], stake: Stake, node: Int, second: Int) -> Int {
  claims.count(each => each.stake == stake and each.nodes.has(node) and each.period.has(second))
}

// Just the jobs that were around, in order of precedence.
pub spec fn jobs_match(jobs: [NamedJob], facts: Facts, period: Period) -> Bool {
  (every named in jobs {
    named.proof_row == facts.job(named.name) and is_around(named.proof_row, period)
  })
    and (every name: Text {
      if is_around(facts.job(name), period) {
        any named in jobs { named.name == name }
      }
    })
    and every j in 0..jobs.size {
      every i in 0..j { Claim.job(jobs[i].name).outranks(:job(jobs[j].name), facts) }
    }
}

pub spec fn waits_match(waits: [Wait], jobs: [NamedJob], facts: Facts, period: Period) -> Bool {
  (every wait in waits { wait_matches(wait, jobs, facts) })
    and have_waits(waits, jobs, jobs.size, period)
}

// Each second in which one of the first jobs waited is in one of its waits.
spec fn have_waits(waits: [Wait], jobs: [NamedJob], done: Int, period: Period) -> Bool {
  every number, named in jobs {
    every second in period.from..period.to {
      if number < done and is_waiting(named.proof_row, second) {
        any wait in waits { wait.waiter.job == number and wait.period.has(second) }
      }
    }
  }
}

pub spec fn wait_matches(wait: Wait, jobs: [NamedJob], facts: Facts) -> Bool {
  jobs.get(wait.waiter.job) is some(named)
    and named.proof_row.submission?.node_count == some(wait.waiter.node_count)
    and every second in wait.period.from..wait.period.to {
      is_waiting(named.proof_row, second)
        and (wait.standing is :ready) == (blocked_on(facts, named.name, second) is none)
    }
}

spec fn is_whole_wait(waiter: Waiter, wait: Period, jobs: [NamedJob], period: Period) -> Bool {
  jobs.get(waiter.job) is some(named)
    and named.proof_row.submission?.node_count == some(waiter.node_count)
    and every second: Int {
      wait.has(second) == (period.has(second) and is_waiting(named.proof_row, second))
    }
}

// Each reservation that was in force, in order of precedence.
pub spec fn reservations_match(names: [Text], facts: Facts, period: Period) -> Bool {
  (every name: Text {
    if Claim.reservation(name).is_during(period, facts) { names.has(name) }
  })
    and every j in 0..names.size {
      every i in 0..j {
        Claim.reservation(names[i]).outranks(:reservation(names[j]), facts)
      }
    }
}

// The same for holds, each with the job that it's for.
pub spec fn holds_match(holds: [Hold], jobs: [NamedJob], facts: Facts, period: Period) -> Bool {
  (every hold in holds { hold_matches(hold, jobs, facts) })
    and (every name: Text {
      if Claim.hold(name).is_during(period, facts) {
        any hold in holds { hold.reservation == name }
      }
    })
    and every j in 0..holds.size {
      every i in 0..j {
        Claim.hold(holds[i].reservation).outranks(:hold(holds[j].reservation), facts)
      }
    }
}

pub spec fn hold_matches(hold: Hold, jobs: [NamedJob], facts: Facts) -> Bool {
  jobs.get(hold.waiter.job) is some(named)
    and named.proof_row.submission?.node_count == some(hold.waiter.node_count)
    and facts.reservation(hold.reservation).booking?.job == some(named.name)
}

// The claims are those of the first jobs, and no others.
spec fn has_job_claims(claims: [NodeClaim], jobs: [NamedJob], done: Int, period: Period) -> Bool {
  every stake: Stake {
    every node: Int {
      every second in period.from..period.to {
        copies(claims, stake, node, second) == Int(
          stake is :job(number)
            and number < done
            and number < jobs.size
            and runs_on(jobs[number].proof_row, node, second)
        )
      }
    }
  }
}

spec fn Timeline.has_jobs_of(self, facts: Facts) -> Bool {
  facts.are_valid() and jobs_match(@jobs, facts, @period)
}

spec fn Timeline.lays_all_but_failures(self, facts: Facts) -> Bool {
  every stake: Stake {
    every node: Int {
      every second in @period.from..@period.to {
        copies(@claims, stake, node, second) == Int(
          stake is not :failure
            and @claim_for(stake) is some(named)
            and named.is_on(facts, node, second)
        )
      }
    }
  }
}

// Within `period`, the claim is on these nodes for this `part` of it, and nowhere else.
spec fn covers_just(
  named: Claim,
  nodes: ClaimedNodes,
  part: Period,
  facts: Facts,
  period: Period,
) -> Bool {
  every node: Int {
    every second in period.from..period.to {
      named.is_on(facts, node, second) == (nodes.has(node) and part.has(second))
    }
  }
}

// Whether it's in force during the period, and isn't a hold for a job that has no wait.
spec fn is_due(reservation: Reservation, period: Period, waits: WaitsByJob) -> Bool {
  (any second in period.from..period.to { is_in_force(reservation, second) })
    and not (reservation.booking?.job is some(job) and not waits.has(job))
}

spec fn active_match(
  active: [ActiveReservation],
  facts: Facts,
  period: Period,
  waits: WaitsByJob,
) -> Bool {
  (every each in active { each.matches(facts, period) })
    and (every name: Text {
      if is_due(facts.reservation(name), period, waits) {
        any each in active { each.name == name }
      }
    })
    and every j in 0..active.size {
      every i in 0..j {
        Claim.reservation(active[i].name).outranks(:reservation(active[j].name), facts)
      }
    }
}

spec fn ActiveReservation.matches(self, facts: Facts, period: Period) -> Bool {
  @period.from < @period.to
    and facts.reservation(@name).booking is some(booking)
    and (booking.from, booking.job, booking.nodes) == (@from, @job, @nodes.set)
    and every second: Int {
      @period.has(second) == (period.has(second) and is_in_force(facts.reservation(@name), second))
    }
}

// A node and a second, with what happened then.
type NewsRow = ((Int, Int), NodeNews)

spec fn are_in_order(rows: [NewsRow]) -> Bool {
  every j in 0..rows.size {
    every i in 0..j {
      if rows[i].0.0 == rows[j].0.0 { rows[i].0.1 < rows[j].0.1 }
    }
  }
}

spec fn are_the_news(rows: [NewsRow], facts: Facts) -> Bool {
  (every row in rows { facts.node_news.get(row.0) == some(row.1) })
    and every key, _ in facts.node_news {
      any row in rows { row.0 == key }
    }
}

spec fn has_failed(down_since: Map<NodeId, Time>, node: Int, second: Int) -> Bool {
  1 <= node <= max_nodes and has_come(down_since.get(node), second)
}

// Whether the first rows leave a node down in this second.
spec fn is_down_after(rows: [NewsRow], done: Int, node: Int, second: Int) -> Bool {
  is_on_after(rows, done, row => if row.0.0 == node and row.0.1 <= second {
    row.1.switch()
  } else {
    Switch {}
  })
}

proof fn news_in_order_says_if_down(rows: [NewsRow], facts: Facts, node: Int, second: Int) {
  require are_in_order(rows), are_the_news(rows, facts)
  claim is_down_after(rows, rows.size, node, second) == is_down(facts, node, second)
}

pub spec fn names_in(jobs: [NamedJob], project: Text?) -> [Text] {
  jobs.filter(named => named.proof_row.submission?.project == project).map(named => named.name)
}

pub proof fn Timeline.has_the_jobs_in(self, facts: Facts, project: Text?) {
  require @is_true_to(facts)
  claim is_permutation(names_in(@jobs, project), jobs_in(facts, project, @period))

  prove @jobs.all_distinct(named => named.name)

  list_lemmas.same_items(names_in(@jobs, project), jobs_in(facts, project, @period))
}
