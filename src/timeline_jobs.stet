// Gathers a timeline's jobs, with their waits and their claims on nodes.
part of timeline

// The jobs that were around in the period, in order of precedence.
fn ranked_jobs(history: History, period: Period) -> List<NamedJob> {
  claim every named in result { history.jobs.row(named.name) == named.proof_row }
  claim if facts_of(history).are_valid() { jobs_match(result, facts_of(history), period) }

  spec facts = facts_of(history)
  var jobs = jobs_during(history, period)
  jobs.sort_by(named => (named.start?.at.second else last_second, named.name[..]))
  for next in 1..jobs.size {
    if jobs[next - 1].name == jobs[next].name { panic("the index has a job twice") }
  }

  prove every named in jobs { named.proof_row == facts.job(named.name) }
  prove every j in 0..jobs.size {
    every i in 0..j { Claim.job(jobs[i].name).outranks(:job(jobs[j].name), facts) }
  }

  jobs
}

fn Timeline.add_waits(edit self, history: History) {
  proved require @waits.is_empty()
  claim if @jobs.all(named => goes_forward(named.proof_row)) {
    waits_match(@waits, @jobs, facts_of(history), @period)
  }

  spec facts = facts_of(history)
  spec go_forward = @jobs.all(named => goes_forward(named.proof_row))
  for number, named in @jobs {
    invariant if go_forward { have_waits(@waits, @jobs, number, @period) }

    (waiter, whole) = @whole_wait(number) else continue
    spells = spells_of(history, named.name, whole)
    for done, Spell { period, reason } in spells {
      invariant if go_forward {
        every wait in @waits { wait_matches(wait, @jobs, facts) }
      }

      invariant every i in 0..done {
        any wait in @waits { wait.waiter == waiter and wait.period == spells[i].period }
      }

      @waits.push(Wait { waiter, standing: if reason is none { :ready } else { :blocked }, period })
    }
  }
}

// A job's place in the queue, and the part of the period in which it waited.
fn Timeline.whole_wait(self, number: Size) -> (Waiter, Period)? {
  require number < @jobs.size
  claim if goes_forward(@jobs[number].proof_row) {
    if result is some((waiter, wait)) {
      waiter.job == number and is_whole_wait(waiter, wait, @jobs, @period)
    } else {
      every second in @period.from..@period.to { not is_waiting(@jobs[number].proof_row, second) }
    }
  }

  job = @jobs[number]
  (Waiter { node_count: (try job.submission).node_count, job: number }, try job.wait_in(@period))
}

fn Timeline.add_job_claims(edit self) {
  proved require @claims.is_empty()
  claim has_job_claims(@claims, @jobs, @jobs.size, @period)
  claim @has_own_stakes()

  for number, job in @jobs {
    // Each job that's done has a claim on its nodes for just the seconds that it ran.
    invariant has_job_claims(@claims, @jobs, number, @period)
    invariant every each in @claims { each.stake is :job(earlier) and earlier < number }

    if job.start is some(start) and @period.overlap(start.at, job.end) is some(period) {
      @claims.push(NodeClaim { stake: :job(number), nodes: start.nodes, period })
    }
  }
}

// The claims are those of the first jobs, and no others.
spec fn has_job_claims(claims: [NodeClaim], jobs: [NamedJob], done: Int, period: Period) -> Bool {
  every stake: Stake {
    every node: Int {
      every second in period.from..period.to {
        copies(claims, stake, node, second) == Int(
          stake is :job(number)
            and number < done
            and number < jobs.size
            and runs_on(jobs[number].proof_row, node, second)
        )
      }
    }
  }
}

pub proof fn Timeline.jobs_have_their_own_names(self, facts: Facts) {
  require @is_true_to(facts)
  claim @jobs.all_distinct(named => named.name)
}

pub spec fn names_in(jobs: [NamedJob], project: Text?) -> [Text] {
  jobs.filter(named => named.proof_row.submission?.project == project).map(named => named.name)
}

pub proof fn Timeline.has_the_jobs_in(self, facts: Facts, project: Text?) {
  require @is_true_to(facts)
  claim is_permutation(names_in(@jobs, project), jobs_in(facts, project, @period))

  prove @jobs.all_distinct(named => named.name)

  same_items(names_in(@jobs, project), jobs_in(facts, project, @period))
}
