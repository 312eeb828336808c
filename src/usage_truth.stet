// What a leader's reports should say. Only `job_used` looks past the project's own jobs.
part of usage

pub spec fn JobUsage.is_true_to(self, facts: Facts, period: Period) -> Bool {
  job = facts.job(@job)
  job.submission is some(submission)
    and (@project, @node_count, @submitted)
      == (submission.project, submission.node_count, submission.at)
    and @started == job.start?.at
    and @ended == job.end
    and @waiting_seconds == seconds_waited(job, period)
    and (every reason: Reason {
      @blocked_seconds.of(reason) == seconds_blocked(facts, @job, reason, period)
    })
    and @used_node_seconds == job_used(facts, @job, period)
    and @used_node_seconds + @uncharged_node_seconds == node_seconds_given(job, period)
}

pub spec fn Usage.is_true_to(self, facts: Facts, project: Text, period: Period) -> Bool {
  jobs = jobs_in(facts, project, period)
  if jobs.size > Size.max_items() { return false }  // No list that long could be sorted.
  waits = whole_waits(facts, jobs, period).sorted()
  @project == project
    and @from.second == period.from
    and @to.second == period.to
    and @used_node_seconds.value == project_used(facts, project, period)
    and @used_node_seconds.value + @uncharged_node_seconds.value
      == jobs.sum(job => node_seconds_given(facts.job(job), period))
    and @waiting_seconds.value == jobs.sum(job => seconds_waited(facts.job(job), period))
    and (every reason: Reason {
      @blocked_seconds.of(reason).value
        == jobs.sum(job => seconds_blocked(facts, job, reason, period))
    })
    and @jobs_still_waiting == jobs.count(job => is_waiting(facts.job(job), period.to - 1))
    and @jobs_started == waits.size
    and @median_wait_seconds == waits.get(waits.size / 2)
    and @longest_wait_seconds == waits.last()
}

pub spec fn Jobs.are_true_to(
  self,
  facts: Facts,
  project: Text,
  period: Period,
  paging: Paging,
) -> Bool {
  if jobs_in(facts, project, period).size > Size.max_items() { return false }
  names = jobs_by_submission(facts, project, period)
  @count == names.size
    and @jobs.map(job => job.job)
      == names[min(paging.offset, names.size)..min(paging.offset + paging.limit, names.size)]
    and every job in @jobs { job.is_true_to(facts, period) }
}

spec fn jobs_by_submission(facts: Facts, project: Text, period: Period) -> [Text] {
  jobs_in(facts, project, period).sorted_by(job => (submitted_at(facts.job(job)), job))
}

spec fn submitted_at(job: Job) -> Int { job.submission?.at.second else 0 }

// Just the project's jobs, once each, in any order.
spec fn are_true_to(jobs: [JobUsage], facts: Facts, project: Text, period: Period) -> Bool {
  is_permutation(jobs.map(job => job.job), jobs_in(facts, project, period))
    and every job in jobs { job.is_true_to(facts, period) }
}

spec fn seconds_waited(job: Job, period: Period) -> Int {
  range_list(period.from, period.to).count(second => is_waiting(job, second))
}

pub spec fn seconds_blocked(facts: Facts, job: Text, reason: Reason, period: Period) -> Int {
  range_list(period.from, period.to).count(
    second => is_waiting(facts.job(job), second) and blocked_on(facts, job, second) == some(reason)
  )
}

spec fn node_seconds_given(job: Job, period: Period) -> Int {
  start = job.start else return 0
  start.nodes.spans.sum(span => span.last - span.first + 1)
    * range_list(period.from, period.to)
      .count(second => start.at.second <= second and not has_come(job.end, second))
}

// How long each job that started in the period had waited.
spec fn whole_waits(facts: Facts, jobs: [Text], period: Period) -> [Int] {
  jobs.filter(job => started_in(facts.job(job), period)).map(job => whole_wait(facts.job(job)))
}

spec fn started_in(job: Job, period: Period) -> Bool {
  job.start is some(start) and period.has(start.at.second)
}

spec fn whole_wait(job: Job) -> Int {
  if job.submission is some(submission) and job.start is some(start) {
    start.at.second - submission.at.second
  } else {
    0
  }
}

proof fn only_the_wait_counts(
  facts: Facts,
  job: Text,
  reason: Reason,
  period: Period,
  wait: Period,
) {
  require period.from <= wait.from, wait.to <= period.to
  require every second in period.from..period.to {
    wait.has(second) == is_waiting(facts.job(job), second)
  }

  claim seconds_blocked(facts, job, reason, period) == range_list(wait.from, wait.to)
    .count(second => blocked_on(facts, job, second) == some(reason))

  prove seconds_blocked(facts, job, reason, Period { from: period.from, to: wait.from }) == 0
  prove seconds_blocked(facts, job, reason, Period { from: wait.to, to: period.to }) == 0
  prove seconds_blocked(facts, job, reason, period) == seconds_blocked(facts, job, reason, wait)
}

proof fn totals_are_true(jobs: [JobUsage], facts: Facts, project: Text, period: Period) {
  require facts.are_valid(), are_true_to(jobs, facts, project, period)

  spec names = jobs_in(facts, project, period)
  claim jobs.sum(job => job.used_node_seconds) == project_used(facts, project, period)
  claim jobs.sum(job => job.used_node_seconds) + jobs.sum(job => job.uncharged_node_seconds)
    == names.sum(job => node_seconds_given(facts.job(job), period))
  claim jobs.sum(job => job.waiting_seconds)
    == names.sum(job => seconds_waited(facts.job(job), period))
  claim every reason: Reason {
    jobs.sum(job => job.blocked_seconds.of(reason))
      == names.sum(job => seconds_blocked(facts, job, reason, period))
  }

  claim jobs.count(job => job.waits_past(period))
    == names.count(job => is_waiting(facts.job(job), period.to - 1))
  claim is_permutation(
    jobs.filter_map(job => job.wait_if_started_in(period)),
    whole_waits(facts, names, period),
  )

  listed = jobs.map(job => job.job)
  prove every job in jobs { names.has(job.job) and goes_forward(facts.job(job.job)) }
  prove jobs.sum(job => job.used_node_seconds) == listed.sum(job => job_used(facts, job, period))
  prove jobs.sum(job => job.used_node_seconds + job.uncharged_node_seconds)
    == listed.sum(job => node_seconds_given(facts.job(job), period))
  prove jobs.sum(job => job.waiting_seconds)
    == listed.sum(job => seconds_waited(facts.job(job), period))
  prove every reason: Reason {
    jobs.sum(job => job.blocked_seconds.of(reason))
      == listed.sum(job => seconds_blocked(facts, job, reason, period))
  }

  prove jobs.count(job => job.waits_past(period))
    == listed.count(job => is_waiting(facts.job(job), period.to - 1))
  waits_are_true(jobs, facts, period)
}

proof fn waits_are_true(jobs: [JobUsage], facts: Facts, period: Period) {
  require every job in jobs { job.is_true_to(facts, period) }
  claim jobs.filter_map(job => job.wait_if_started_in(period))
    == whole_waits(facts, jobs.map(job => job.job), period)

  if jobs.last() is some(last) {
    earlier = jobs[..jobs.size - 1]
    waits_are_true(earlier, facts, period)
  }
}

pub spec fn have_the_same_jobs(a: Facts, b: Facts, project: Text?, period: Period) -> Bool {
  is_permutation(jobs_in(a, project, period), jobs_in(b, project, period))
    and project_used(a, project, period) == project_used(b, project, period)
    and every job in jobs_in(a, project, period) {
      a.job(job) == b.job(job)
        and job_used(a, job, period) == job_used(b, job, period)
        and every reason: Reason {
          seconds_blocked(a, job, reason, period) == seconds_blocked(b, job, reason, period)
        }
    }
}

pub proof fn same_jobs_give_the_same_usage(a: Facts, b: Facts, project: Text, period: Period) {
  require have_the_same_jobs(a, b, project, period)
  claim every one: Usage {
    every other: Usage {
      if one.is_true_to(a, project, period) and other.is_true_to(b, project, period) {
        one == other
      }
    }
  }

  (ours, theirs) = (jobs_in(a, project, period), jobs_in(b, project, period))
  prove ours.sum(job => node_seconds_given(a.job(job), period))
    == theirs.sum(job => node_seconds_given(b.job(job), period))
  prove ours.sum(job => seconds_waited(a.job(job), period))
    == theirs.sum(job => seconds_waited(b.job(job), period))
  prove every reason: Reason {
    ours.sum(job => seconds_blocked(a, job, reason, period))
      == theirs.sum(job => seconds_blocked(b, job, reason, period))
  }

  prove ours.count(job => is_waiting(a.job(job), period.to - 1))
    == theirs.count(job => is_waiting(b.job(job), period.to - 1))
  filter_same(ours, job => started_in(a.job(job), period), job => started_in(b.job(job), period))
  map_same(
    ours.filter(job => started_in(a.job(job), period)),
    job => whole_wait(a.job(job)),
    job => whole_wait(b.job(job)),
  )
  (waits, their_waits) = (whole_waits(a, ours, period), whole_waits(b, theirs, period))
  prove waits == whole_waits(b, ours, period)
  permutation_filter(ours, theirs, job => started_in(b.job(job), period))
  prove is_permutation(waits, their_waits)
  if ours.size <= Size.max_items() {
    permutation_sorted(waits.sorted(), their_waits.sorted(), (x, y) => x < y)
  }
}

pub proof fn same_jobs_give_the_same_page(
  one: Jobs,
  other: Jobs,
  a: Facts,
  b: Facts,
  project: Text,
  period: Period,
  paging: Paging,
) {
  require have_the_same_jobs(a, b, project, period)
  require one.are_true_to(a, project, period, paging), other.are_true_to(b, project, period, paging)
  claim one == other

  (ours, theirs) = (jobs_by_submission(a, project, period), jobs_by_submission(b, project, period))
  prove is_permutation(ours, theirs)
  prove every job in theirs { submitted_at(a.job(job)) == submitted_at(b.job(job)) }
  permutation_sorted(
    ours,
    theirs,
    (x, y) => (submitted_at(a.job(x)), x) < (submitted_at(a.job(y)), y),
  )
  prove every name in ours { jobs_in(a, project, period).has(name) }
}

proof fn sorting_is_true(jobs: [JobUsage], facts: Facts, project: Text, period: Period) {
  require are_true_to(jobs, facts, project, period), jobs.size <= Size.max_items()
  require jobs.sorted((x, y) => (x.submitted.second, x.job) < (y.submitted.second, y.job))
  claim jobs.map(job => job.job) == jobs_by_submission(facts, project, period)

  prove every job in jobs { job.submitted.second == submitted_at(facts.job(job.job)) }
}
