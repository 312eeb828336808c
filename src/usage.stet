// The reports for a project's leader: what its jobs used, and how long they waited. They're
// declared not to fail, since a refusal could give away what sameness.stet proves that they don't.
part usage_truth

import json { Json }
import ./blocks { seconds_on, spells_of }
import ./facts { Facts, facts_of, goes_forward }
import ./history { History, Job, Submission }
import ./meaning { blocked_on, has_come, is_waiting }
import ./measures { job_used, jobs_in, project_used }
import ./named_jobs { NamedJob }
import ./pages { Paging }
import ./periods { Period, Time }
import ./reasons { ByReason, Reason, for_each_reason }
import ./sweep { account_for }
import ./timeline { names_in, timeline_of }

// The times are the job's own, but the seconds are only those in the range.
pub data JobUsage {
  job: Text,
  project: Text,
  node_count: Int,
  submitted: Time,
  started: Time?,
  ended: Time?,
  waiting_seconds: Int,
  blocked_seconds: ByReason<Int>,  // These are part of `waiting_seconds`.
  used_node_seconds: Int,
  uncharged_node_seconds: Int,  // The job had these nodes, but another claim on them counted.
}

pub JobUsage is Json { writes_null = true }

// `count` is the number on all pages.
pub data Jobs is Json { count: Size, jobs: List<JobUsage> }

// A sum over jobs. Any number of them may overlap, so it may not fit in an Int.
pub data Total { value: i128 }

// It's sent as a number like the others, though a bare i128 would be in quotes.
pub Total is StandIn {
  fn stand_in(self) -> json.Number { json.Number.of("{@value}") else panic("digits are a number") }
  fn from_stand_in(take number: json.Number) -> Total? {
    Total { value: i128.parse(number.source) catch _ { return none } }
  }
}

pub data Usage {
  project: Text,
  from: Time,
  to: Time,
  used_node_seconds: Total,
  uncharged_node_seconds: Total,
  waiting_seconds: Total,
  blocked_seconds: ByReason<Total>,
  jobs_still_waiting: Int,

  // These are about the whole waits of the jobs that started in the range.
  jobs_started: Int,
  median_wait_seconds: Int?,
  longest_wait_seconds: Int?,
}

pub Usage is Json { writes_null = true }

// Returns none if the machine hasn't been described.
pub fn usage_of(history: History, project: Str, period: Period) -> Usage? fails nothing {
  claim (result is none) == (history.node_count is none)
  spec facts = facts_of(history)
  claim if result is some(usage) and facts.are_valid() { usage.is_true_to(facts, project, period) }

  jobs = try project_jobs(history, project, period)
  totals_of(jobs, project, period, proof_only(facts))
}

fn totals_of(jobs: [JobUsage], project: Str, period: Period, facts: ProofOnly<Facts>) -> Usage {
  // No total overflows, however many jobs there are.
  claim never panics
  spec are_true = facts.are_valid() and are_true_to(jobs, facts, project, period)
  claim if are_true { result.is_true_to(facts, project, period) }

  proof if are_true { totals_are_true(jobs, facts, project, period) }
  waits = jobs.filter_map(job => job.wait_if_started_in(period)).sorted()
  prove if are_true {
    waits == whole_waits(facts, jobs_in(facts, project, period), period).sorted()
  } by {
    permutation_sorted(
      waits,
      whole_waits(facts, jobs_in(facts, project, period), period).sorted(),
      (x, y) => x < y,
    )
  }

  Usage {
    project,
    from: Time { second: period.from },
    to: Time { second: period.to },
    used_node_seconds: Total { value: jobs.sum(job => i128(job.used_node_seconds)) },
    uncharged_node_seconds: Total { value: jobs.sum(job => i128(job.uncharged_node_seconds)) },
    waiting_seconds: Total { value: jobs.sum(job => i128(job.waiting_seconds)) },
    blocked_seconds: for_each_reason(reason => Total {
      value: jobs.sum(job => i128(job.blocked_seconds.of(reason))),
    }),
    jobs_still_waiting: jobs.count(job => job.waits_past(period)),
    jobs_started: waits.size,
    median_wait_seconds: waits.get(waits.size / 2),
    longest_wait_seconds: waits.last(),
  }
}

fn JobUsage.wait_if_started_in(self, period: Period) -> Int? {
  started = (try @started).second
  if period.from <= started < period.to { started - @submitted.second } else { none }
}

fn JobUsage.waits_past(self, period: Period) -> Bool {
  left_queue = @started else @ended else return true
  left_queue.second >= period.to
}

// Returns none if the machine hasn't been described.
pub fn jobs_of(history: History, project: Str, period: Period, paging: Paging) -> Jobs?
    fails nothing {
  claim if result is some(page) {
    every job in page.jobs { is_in_project(history, job.job, project) }
  }

  claim (result is none) == (history.node_count is none)
  spec facts = facts_of(history)
  claim if result is some(page) and facts.are_valid() {
    page.are_true_to(facts, project, period, paging)
  }

  var jobs = try project_jobs(history, project, period)
  jobs.sort_by(job => (job.submitted.second, job.job[..]))
  proof if facts.are_valid() { sorting_is_true(jobs, facts, project, period) }
  Jobs { count: jobs.size, jobs: paging.page_of(jobs) }
}

spec fn is_in_project(history: History, job: Str, project: Str) -> Bool {
  history.jobs.row(job)?.submission is some(submission) and submission.project == project
}

// The whole machine is replayed, since other claims on a job's nodes decide what it's charged.
fn project_jobs(history: History, project: Str, period: Period) -> List<JobUsage>? {
  claim if result is some(jobs) {
    every job in jobs { is_in_project(history, job.job, project) }
  }

  claim (result is none) == (history.node_count is none)
  spec facts = facts_of(history)
  claim if result is some(jobs) and facts.are_valid() { are_true_to(jobs, facts, project, period) }

  timeline = try timeline_of(history, period)
  used = account_for(timeline).used
  var jobs = List<JobUsage>()
  for number, named in timeline.jobs {
    invariant jobs.map(job => job.job) == names_in(timeline.jobs[..number], project)
    invariant if facts.are_valid() {
      every job in jobs { job.is_true_to(facts, period) }
    }

    if named.submission is some(submission) and submission.project == project {
      jobs.push(job_usage(history, named, submission, used[number], period))
    }
  }

  proof if facts.are_valid() { timeline.has_the_jobs_in(facts, project) }
  jobs
}

fn job_usage(
  history: History,
  named: NamedJob,
  submission: Submission,
  used: Int,
  period: Period,
) -> JobUsage {
  claim result.job == named.name
  spec facts = facts_of(history)
  claim if facts.job(named.name) == named.proof_row
      and goes_forward(named.proof_row)
      and named.proof_row.submission == some(submission)
      and used == job_used(facts, named.name, period) {
    result.is_true_to(facts, period)
  }

  allocated = if named.start is some(start) {
    start.nodes.get().size() * period.seconds_between(start.at, named.end)
  } else {
    0
  }

  JobUsage {
    job: named.name,
    project: submission.project,
    node_count: submission.node_count,
    submitted: submission.at,
    started: named.start?.at,
    ended: named.end,
    waiting_seconds: period.seconds_between(submission.at, named.left_queue()),
    blocked_seconds: blocked_seconds(history, named, period),
    used_node_seconds: used,
    uncharged_node_seconds: allocated - used,
  }
}

fn blocked_seconds(history: History, named: NamedJob, period: Period) -> ByReason<Int> {
  spec facts = facts_of(history)
  claim if facts.job(named.name) == named.proof_row and goes_forward(named.proof_row) {
    every reason: Reason {
      result.of(reason) == seconds_blocked(facts, named.name, reason, period)
    }
  }

  wait = named.wait_in(period) else return for_each_reason(_ => 0)
  spells = spells_of(history, named.name, wait)
  prove every reason: Reason {
    if facts.job(named.name) == named.proof_row and goes_forward(named.proof_row) {
      seconds_blocked(facts, named.name, reason, period) == range_list(wait.from, wait.to)
        .count(second => blocked_on(facts, named.name, second) == some(reason))
    }
  } by {
    only_the_wait_counts(facts, named.name, reason, period, wait)
  }

  for_each_reason(reason => seconds_on(reason, spells))
}
