// What each number in a report should be, found by looking at each node in each second. Nothing
// here runs, and it calls none of the code that's proved against it.
import ./facts { Facts, is_around }
import ./meaning { blocked_on, counted, is_conflicted, is_waiting }
import ./periods { Period }

// The eight categories, and two other things that a report counts.
pub type Measure =
  | running
  | down
  | reserved
  | no_demand
  | held_for_large_job
  | jobs_blocked
  | too_few_nodes_free
  | unexplained
  | conflicted
  | used_by(Text)  // a job

pub spec fn Measure.node_seconds(self, facts: Facts, from: Int, to: Int) -> Int {
  range_list(from, to).sum(second => @nodes_at(facts, second))
}

pub spec fn Measure.nodes_at(self, facts: Facts, second: Int) -> Int {
  range_list(1, facts.node_count + 1).count(node => @applies(facts, node, second))
}

pub spec fn Measure.applies(self, facts: Facts, node: Int, second: Int) -> Bool {
  first = counted(facts, node, second)
  match self {
    :down => first is some(:failure)
    :running => first is some(:job(_))
    :reserved => first is some(:reservation(_))
    :held_for_large_job => first is some(:hold(_))
    :no_demand => first is none and not jobs_are_waiting(facts, second)
    :unexplained => first is none and one_could_start(facts, second)
    :jobs_blocked => first is none
      and jobs_are_waiting(facts, second)
      and not one_could_start(facts, second)
      and (not one_is_ready(facts, second) or one_would_fit(facts, second))
    :too_few_nodes_free =>
      first is none and one_is_ready(facts, second) and not one_would_fit(facts, second)
    :conflicted => is_conflicted(facts, node, second)
    :used_by(name) => first is some(:job(job)) and job == name
  }
}

pub spec fn jobs_are_waiting(facts: Facts, second: Int) -> Bool {
  any name: Text { is_waiting(facts.job(name), second) }
}

pub spec fn is_ready(facts: Facts, job: Text, second: Int) -> Bool {
  is_waiting(facts.job(job), second) and blocked_on(facts, job, second) is none
}

pub spec fn one_is_ready(facts: Facts, second: Int) -> Bool {
  any name: Text { is_ready(facts, name, second) }
}

pub spec fn could_start(facts: Facts, job: Text, second: Int) -> Bool {
  is_ready(facts, job, second) and would_fit(facts, job, second)
}

pub spec fn one_could_start(facts: Facts, second: Int) -> Bool {
  any name: Text { could_start(facts, name, second) }
}

// Of the jobs that could start in a second, this one was submitted first, or else is first by name.
pub spec fn is_first_to_start(facts: Facts, job: Text, second: Int) -> Bool {
  could_start(facts, job, second) and every other: Text {
    if could_start(facts, other, second) {
      (ours, theirs) =
        (facts.job(job).submission?.at.second else 0, facts.job(other).submission?.at.second else 0)
      ours < theirs or (ours == theirs and job <= other)
    }
  }
}

// It may be ready or blocked.
pub spec fn one_would_fit(facts: Facts, second: Int) -> Bool {
  any name: Text {
    is_waiting(facts.job(name), second) and would_fit(facts, name, second)
  }
}

pub spec fn would_fit(facts: Facts, job: Text, second: Int) -> Bool {
  facts.job(job).submission is some(submission)
    and submission.node_count <= free_nodes(facts, second) + nodes_held_for(facts, job, second)
}

pub spec fn free_nodes(facts: Facts, second: Int) -> Int {
  range_list(1, facts.node_count + 1).count(node => counted(facts, node, second) is none)
}

pub spec fn nodes_held_for(facts: Facts, job: Text, second: Int) -> Int {
  range_list(1, facts.node_count + 1).count(node => is_held_for(facts, job, node, second))
}

pub spec fn is_held_for(facts: Facts, job: Text, node: Int, second: Int) -> Bool {
  counted(facts, node, second) is some(:hold(name))
    and facts.reservation(name).booking?.job == some(job)
}

// The names of a project's jobs that were around in the period. A job that was never submitted has
// no project.
pub spec fn jobs_in(facts: Facts, project: Text?, period: Period) -> [Text] {
  opaque

  claim result.all_distinct(name => name)
  claim every name: Text {
    result.has(name)
      == (facts.job(name).submission?.project == project and is_around(facts.job(name), period))
  }

  facts.jobs.keys().filter(
    name => facts.job(name).submission?.project == project and is_around(facts.job(name), period)
  )
}

pub spec fn job_used(facts: Facts, job: Text, period: Period) -> Int {
  Measure.used_by(job).node_seconds(facts, period.from, period.to)
}

pub spec fn project_used(facts: Facts, project: Text?, period: Period) -> Int {
  jobs_in(facts, project, period).sum(job => job_used(facts, job, period))
}

// A ready job was waiting, and each waiting job wanted more nodes than were free.
pub spec fn is_shortage(facts: Facts, second: Int) -> Bool {
  one_is_ready(facts, second) and every name: Text {
    if is_waiting(facts.job(name), second) and facts.job(name).submission is some(submission) {
      submission.node_count > free_nodes(facts, second)
    }
  }
}

pub proof fn blame_needs_a_shortage(facts: Facts, from: Int, to: Int) {
  decreases to - from
  claim Measure.too_few_nodes_free.node_seconds(facts, from, to) == 0
    or any second in from..to { is_shortage(facts, second) }

  if from < to {
    blame_needs_a_shortage(facts, from, to - 1)
    prove Measure.too_few_nodes_free.nodes_at(facts, to - 1) == 0 or is_shortage(facts, to - 1)
  }
}
