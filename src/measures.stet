// What each number in a report should be, found by looking at each node in each second. Nothing
// here runs, and it calls none of the code that's proved against it.
import ./facts { Facts }
import ./meaning { counted, is_conflicted, is_waiting }

// The seven categories, and two other things that a report counts.
pub type Measure =
  | running
  | down
  | reserved
  | no_demand
  | held_for_large_job
  | too_few_nodes_free
  | unexplained
  | conflicted
  | used_by(Text)  // a job

pub spec fn Measure.node_seconds(self, facts: Facts, from: Int, to: Int) -> Int {
  range_list(from, to).sum(second => @nodes_at(facts, second))
}

pub spec fn Measure.nodes_at(self, facts: Facts, second: Int) -> Int {
  range_list(1, facts.node_count + 1).count(node => @applies(facts, node, second))
}

pub spec fn Measure.applies(self, facts: Facts, node: Int, second: Int) -> Bool {
  first = counted(facts, node, second)
  match self {
    :down => first is some(:failure)
    :running => first is some(:job(_))
    :reserved => first is some(:reservation(_))
    :held_for_large_job => first is some(:hold(_))
    :no_demand => first is none and not jobs_are_waiting(facts, second)
    :too_few_nodes_free =>
      first is none and jobs_are_waiting(facts, second) and not one_would_fit(facts, second)
    :unexplained => first is none and one_would_fit(facts, second)
    :conflicted => is_conflicted(facts, node, second)
    :used_by(name) => first is some(:job(job)) and job == name
  }
}

pub spec fn jobs_are_waiting(facts: Facts, second: Int) -> Bool {
  any name: Text { is_waiting(facts.job(name), second) }
}

pub spec fn one_would_fit(facts: Facts, second: Int) -> Bool {
  any name: Text {
    is_waiting(facts.job(name), second) and would_fit(facts, name, second)
  }
}

pub spec fn would_fit(facts: Facts, job: Text, second: Int) -> Bool {
  facts.job(job).submission is some(submission)
    and submission.node_count <= free_nodes(facts, second) + nodes_held_for(facts, job, second)
}

pub spec fn free_nodes(facts: Facts, second: Int) -> Int {
  range_list(1, facts.node_count + 1).count(node => counted(facts, node, second) is none)
}

pub spec fn nodes_held_for(facts: Facts, job: Text, second: Int) -> Int {
  range_list(1, facts.node_count + 1).count(node => is_held_for(facts, job, node, second))
}

pub spec fn is_held_for(facts: Facts, job: Text, node: Int, second: Int) -> Bool {
  counted(facts, node, second) is some(:hold(name))
    and facts.reservation(name).booking?.job == some(job)
}
