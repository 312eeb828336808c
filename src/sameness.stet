// Rules that compare two histories: the order of events doesn't matter, and a leader learns little
// of other projects. Nothing here runs.
import ./breakdown { breakdown_of, share_of }
import ./events { Event }
import ./facts { Fact, Facts, fact_in, facts_of }
import ./history { History }
import ./list_lemmas { same_items }
import ./meaning { Claim, blocked_on, counted, has_block, is_conflicted, is_waiting, runs_on }
import ./measures { Measure, free_nodes, job_used, jobs_in, nodes_held_for, project_used }
import ./pages { Paging }
import ./periods { Period }
import ./reasons { Reason }
import ./usage { Jobs, have_the_same_jobs, jobs_of, usage_of }

// The facts depend only on which events were accepted, and not on their order or their repeats.
pub proof fn order_is_forgotten(
  start: Facts,
  a: Facts,
  b: Facts,
  events: [Event],
  jumbled: [Event],
) {
  require a.add_up(start, events), b.add_up(start, jumbled)
  require every event in events + jumbled { events.has(event) and jumbled.has(event) }
  claim say_the_same(a, b)
}

// Nor on how they were cut into batches.
pub proof fn batches_join(
  start: Facts,
  middle: Facts,
  end: Facts,
  first: [Event],
  second: [Event],
) {
  require middle.add_up(start, first), end.add_up(middle, second)
  claim end.add_up(start, first + second)
}

// An event that was accepted on the way to `whole` is accepted after any other part of it too.
pub proof fn any_order_is_accepted(earlier: Facts, whole: Facts, part: Facts, event: Event) {
  require earlier.allow(event), whole.has(fact_in(event)), whole.are_valid()
  require part.node_count == earlier.node_count,
    every fact: Fact {
      if part.has(fact) { whole.has(fact) }
    }

  claim part.allow(event)

  prove every name: Text { rows_are_kept(part, whole, name) } by {
    facts_fix_rows(part, whole, name)
  }
}

pub proof fn same_facts_give_the_same_breakdown(a: History, b: History, period: Period) {
  require facts_of(a).are_valid(), facts_of(b).are_valid(), say_the_same(facts_of(a), facts_of(b))
  claim if breakdown_of(a, period) returns some(one)
      and breakdown_of(b, period) returns some(other) {
    one.categories == other.categories
      and one.conflicted_node_seconds == other.conflicted_node_seconds
      and every project: Text? {
        share_of(one.projects, project) == share_of(other.projects, project)
      }
  }

  (x, y) = (facts_of(a), facts_of(b))
  same_facts_measure_alike(x, y, period)
  prove every project: Text? {
    project_used(x, project, period) == project_used(y, project, period)
  } by {
    same_facts_look_alike(x, y, project)
    alike_is_charged_alike(x, y, project, period)
  }
}

// A leader's reports depend only on their project's own jobs, on why those were blocked in each
// second that they waited, and on which nodes they lost when. By the lemma after this one, they
// don't depend on the order of events either.
pub proof fn a_leader_learns_no_more(
  a: History,
  b: History,
  project: Text,
  period: Period,
  paging: Paging,
) {
  require facts_of(a).are_valid(),
    facts_of(b).are_valid(),
    look_alike_to(project, facts_of(a), facts_of(b))
  claim if usage_of(a, project, period) returns one and usage_of(b, project, period) returns other {
    one == other
  }

  claim if jobs_of(a, project, period, paging) returns one
      and jobs_of(b, project, period, paging) returns other {
    one == other
  }

  (x, y) = (facts_of(a), facts_of(b))
  alike_is_charged_alike(x, y, project, period)
  usage.same_jobs_give_the_same_usage(x, y, project, period)
  prove every one: Jobs {
    every other: Jobs {
      if one.are_true_to(x, project, period, paging)
          and other.are_true_to(y, project, period, paging) {
        one == other
      }
    }
  } by {
    usage.same_jobs_give_the_same_page(one, other, x, y, project, period, paging)
  }
}

pub proof fn same_facts_look_alike(a: Facts, b: Facts, project: Text?) {
  require say_the_same(a, b)
  claim look_alike_to(project, a, b)

  same_facts_mean_the_same(a, b)
}

pub spec fn say_the_same(a: Facts, b: Facts) -> Bool {
  a.node_count == b.node_count and every fact: Fact { a.has(fact) == b.has(fact) }
}

pub spec fn look_alike_to(project: Text?, a: Facts, b: Facts) -> Bool {
  a.node_count == b.node_count and every job: Text {
    if a.job(job).submission?.project == project or b.job(job).submission?.project == project {
      a.job(job) == b.job(job)
        and (every second: Int {
          if is_waiting(a.job(job), second) {
            blocked_on(a, job, second) == blocked_on(b, job, second)
          }
        })
        and every node: Int {
          every second: Int { loses(a, job, node, second) == loses(b, job, node, second) }
        }
    }
  }
}

// The job is running on the node, but something else is counted there.
pub spec fn loses(facts: Facts, job: Text, node: Int, second: Int) -> Bool {
  runs_on(facts.job(job), node, second) and not Measure.used_by(job).applies(facts, node, second)
}

spec fn rows_are_kept(part: Facts, whole: Facts, name: Text) -> Bool {
  part.job(name).is_kept_in(whole.job(name))
    and part.reservation(name).is_kept_in(whole.reservation(name))
}

proof fn facts_fix_rows(part: Facts, whole: Facts, name: Text) {
  require every fact: Fact {
    if part.has(fact) { whole.has(fact) }
  }

  claim rows_are_kept(part, whole, name)

  prove if part.job(name).submission is some(it) { whole.has(:submission(name, it)) }
  prove if part.job(name).start is some(it) { whole.has(:start(name, it)) }
  prove if part.job(name).end is some(it) { whole.has(:end(name, it)) }
  prove if part.reservation(name).booking is some(it) { whole.has(:booking(name, it)) }
  prove if part.reservation(name).released is some(it) { whole.has(:release(name, it)) }
}

proof fn same_facts_mean_the_same(a: Facts, b: Facts) {
  require say_the_same(a, b)
  claim every name: Text {
    a.job(name) == b.job(name) and a.reservation(name) == b.reservation(name)
  }

  claim every node: Int {
    every second: Int {
      counted(a, node, second) == counted(b, node, second)
        and is_conflicted(a, node, second) == is_conflicted(b, node, second)
    }
  }

  claim every job: Text {
    every second: Int { blocked_on(a, job, second) == blocked_on(b, job, second) }
  } by {
    same_facts_block_alike(a, b, job)
  }

  prove every name: Text {
    a.job(name) == b.job(name) and a.reservation(name) == b.reservation(name)
  } by {
    facts_fix_rows(a, b, name)
    facts_fix_rows(b, a, name)
  }

  prove every node: Int {
    every second: Int { a.news(node, second) == b.news(node, second) }
  } by {
    prove a.has(:failure(node, second)) == b.has(:failure(node, second))
    prove a.has(:repair(node, second)) == b.has(:repair(node, second))
  }

  prove every named: Claim {
    every node: Int {
      every second: Int { named.is_on(a, node, second) == named.is_on(b, node, second) }
    }
  }
}

proof fn same_facts_block_alike(a: Facts, b: Facts, job: Text) {
  require say_the_same(a, b)
  claim every reason: Reason {
    every second: Int {
      has_block(a, job, reason, second) == has_block(b, job, reason, second)
    }
  }

  prove every reason: Reason {
    every second: Int { a.block(job, reason, second) == b.block(job, reason, second) }
  } by {
    prove a.has(:block(job, reason, second)) == b.has(:block(job, reason, second))
    prove a.has(:unblock(job, reason, second)) == b.has(:unblock(job, reason, second))
  }
}

proof fn same_facts_measure_alike(a: Facts, b: Facts, period: Period) {
  require say_the_same(a, b)
  claim every measure: Measure {
    measure.node_seconds(a, period.from, period.to)
      == measure.node_seconds(b, period.from, period.to)
  }

  same_facts_mean_the_same(a, b)
  prove every second: Int { free_nodes(a, second) == free_nodes(b, second) }
  prove every second: Int {
    every job: Text {
      nodes_held_for(a, job, second) == nodes_held_for(b, job, second)
    }
  }

  prove every second: Int {
    every measure: Measure { measure.nodes_at(a, second) == measure.nodes_at(b, second) }
  }
}

proof fn alike_is_charged_alike(a: Facts, b: Facts, project: Text?, period: Period) {
  require look_alike_to(project, a, b)
  claim have_the_same_jobs(a, b, project, period)

  same_items(jobs_in(a, project, period), jobs_in(b, project, period))
  prove every job in jobs_in(a, project, period) {
    job_used(a, job, period) == job_used(b, job, period)
  } by {
    prove every second: Int {
      Measure.used_by(job).nodes_at(a, second) == Measure.used_by(job).nodes_at(b, second)
    }
  }
}
