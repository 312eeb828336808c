// What the list of missed starts should say, and why a Watch finds that.
part of missed_starts

// It's a whole stretch of seconds that belong to its job, cut to the period, with that job's
// numbers.
pub spec fn MissedStart.is_true_to(self, facts: Facts, period: Period) -> Bool {
  (from, to) = (@from.second, @to.second)
  facts.job(@job).submission is some(submission)
    and (@project, @node_count) == (submission.project, submission.node_count)
    and is_missed_throughout(facts, @job, from, to, @unexplained_node_seconds, @held_node_seconds)
    and is_whole(facts, @job, from, to, period)
}

pub spec fn is_missed_throughout(
  facts: Facts,
  job: Text,
  from: Int,
  to: Int,
  unexplained: Int,
  held: Int,
) -> Bool {
  from < to
    and (every second in from..to { is_first_to_start(facts, job, second) })
    and unexplained == range_list(from, to).sum(second => free_nodes(facts, second))
    and held == range_list(from, to).sum(second => nodes_held_for(facts, job, second))
}

pub spec fn is_whole(facts: Facts, job: Text, from: Int, to: Int, period: Period) -> Bool {
  period.from <= from
    and to <= period.to
    and (from == period.from or not is_first_to_start(facts, job, from - 1))
    and (to == period.to or not is_first_to_start(facts, job, to))
}

// The whole list. Each second in which a job could start is in it, and no second is in it twice.
spec fn are_all_the_misses(misses: [Miss], facts: Facts, jobs: [NamedJob], period: Period) -> Bool {
  (every miss in misses {
    miss.is_true_to(facts, jobs)
      and is_whole(facts, jobs[miss.job].name, miss.from, miss.to, period)
  })
    and (every j in 0..misses.size {
      every i in 0..j {
        misses[i].to <= misses[j].from or misses[j].to <= misses[i].from
      }
    })
    and account_for_all(misses, facts, period.from, period.to)
}

spec fn account_for_all(misses: [Miss], facts: Facts, from: Int, to: Int) -> Bool {
  misses.sum(miss => miss.unexplained) == Measure.unexplained.node_seconds(facts, from, to)
    and every second in from..to {
      if one_could_start(facts, second) {
        any miss in misses { miss.from <= second < miss.to }
      }
    }
}

// The largest is first, and then the earliest.
spec fn are_ranked(misses: [Miss]) -> Bool {
  every j in 0..misses.size {
    every i in 0..j {
      (ours, theirs) =
        (misses[i].unexplained + misses[i].held, misses[j].unexplained + misses[j].held)
      ours > theirs or (ours == theirs and misses[i].from < misses[j].from)
    }
  }
}

spec fn MissedStarts.is_cut_from(self, misses: [Miss], jobs: [NamedJob], paging: Paging) -> Bool {
  @count == misses.size
    and @missed_starts.size == min(max(@count - paging.offset, 0), paging.limit)
    and every index, missed in @missed_starts { missed.shows(misses[paging.offset + index], jobs) }
}

spec fn MissedStart.shows(self, miss: Miss, jobs: [NamedJob]) -> Bool {
  jobs.get(miss.job) is some(named)
    and named.proof_row.submission is some(submission)
    and (@job, @project, @node_count) == (named.name, submission.project, submission.node_count)
    and (@from.second, @to.second) == (miss.from, miss.to)
    and (@unexplained_node_seconds, @held_node_seconds) == (miss.unexplained, miss.held)
}

// The two reports agree, since each is true to the same facts.
pub proof fn missed_starts_add_up_to_the_breakdown(history: History, period: Period) {
  require facts_of(history).are_valid()
  claim if timeline_of(history, period) returns some(timeline)
      and ranked_misses(timeline) returns misses
      and breakdown_of(history, period) returns some(breakdown) {
    misses.sum(miss => miss.unexplained) == breakdown.categories.unexplained
  }
}

spec fn Miss.is_true_to(self, facts: Facts, jobs: [NamedJob]) -> Bool {
  jobs.get(@job) is some(named)
    and is_missed_throughout(facts, named.name, @from, @to, @unexplained, @held)
}

// The misses so far, in order of time. Two that touch have different jobs.
spec fn are_the_misses_between(
  misses: [Miss],
  facts: Facts,
  jobs: [NamedJob],
  from: Int,
  to: Int,
) -> Bool {
  (every miss in misses {
    from <= miss.from and miss.to <= to and miss.is_true_to(facts, jobs)
  })
    and (every j in 0..misses.size {
      every i in 0..j {
        misses[i].to < misses[j].from
          or (misses[i].to == misses[j].from and misses[i].job != misses[j].job)
      }
    })
    and account_for_all(misses, facts, from, to)
}

spec fn Watch.is_for(self, timeline: Timeline) -> Bool {
  are_in_order(@lineup.numbers, timeline.jobs)
    and knows_held(@floor, timeline.holds, job => @lineup.held_for(job))
}

// The floor and the lineup are as they should be in this second.
spec fn Watch.is_current(self, timeline: Timeline, second: Int) -> Bool {
  @is_for(timeline) and shows(self, timeline, second)
}

proof fn place_is_true(watch: Watch, timeline: Timeline, facts: Facts, second: Second, job: Size) {
  require timeline.is_true_to(facts),
    timeline.period.has(second),
    watch.is_current(timeline, second)
  require job < timeline.jobs.size

  spec name = timeline.jobs[job].name
  claim watch.lineup.places[job].held == nodes_held_for(facts, name, second)
  claim watch.lineup.places[job].wants
    == if is_ready(facts, name, second) { facts.job(name).submission?.node_count } else { none }

  held_is_true(watch.floor, timeline, facts, second, job)
  if watch.lineup.places[job].wants is some(node_count) {
    waiter = Waiter { node_count, job }
    prove places(timeline.waits, waiter, :ready, second) == 1
  } else {
    prove every wait in timeline.waits {
      if wait.waiter.job == job and wait.standing is :ready {
        places(timeline.waits, wait.waiter, :ready, second) == 0 and not wait.period.has(second)
      }
    }
  }
}

// The second belongs to this job or to none, and has this many nodes free and held for that job.
spec fn is_verdict(
  first: Size?,
  free: Int,
  held: Int,
  facts: Facts,
  jobs: [NamedJob],
  second: Int,
) -> Bool {
  job = first else return not one_could_start(facts, second)
  jobs.get(job) is some(named)
    and is_first_to_start(facts, named.name, second)
    and free == free_nodes(facts, second)
    and held == nodes_held_for(facts, named.name, second)
}

proof fn first_to_fit_is_true(
  watch: Watch,
  first: Size?,
  timeline: Timeline,
  facts: Facts,
  second: Second,
) {
  require timeline.is_true_to(facts),
    timeline.period.has(second),
    watch.is_current(timeline, second)
  require watch.lineup.is_first_to_fit(first, watch.floor.census.free)
  claim is_verdict(
    first,
    watch.floor.census.free,
    watch.lineup.held_for(first else 0),
    facts,
    timeline.jobs,
    second,
  )

  floor_is_judged_truly(watch.floor, timeline, facts, second)
  census_is_true(watch.floor, timeline, facts, second)
  prove every job, place in watch.lineup.places {
    place.held == nodes_held_for(facts, timeline.jobs[job].name, second)
      and place.would_fit(watch.floor.census.free)
        == could_start(facts, timeline.jobs[job].name, second)
  } by {
    place_is_true(watch, timeline, facts, second, job)
  }

  prove every name: Text {
    if could_start(facts, name, second) {
      any named in timeline.jobs { named.name == name }
    }
  }
}

proof fn steady_miss_is_true(miss: Miss, free: Int, held: Int, jobs: [NamedJob]) {
  require miss.from < miss.to
  require miss.unexplained == free * (miss.to - miss.from),
    miss.held == held * (miss.to - miss.from)
  claim every facts: Facts {
    if every second in miss.from..miss.to {
      is_verdict(miss.job, free, held, facts, jobs, second)
    } {
      miss.is_true_to(facts, jobs)
    }
  } by {
    name = jobs[miss.job].name
    steady_sum(miss.from, miss.to, second => free_nodes(facts, second), free)
    steady_sum(miss.from, miss.to, second => nodes_held_for(facts, name, second), held)
  }
}

proof fn steady_sum(from: Int, to: Int, amount: fn(Int) -> Int, each: Int) {
  require from <= to, every second in from..to { amount(second) == each }
  decreases to - from
  claim range_list(from, to).sum(amount) == each * (to - from)

  if from < to { steady_sum(from, to - 1, amount, each) }
}

// A second's free nodes are all unexplained, or none are.
proof fn unexplained_goes_on(facts: Facts, start: Int, from: Int, to: Int, could: Bool) {
  require start <= from <= to, every second in from..to { one_could_start(facts, second) == could }
  decreases to - from
  claim Measure.unexplained.node_seconds(facts, start, to)
      - Measure.unexplained.node_seconds(facts, start, from)
    == if could {
      range_list(from, to).sum(second => free_nodes(facts, second))
    } else {
      0
    }

  if from < to {
    unexplained_goes_on(facts, start, from, to - 1, could)
    prove Measure.unexplained.nodes_at(facts, to - 1)
      == if could { free_nodes(facts, to - 1) } else { 0 }
  }
}

proof fn nothing_is_missed(
  misses: [Miss],
  free: Int,
  held: Int,
  jobs: [NamedJob],
  start: Int,
  from: Int,
  to: Int,
) {
  require start <= from <= to
  claim every facts: Facts {
    if are_the_misses_between(misses, facts, jobs, start, from)
        and (every second in from..to { is_verdict(none, free, held, facts, jobs, second) }) {
      are_the_misses_between(misses, facts, jobs, start, to)
    }
  } by {
    unexplained_goes_on(facts, start, from, to, false)
  }
}

proof fn miss_begins(misses: [Miss], miss: Miss, jobs: [NamedJob], start: Int) {
  require not (misses.last() is some(last) and last.job == miss.job and last.to == miss.from)
  claim every facts: Facts {
    if start <= miss.from
        and are_the_misses_between(misses, facts, jobs, start, miss.from)
        and miss.is_true_to(facts, jobs) {
      are_the_misses_between(misses + [miss], facts, jobs, start, miss.to)
    }
  } by {
    unexplained_goes_on(facts, start, miss.from, miss.to, true)
  }
}

proof fn miss_goes_on(misses: [Miss], miss: Miss, joined: Miss, jobs: [NamedJob], start: Int) {
  require misses.last() is some(last)
    and last.to == miss.from
    and last.job == miss.job
    and (joined.from, joined.to, joined.job) == (last.from, miss.to, miss.job)
    and joined.unexplained == last.unexplained + miss.unexplained
    and joined.held == last.held + miss.held
  claim every facts: Facts {
    if start <= miss.from
        and are_the_misses_between(misses, facts, jobs, start, miss.from)
        and miss.is_true_to(facts, jobs) {
      are_the_misses_between(
        misses.with_item_at(misses.size - 1, joined),
        facts,
        jobs,
        start,
        miss.to,
      )
    }
  } by {
    unexplained_goes_on(facts, start, miss.from, miss.to, true)
    prove joined.is_true_to(facts, jobs)
  }
}

// A second belongs to one job, so a miss that could be longer would touch another of its job's.
proof fn misses_are_whole(misses: [Miss], timeline: Timeline, facts: Facts) {
  require timeline.is_true_to(facts)
  require are_the_misses_between(
    misses, facts, timeline.jobs, timeline.period.from, timeline.period.to,
  )
  claim are_all_the_misses(misses, facts, timeline.jobs, timeline.period)

  timeline.jobs_have_their_own_names(facts)
  prove every miss in misses {
    every second in timeline.period.from..timeline.period.to {
      if is_first_to_start(facts, timeline.jobs[miss.job].name, second) {
        any other in misses { other.from <= second < other.to and other.job == miss.job }
      }
    }
  } by {
    prove one_could_start(facts, second)
  }
}

proof fn order_does_not_matter(
  misses: [Miss],
  sorted: [Miss],
  facts: Facts,
  jobs: [NamedJob],
  period: Period,
) {
  require are_all_the_misses(misses, facts, jobs, period), is_permutation(sorted, misses)
  claim are_all_the_misses(sorted, facts, jobs, period)
}
