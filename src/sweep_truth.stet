// Why a sweep that has a second's marks counts that second as the facts say.
part of sweep

// The queue knows a job by its number and by how many nodes it asked for.
spec fn queue_knows_held(floor: Floor, queue: Queue, timeline: Timeline) -> Bool {
  knows_held(
    floor,
    timeline.holds,
    job => if timeline.jobs.get(job)?.submission is some(submission) {
      queue.held_for(Waiter { node_count: submission.node_count, job })
    } else {
      0
    },
  )
}

spec fn is_job(stake: Stake?, job: Int) -> Bool { stake is some(:job(number)) and number == job }

spec fn nodes_won(floor: Floor, job: Int) -> Int {
  floor.nodes().count(pile => is_job(winner(pile.stakes), job))
}

// The floor and the queue are as they should be in this second.
spec fn are_current(
  floor: Floor,
  queue: Queue,
  timeline: Timeline,
  facts: Facts,
  second: Int,
) -> Bool {
  timeline.is_true_to(facts)
    and timeline.period.has(second)
    and has_the_stakes(floor, timeline, second)
    and queue_knows_held(floor, queue, timeline)
    and every waiter: Waiter {
      every standing: Standing {
        Int(queue.has(waiter, standing)) == places(timeline.waits, waiter, standing, second)
      }
    }
}

// How many nodes the sweep counts toward a measure in each second.
spec fn rate(measure: Measure, floor: Floor, queue: Queue, jobs: [NamedJob]) -> Int {
  match measure {
    :conflicted => floor.census.conflicted
    :used_by(name) => if number_of(jobs, name) is some(job) { nodes_won(floor, job) } else { 0 }
    else => category_rate(measure, floor.census, queue)
  }
}

spec fn number_of(jobs: [NamedJob], name: Text) -> Int? {
  jobs.find_where(named => named.name == name)
}

spec fn category_rate(measure: Measure, census: Census, queue: Queue) -> Int {
  (is_starved, could_start) =
    (queue.is_starved(census.free), queue.any_would_fit(queue.ready, census.free))
  match measure {
    :running => census.running
    :down => census.down
    :reserved => census.reserved
    :held_for_large_job => census.held
    :no_demand => if queue.is_empty() { census.free } else { 0 }
    :too_few_nodes_free => if is_starved { census.free } else { 0 }
    :unexplained => if could_start { census.free } else { 0 }
    :jobs_blocked => if queue.is_empty() or is_starved or could_start { 0 } else { census.free }
    :conflicted | :used_by(_) => 0
  }
}

proof fn charge_is_true(
  floor: Floor,
  timeline: Timeline,
  facts: Facts,
  second: Second,
  name: Text,
) {
  require timeline.is_true_to(facts), is_judged_truly(floor, timeline, facts, second)
  claim Measure.used_by(name).nodes_at(facts, second)
    == if number_of(timeline.jobs, name) is some(job) { nodes_won(floor, job) } else { 0 }

  timeline.jobs_have_their_own_names(facts)
  job = number_of(timeline.jobs, name) else -1
  same_nodes(
    floor.nodes(),
    pile => is_job(winner(pile.stakes), job),
    node => Measure.used_by(name).applies(facts, node, second),
  )
}

// Each job in the queue is waiting, and its held nodes are those that are held for it.
proof fn waiter_is_true(
  floor: Floor,
  queue: Queue,
  timeline: Timeline,
  facts: Facts,
  second: Second,
  waiter: Waiter,
  standing: Standing,
) {
  require are_current(floor, queue, timeline, facts, second), queue.has(waiter, standing)
  claim stands_for(queue, waiter, standing, timeline.jobs, facts, second)

  prove any wait in timeline.waits {
    wait.waiter == waiter and wait.standing == standing and wait.period.has(second)
  }

  held_is_true(floor, timeline, facts, second, waiter.job)
}

spec fn stands_for(
  queue: Queue,
  waiter: Waiter,
  standing: Standing,
  jobs: [NamedJob],
  facts: Facts,
  second: Int,
) -> Bool {
  jobs.get(waiter.job) is some(named)
    and is_waiting(facts.job(named.name), second)
    and (standing is :ready) == (blocked_on(facts, named.name, second) is none)
    and facts.job(named.name).submission?.node_count == some(waiter.node_count)
    and queue.held_for(waiter) == nodes_held_for(facts, named.name, second)
}

proof fn waiting_job_is_queued(
  floor: Floor,
  queue: Queue,
  timeline: Timeline,
  facts: Facts,
  second: Second,
  name: Text,
) {
  require are_current(floor, queue, timeline, facts, second), is_waiting(facts.job(name), second)
  claim any waiter: Waiter {
    (queue.has(waiter, :ready) or queue.has(waiter, :blocked))
      and timeline.jobs.get(waiter.job)?.name == some(name)
  }

  prove any wait in timeline.waits {
    timeline.jobs.get(wait.waiter.job)?.name == some(name) and wait.period.has(second)
  }

  prove every wait in timeline.waits {
    if wait.period.has(second) {
      places(timeline.waits, wait.waiter, wait.standing, second) > 0
        and queue.has(wait.waiter, wait.standing)
    }
  }
}

proof fn queue_is_true(
  floor: Floor,
  queue: Queue,
  timeline: Timeline,
  facts: Facts,
  second: Second,
) {
  require are_current(floor, queue, timeline, facts, second)

  spec free = free_nodes(facts, second)
  claim queue.is_empty() == not jobs_are_waiting(facts, second)
  claim queue.any_would_fit(queue.ready, free) == one_could_start(facts, second)
  claim (queue.ready.entries().size > 0) == one_is_ready(facts, second)
  claim (queue.any_would_fit(queue.ready, free) or queue.any_would_fit(queue.blocked, free))
    == one_would_fit(facts, second)

  prove every entry in queue.ready.entries() {
    stands_for(queue, entry.key, :ready, timeline.jobs, facts, second)
  } by {
    waiter_is_true(floor, queue, timeline, facts, second, entry.key, :ready)
  }

  prove every entry in queue.blocked.entries() {
    stands_for(queue, entry.key, :blocked, timeline.jobs, facts, second)
  } by {
    waiter_is_true(floor, queue, timeline, facts, second, entry.key, :blocked)
  }

  prove every name: Text {
    if is_waiting(facts.job(name), second) {
      (any entry in queue.ready.entries() { timeline.jobs.get(entry.key.job)?.name == some(name) })
        or any entry in queue.blocked.entries() {
          timeline.jobs.get(entry.key.job)?.name == some(name)
        }
    }
  } by {
    waiting_job_is_queued(floor, queue, timeline, facts, second, name)
  }
}

proof fn rate_is_true(
  floor: Floor,
  queue: Queue,
  timeline: Timeline,
  facts: Facts,
  second: Second,
  measure: Measure,
) {
  require are_current(floor, queue, timeline, facts, second)
  claim rate(measure, floor, queue, timeline.jobs) == measure.nodes_at(facts, second)

  floor_is_judged_truly(floor, timeline, facts, second)
  census_is_true(floor, timeline, facts, second)
  match measure {
    :used_by(name) => charge_is_true(floor, timeline, facts, second, name)
    :no_demand | :jobs_blocked | :too_few_nodes_free | :unexplained =>
      queue_is_true(floor, queue, timeline, facts, second)
    else => {}
  }
}

// What a job has been charged for the time that has passed.
spec fn Sweep.charged(self, job: Int) -> Int {
  (@used.get(job) else 0) - nodes_won(@floor, job) * (@period.to - @now)
}

spec fn Sweep.amount(self, measure: Measure, jobs: [NamedJob]) -> Int {
  match measure {
    :conflicted => @conflicted
    :used_by(name) => if number_of(jobs, name) is some(job) { @charged(job) } else { 0 }
    else => @categories.amount(measure)
  }
}

spec fn Sweep.has_counted(self, timeline: Timeline, facts: Facts) -> Bool {
  @period == timeline.period
    and @used.size == timeline.jobs.size
    and queue_knows_held(@floor, @queue, timeline)
    and every measure: Measure {
      @amount(measure, timeline.jobs) == measure.node_seconds(facts, @period.from, @now)
    }
}

proof fn time_passes_truly(before: Sweep, after: Sweep, timeline: Timeline, facts: Facts) {
  require timeline.is_true_to(facts), before.has_counted(timeline, facts)
  require timeline.period.from <= before.now <= after.now <= timeline.period.to
  require every second in before.now..after.now { shows(before, timeline, second) }
  require every measure: Measure {
    after.amount(measure, timeline.jobs) - before.amount(measure, timeline.jobs)
      == rate(measure, before.floor, before.queue, timeline.jobs) * (after.now - before.now)
  }

  claim every measure: Measure {
    after.amount(measure, timeline.jobs)
      == measure.node_seconds(facts, timeline.period.from, after.now)
  } by {
    steady_seconds_add_up(before, timeline, facts, measure, after.now)
  }
}

proof fn steady_seconds_add_up(
  sweep: Sweep,
  timeline: Timeline,
  facts: Facts,
  measure: Measure,
  to: Second,
) {
  require timeline.period.from <= sweep.now <= to
  require every second in sweep.now..to {
    are_current(sweep.floor, sweep.queue, timeline, facts, second)
  }

  decreases to - sweep.now
  claim measure.node_seconds(facts, timeline.period.from, to)
      - measure.node_seconds(facts, timeline.period.from, sweep.now)
    == rate(measure, sweep.floor, sweep.queue, timeline.jobs) * (to - sweep.now)

  if to > sweep.now {
    steady_seconds_add_up(sweep, timeline, facts, measure, to - 1)
    rate_is_true(sweep.floor, sweep.queue, timeline, facts, to - 1, measure)
  }
}

// What the first jobs' charges add to a project.
pub spec fn charged_to(project: Text?, jobs: [NamedJob], used: [Int], done: Int) -> Int {
  range_list(0, done)
    .sum(
      number => if jobs.get(number) is some(named)
          and named.proof_row.submission?.project == project {
        used.get(number) else 0
      } else {
        0
      }
    )
}

pub proof fn Account.charges_project_truly(self, timeline: Timeline, facts: Facts, project: Text?) {
  require timeline.is_true_to(facts), @is_true_to(facts, timeline)
  claim charged_to(project, timeline.jobs, @used, timeline.jobs.size)
    == project_used(facts, project, timeline.period)

  timeline.has_the_jobs_in(facts, project)
  prove every done in 0..timeline.jobs.size + 1 {
    charged_to(project, timeline.jobs, @used, done)
      == names_in(timeline.jobs[..done], project).sum(job => job_used(facts, job, timeline.period))
  }
}
