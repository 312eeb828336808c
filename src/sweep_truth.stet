// Why a sweep that has a second's marks counts that second as the facts say.
part of sweep

spec fn marks(floor: Floor, queue: Queue, mark: Mark) -> Int {
  match mark {
    :on_node(stake, node) => floor.copies(stake, node)
    :in_queue(waiter, standing) => Int(queue.has(waiter, standing))
  }
}

spec fn holds_for(stake: Stake?, waiter: Waiter, holds: [Hold]) -> Bool {
  stake is some(:hold(number)) and holds.get(number) is some(hold) and hold.waiter == waiter
}

// The queue knows how many nodes are counted as held for each job.
spec fn knows_held(floor: Floor, queue: Queue, holds: [Hold]) -> Bool {
  every waiter: Waiter { queue.held_for(waiter) == nodes_held(floor, waiter, holds) }
}

spec fn nodes_held(floor: Floor, waiter: Waiter, holds: [Hold]) -> Int {
  floor.nodes().count(pile => holds_for(winner(pile.stakes), waiter, holds))
}

spec fn is_job(stake: Stake?, job: Int) -> Bool { stake is some(:job(number)) and number == job }

spec fn nodes_won(floor: Floor, job: Int) -> Int {
  floor.nodes().count(pile => is_job(winner(pile.stakes), job))
}

// The floor and the queue are as they should be in this second.
spec fn shows(floor: Floor, queue: Queue, timeline: Timeline, facts: Facts, second: Int) -> Bool {
  timeline.is_true_to(facts)
    and timeline.period.has(second)
    and floor.nodes().size == timeline.node_count
    and knows_held(floor, queue, timeline.holds)
    and every mark: Mark { marks(floor, queue, mark) == timeline.marks_at(mark, second) }
}

// How many nodes the sweep counts toward a measure in each second.
spec fn rate(measure: Measure, floor: Floor, queue: Queue, jobs: [NamedJob]) -> Int {
  match measure {
    :conflicted => floor.census.conflicted
    :used_by(name) => if number_of(jobs, name) is some(job) { nodes_won(floor, job) } else { 0 }
    else => category_rate(measure, floor.census, queue)
  }
}

spec fn number_of(jobs: [NamedJob], name: Text) -> Int? {
  jobs.find_where(named => named.name == name)
}

spec fn category_rate(measure: Measure, census: Census, queue: Queue) -> Int {
  (is_starved, could_start) =
    (queue.is_starved(census.free), queue.any_would_fit(queue.ready, census.free))
  match measure {
    :running => census.running
    :down => census.down
    :reserved => census.reserved
    :held_for_large_job => census.held
    :no_demand => if queue.is_empty() { census.free } else { 0 }
    :too_few_nodes_free => if is_starved { census.free } else { 0 }
    :unexplained => if could_start { census.free } else { 0 }
    :jobs_blocked => if queue.is_empty() or is_starved or could_start { 0 } else { census.free }
    :conflicted | :used_by(_) => 0
  }
}

pub spec fn is_judged_truly(floor: Floor, timeline: Timeline, facts: Facts, second: Int) -> Bool {
  floor.nodes().size == facts.node_count and every index, pile in floor.nodes() {
    is_conflict(pile.stakes) == is_conflicted(facts, index + 1, second)
      and match winner(pile.stakes) {
        some(stake) => timeline.claim_for(stake) is some(named)
          and counted(facts, index + 1, second) == some(named)
        none => counted(facts, index + 1, second) is none
      }
  }
}

proof fn floor_is_judged_truly(
  floor: Floor,
  queue: Queue,
  timeline: Timeline,
  facts: Facts,
  second: Second,
) {
  require shows(floor, queue, timeline, facts, second)
  claim is_judged_truly(floor, timeline, facts, second)

  prove every index, pile in floor.nodes() {
    timeline.has_stakes(pile.stakes, index + 1, second)
  } by {
    prove every stake: Stake {
      marks(floor, queue, :on_node(stake, index + 1)) == pile.stakes.count_of(stake)
    }
  }

  right_stakes_are_judged_truly(floor, timeline, facts, second)
}

pub proof fn right_stakes_are_judged_truly(
  floor: Floor,
  timeline: Timeline,
  facts: Facts,
  second: Second,
) {
  require timeline.is_true_to(facts),
    timeline.period.has(second),
    floor.nodes().size == timeline.node_count
  require every index, pile in floor.nodes() { timeline.has_stakes(pile.stakes, index + 1, second) }
  claim is_judged_truly(floor, timeline, facts, second)

  prove every index, pile in floor.nodes() {
    is_conflict(pile.stakes) == is_conflicted(facts, index + 1, second)
      and match winner(pile.stakes) {
        some(stake) => timeline.claim_for(stake) is some(named)
          and counted(facts, index + 1, second) == some(named)
        none => counted(facts, index + 1, second) is none
      }
  } by {
    timeline.stakes_are_judged_truly(facts, pile.stakes, index + 1, second)
  }
}

pub proof fn same_nodes(nodes: [Pile], on_floor: fn(Pile) -> Bool, in_fact: fn(Int) -> Bool) {
  require every index, pile in nodes { on_floor(pile) == in_fact(index + 1) }
  claim nodes.count(on_floor) == range_list(1, nodes.size + 1).count(in_fact)

  if nodes.size > 0 { same_nodes(nodes[..nodes.size - 1], on_floor, in_fact) }
}

pub proof fn census_is_true(floor: Floor, timeline: Timeline, facts: Facts, second: Second) {
  require is_judged_truly(floor, timeline, facts, second)
  claim floor.census.free == free_nodes(facts, second)
  claim floor.census.down == Measure.down.nodes_at(facts, second)
  claim floor.census.running == Measure.running.nodes_at(facts, second)
  claim floor.census.reserved == Measure.reserved.nodes_at(facts, second)
  claim floor.census.held == Measure.held_for_large_job.nodes_at(facts, second)
  claim floor.census.conflicted == Measure.conflicted.nodes_at(facts, second)

  same_nodes(
    floor.nodes(),
    pile => is_conflict(pile.stakes),
    node => Measure.conflicted.applies(facts, node, second),
  )

  // Each use of a claimed node is one category.
  use_is_true(floor, facts, second, :down, :down)
  use_is_true(floor, facts, second, :running, :running)
  use_is_true(floor, facts, second, :reserved, :reserved)
  use_is_true(floor, facts, second, :held, :held_for_large_job)
}

proof fn use_is_true(floor: Floor, facts: Facts, second: Second, use: Use, measure: Measure) {
  require floor.nodes().size == facts.node_count
  require every index, pile in floor.nodes() {
    (use_for(winner(pile.stakes)) == use) == measure.applies(facts, index + 1, second)
  }

  claim nodes_in(floor.nodes(), use) == measure.nodes_at(facts, second)
}

pub proof fn jobs_have_their_own_names(timeline: Timeline, facts: Facts) {
  require timeline.is_true_to(facts)
  claim timeline.jobs.all_distinct(named => named.name)
}

proof fn charge_is_true(
  floor: Floor,
  timeline: Timeline,
  facts: Facts,
  second: Second,
  name: Text,
) {
  require timeline.is_true_to(facts), is_judged_truly(floor, timeline, facts, second)
  claim Measure.used_by(name).nodes_at(facts, second)
    == if number_of(timeline.jobs, name) is some(job) { nodes_won(floor, job) } else { 0 }

  jobs_have_their_own_names(timeline, facts)
  job = number_of(timeline.jobs, name) else -1
  same_nodes(
    floor.nodes(),
    pile => is_job(winner(pile.stakes), job),
    node => Measure.used_by(name).applies(facts, node, second),
  )
}

// Each job in the queue is waiting, and its held nodes are those that are held for it.
proof fn waiter_is_true(
  floor: Floor,
  queue: Queue,
  timeline: Timeline,
  facts: Facts,
  second: Second,
  waiter: Waiter,
  standing: Standing,
) {
  require shows(floor, queue, timeline, facts, second), queue.has(waiter, standing)
  claim stands_for(queue, waiter, standing, timeline.jobs, facts, second)

  floor_is_judged_truly(floor, queue, timeline, facts, second)
  jobs_have_their_own_names(timeline, facts)
  prove marks(floor, queue, :in_queue(waiter, standing)) == 1
  prove any wait in timeline.waits {
    wait.waiter == waiter and wait.standing == standing and wait.period.has(second)
  }

  name = timeline.jobs[waiter.job].name

  same_nodes(
    floor.nodes(),
    pile => holds_for(winner(pile.stakes), waiter, timeline.holds),
    node => is_held_for(facts, name, node, second),
  )
}

spec fn stands_for(
  queue: Queue,
  waiter: Waiter,
  standing: Standing,
  jobs: [NamedJob],
  facts: Facts,
  second: Int,
) -> Bool {
  jobs.get(waiter.job) is some(named)
    and is_waiting(facts.job(named.name), second)
    and (standing is :ready) == (blocked_on(facts, named.name, second) is none)
    and facts.job(named.name).submission?.node_count == some(waiter.node_count)
    and queue.held_for(waiter) == nodes_held_for(facts, named.name, second)
}

proof fn waiting_job_is_queued(
  floor: Floor,
  queue: Queue,
  timeline: Timeline,
  facts: Facts,
  second: Second,
  name: Text,
) {
  require shows(floor, queue, timeline, facts, second), is_waiting(facts.job(name), second)
  claim any waiter: Waiter {
    (queue.has(waiter, :ready) or queue.has(waiter, :blocked))
      and timeline.jobs.get(waiter.job)?.name == some(name)
  }

  prove any wait in timeline.waits {
    timeline.jobs.get(wait.waiter.job)?.name == some(name) and wait.period.has(second)
  }

  prove every wait in timeline.waits {
    if wait.period.has(second) {
      marks(floor, queue, :in_queue(wait.waiter, wait.standing)) > 0
    }
  }
}

proof fn queue_is_true(
  floor: Floor,
  queue: Queue,
  timeline: Timeline,
  facts: Facts,
  second: Second,
) {
  require shows(floor, queue, timeline, facts, second)

  spec free = free_nodes(facts, second)
  claim queue.is_empty() == not jobs_are_waiting(facts, second)
  claim queue.any_would_fit(queue.ready, free) == one_could_start(facts, second)
  claim (queue.ready.entries().size > 0) == one_is_ready(facts, second)
  claim (queue.any_would_fit(queue.ready, free) or queue.any_would_fit(queue.blocked, free))
    == one_would_fit(facts, second)

  prove every entry in queue.ready.entries() {
    stands_for(queue, entry.key, :ready, timeline.jobs, facts, second)
  } by {
    waiter_is_true(floor, queue, timeline, facts, second, entry.key, :ready)
  }

  prove every entry in queue.blocked.entries() {
    stands_for(queue, entry.key, :blocked, timeline.jobs, facts, second)
  } by {
    waiter_is_true(floor, queue, timeline, facts, second, entry.key, :blocked)
  }

  prove every name: Text {
    if is_waiting(facts.job(name), second) {
      (any entry in queue.ready.entries() { timeline.jobs.get(entry.key.job)?.name == some(name) })
        or any entry in queue.blocked.entries() {
          timeline.jobs.get(entry.key.job)?.name == some(name)
        }
    }
  } by {
    waiting_job_is_queued(floor, queue, timeline, facts, second, name)
  }
}

proof fn rate_is_true(
  floor: Floor,
  queue: Queue,
  timeline: Timeline,
  facts: Facts,
  second: Second,
  measure: Measure,
) {
  require shows(floor, queue, timeline, facts, second)
  claim rate(measure, floor, queue, timeline.jobs) == measure.nodes_at(facts, second)

  floor_is_judged_truly(floor, queue, timeline, facts, second)
  census_is_true(floor, timeline, facts, second)
  match measure {
    :used_by(name) => charge_is_true(floor, timeline, facts, second, name)
    :no_demand | :jobs_blocked | :too_few_nodes_free | :unexplained =>
      queue_is_true(floor, queue, timeline, facts, second)
    else => {}
  }
}

// What a job has been charged for the time that has passed.
spec fn Sweep.charged(self, job: Int) -> Int {
  (@used.get(job) else 0) - nodes_won(@floor, job) * (@period.to - @now)
}

spec fn Sweep.amount(self, measure: Measure, jobs: [NamedJob]) -> Int {
  match measure {
    :conflicted => @conflicted
    :used_by(name) => if number_of(jobs, name) is some(job) { @charged(job) } else { 0 }
    else => @categories.amount(measure)
  }
}

spec fn Sweep.is_true_to(self, facts: Facts, jobs: [NamedJob]) -> Bool {
  every measure: Measure {
    @amount(measure, jobs) == measure.node_seconds(facts, @period.from, @now)
  }
}

// Crossing an edge takes no time, so it changes no charge.
spec fn Sweep.keeps_accounts_of(self, before: Sweep, holds: [Hold]) -> Bool {
  @floor.nodes().size == before.floor.nodes().size
    and @used.size == before.used.size
    and (every job in 0..@used.size { @charged(job) == before.charged(job) })
    and if knows_held(before.floor, before.queue, holds) { knows_held(@floor, @queue, holds) }
}

spec fn Sweep.has_crossed(self, edges: [Edge], done: Int, timeline: Timeline) -> Bool {
  0 <= done <= edges.size
    and @period == timeline.period
    and @period.from <= @now <= @period.to
    and @floor.nodes().size == timeline.node_count
    and @used.size == timeline.jobs.size
    and knows_held(@floor, @queue, timeline.holds)
    and (every index in 0..done { edges[index].second <= @now })
    and every mark: Mark {
      marks(@floor, @queue, mark) == timeline.net(edges[..done], mark)
    }
}

proof fn time_passes_truly(
  before: Sweep,
  after: Sweep,
  timeline: Timeline,
  edges: [Edge],
  done: Int,
) {
  require timeline.is_replayed_by(edges), before.has_crossed(edges, done, timeline)
  require before.now <= after.now <= timeline.period.to, after.period == before.period
  require done == edges.size or after.now <= edges[done].second
  require every measure: Measure {
    after.amount(measure, timeline.jobs) - before.amount(measure, timeline.jobs)
      == rate(measure, before.floor, before.queue, timeline.jobs) * (after.now - before.now)
  }

  claim every facts: Facts {
    if timeline.is_true_to(facts) and before.is_true_to(facts, timeline.jobs) {
      after.is_true_to(facts, timeline.jobs)
    }
  } by {
    prove every second in before.now..after.now {
      shows(before.floor, before.queue, timeline, facts, second)
    } by {
      prove are_due(edges, done, second)
    }

    prove every measure: Measure {
      after.amount(measure, timeline.jobs)
        == measure.node_seconds(facts, timeline.period.from, after.now)
    } by {
      steady_seconds_add_up(before, timeline, facts, measure, after.now)
    }
  }
}

proof fn steady_seconds_add_up(
  sweep: Sweep,
  timeline: Timeline,
  facts: Facts,
  measure: Measure,
  to: Second,
) {
  require timeline.period.from <= sweep.now <= to
  require every second in sweep.now..to { shows(sweep.floor, sweep.queue, timeline, facts, second) }
  decreases to - sweep.now
  claim measure.node_seconds(facts, timeline.period.from, to)
      - measure.node_seconds(facts, timeline.period.from, sweep.now)
    == rate(measure, sweep.floor, sweep.queue, timeline.jobs) * (to - sweep.now)

  if to > sweep.now {
    steady_seconds_add_up(sweep, timeline, facts, measure, to - 1)
    rate_is_true(sweep.floor, sweep.queue, timeline, facts, to - 1, measure)
  }
}

// What the first jobs' charges add to a project.
pub spec fn charged_to(project: Text?, jobs: [NamedJob], used: [Int], done: Int) -> Int {
  range_list(0, done)
    .sum(
      number => if jobs.get(number) is some(named)
          and named.proof_row.submission?.project == project {
        used.get(number) else 0
      } else {
        0
      }
    )
}

pub proof fn Account.charges_project_truly(self, timeline: Timeline, facts: Facts, project: Text?) {
  require timeline.is_true_to(facts), @is_true_to(facts, timeline)
  claim charged_to(project, timeline.jobs, @used, timeline.jobs.size)
    == project_used(facts, project, timeline.period)

  timeline.has_the_jobs_in(facts, project)
  prove every done in 0..timeline.jobs.size + 1 {
    charged_to(project, timeline.jobs, @used, done)
      == names_in(timeline.jobs[..done], project).sum(job => job_used(facts, job, timeline.period))
  }
}
