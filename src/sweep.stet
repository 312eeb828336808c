// The replay behind the breakdown and the leaders' reports. It puts each node-second in one
// category.
part sweep_truth

import json { Json }
import ./facts { Facts }
import ./floor { Census, Floor, Stake, Turn, winner }
import ./floor_truth {
  census_is_true, floor_is_judged_truly, has_the_stakes, held_is_true, is_judged_truly, knows_held,
  recount_held, same_nodes,
}
import ./meaning { blocked_on, is_waiting }
import ./measures {
  Measure, free_nodes, job_used, jobs_are_waiting, nodes_held_for, one_could_start, one_is_ready,
  one_would_fit, project_used,
}
import ./named_jobs { NamedJob }
import ./nodes { Span }
import ./periods { Period, Second }
import ./queue { Queue, Standing, Waiter }
import ./replay { Replay, replay, shows }
import ./runs { is_even, recount }
import ./timeline { Timeline, Wait, names_in, places }

pub type NodeTime = Int where it >= 0

// These are node-seconds, except in a breakdown that has been rounded to node-hours.
pub data Categories is Json {
  running: NodeTime = 0,
  down: NodeTime = 0,
  reserved: NodeTime = 0,
  no_demand: NodeTime = 0,
  held_for_large_job: NodeTime = 0,
  jobs_blocked: NodeTime = 0,
  too_few_nodes_free: NodeTime = 0,
  unexplained: NodeTime = 0,
}

pub spec fn Categories.total(self) -> Int {
  @running
    + @down
    + @reserved
    + @no_demand
    + @held_for_large_job
    + @jobs_blocked
    + @too_few_nodes_free
    + @unexplained
}

// This is 0 for a measure that isn't a category.
spec fn Categories.amount(self, measure: Measure) -> Int {
  match measure {
    :running => @running
    :down => @down
    :reserved => @reserved
    :no_demand => @no_demand
    :held_for_large_job => @held_for_large_job
    :jobs_blocked => @jobs_blocked
    :too_few_nodes_free => @too_few_nodes_free
    :unexplained => @unexplained
    :conflicted | :used_by(_) => 0
  }
}

pub spec fn Categories.are_true_to(self, facts: Facts, period: Period) -> Bool {
  Period { from, to } = period
  @running == Measure.running.node_seconds(facts, from, to)
    and @down == Measure.down.node_seconds(facts, from, to)
    and @reserved == Measure.reserved.node_seconds(facts, from, to)
    and @no_demand == Measure.no_demand.node_seconds(facts, from, to)
    and @held_for_large_job == Measure.held_for_large_job.node_seconds(facts, from, to)
    and @jobs_blocked == Measure.jobs_blocked.node_seconds(facts, from, to)
    and @too_few_nodes_free == Measure.too_few_nodes_free.node_seconds(facts, from, to)
    and @unexplained == Measure.unexplained.node_seconds(facts, from, to)
}

// Adds some seconds in which nothing changed.
fn Categories.add(edit self, census: Census, queue: Queue, seconds: Size) {
  claim @total()
    == (old self).total()
      + (census.down + census.running + census.reserved + census.held + census.free) * seconds
  claim @running == old @running + census.running * seconds
  claim @too_few_nodes_free - old @too_few_nodes_free
    == if queue.is_starved(census.free) { census.free * seconds } else { 0 }
  claim every measure: Measure {
    @amount(measure) == (old self).amount(measure) + category_rate(measure, census, queue) * seconds
  }

  @running += census.running * seconds
  @down += census.down * seconds
  @reserved += census.reserved * seconds
  @held_for_large_job += census.held * seconds
  free = census.free * seconds
  match queue.idle_cause(census.free) {
    :no_demand => @no_demand += free
    :jobs_blocked => @jobs_blocked += free
    :too_few_nodes_free => @too_few_nodes_free += free
    :unexplained => @unexplained += free
  }
}

pub data Account {
  categories: Categories,
  conflicted: NodeTime,  // These are also in one of the categories.
  used: List<Int>,       // the node-seconds that are charged to each of the timeline's jobs
}

pub spec fn Account.is_true_to(self, facts: Facts, timeline: Timeline) -> Bool {
  Period { from, to } = timeline.period
  @categories.are_true_to(facts, timeline.period)
    and @conflicted == Measure.conflicted.node_seconds(facts, from, to)
    and @used.size == timeline.jobs.size
    and every number, named in timeline.jobs {
      @used[number] == Measure.used_by(named.name).node_seconds(facts, from, to)
    }
}

pub fn account_for(timeline: Timeline) -> Account {
  // Nothing is left out or counted twice.
  claim result.categories.total()
    == timeline.node_count * (timeline.period.to - timeline.period.from)

  // Jobs are charged for exactly the time that nodes were running, even if they overlapped.
  claim result.used.size == timeline.jobs.size and result.used.sum() == result.categories.running

  // Each number is what looking at every node in every second would give.
  claim every facts: Facts {
    if timeline.is_true_to(facts) { result.is_true_to(facts, timeline) }
  }

  var sweep = Sweep {
    period: timeline.period,
    now: timeline.period.from,
    floor: Floor(timeline.node_count),
    queue: Queue(),
    used: List.filled(timeline.jobs.size, 0),
  }

  prove queue_knows_held(sweep.floor, sweep.queue, timeline)
  prove every job in 0..sweep.used.size { sweep.charged(job) == 0 }
  replay(edit sweep, timeline)

  prove every facts: Facts {
    if timeline.is_true_to(facts) {
      every number, named in timeline.jobs {
        sweep.used[number] == sweep.amount(:used_by(named.name), timeline.jobs)
      }
    }
  } by {
    timeline.jobs_have_their_own_names(facts)
  }

  Account { categories: sweep.categories, conflicted: sweep.conflicted, used: sweep.used }
}

// A job that gets a node is charged for it to the end of the period, and refunded the rest when it
// loses it. So passing time needn't visit the jobs that are running.
type Sweep {
  period: Period,
  now: Second,
  floor: Floor,
  queue: Queue,
  used: List<Int>,
  categories: Categories = Categories {},
  conflicted: NodeTime = 0,
}
  claim @categories.total() == @floor.nodes().size * (@now - @period.from)
  claim @used.sum() == @categories.running + @floor.census.running * (@period.to - @now)
  // No step blames too few free nodes unless a ready job was waiting and no job would fit.
  claim every method {
    @categories.too_few_nodes_free == (old @categories).too_few_nodes_free
      or (old @queue).is_starved((old @floor).census.free)
  }

Sweep is Replay {
  fn floor(self) -> read Floor { @floor }
  fn now(self) -> Second { @now }
  spec fn tracks(_standing: Standing) -> Bool { true }

  spec fn has_queued(self, waiter: Waiter, standing: Standing) -> Bool {
    @queue.has(waiter, standing)
  }

  spec fn is_true_to(self, timeline: Timeline, facts: Facts) -> Bool {
    @has_counted(timeline, facts)
  }

  fn advance_to(edit self, second: Second, timeline: Timeline) {
    if second == @now { return }
    spec before = self
    @count_to(second)
    prove every facts: Facts {
      if timeline.is_true_to(facts)
          and before.has_counted(timeline, facts)
          and (every between in before.now..second { shows(before, timeline, between) }) {
        @has_counted(timeline, facts)
      }
    } by {
      time_passes_truly(before, self, timeline, facts)
    }
  }

  fn change_wait(edit self, wait: Wait, turn: Turn) {
    match turn {
      :begins => @queue.join(wait.waiter, wait.standing)
      :ends => @queue.leave(wait.waiter, wait.standing)
    }
  }

  fn change_run(edit self, run: Span, stake: Stake, turn: Turn, timeline: Timeline) {
    @hand_over(run, stake, turn, timeline)
  }
}

inline fn Sweep.count_to(edit self, second: Second) {
  require @now <= second <= @period.to
  claim every measure: Measure {
    @categories.amount(measure) - (old @categories).amount(measure)
      == category_rate(measure, @floor.census, @queue) * (second - old @now)
  }

  claim @conflicted - old @conflicted == @floor.census.conflicted * (second - old @now)
  claim @now == second
  claim every job in 0..@used.size {
    @charged(job) - (old self).charged(job) == nodes_won(@floor, job) * (second - old @now)
  }

  seconds = second - @now
  @categories.add(@floor.census, @queue, seconds)
  @conflicted += @floor.census.conflicted * seconds
  @now = second
}

fn Sweep.hand_over(edit self, run: Span, stake: Stake, turn: Turn, timeline: Timeline) {
  proved require is_even(@floor.nodes(), run)
  claim @floor.follows(old @floor, stake, turn, run.first, run.last + 1)

  // This takes no time, so it changes no charge.
  claim @used.size == (old @used).size
    and every job in 0..@used.size { @charged(job) == (old self).charged(job) }
  claim every facts: Facts {
    if timeline.is_true_to(facts) and queue_knows_held(old @floor, old @queue, timeline) {
      queue_knows_held(@floor, @queue, timeline)
    }
  }

  spec before = @floor
  handover = @floor.change(run, stake, turn)
  prove every job: Int {
    nodes_won(@floor, job) - nodes_won(before, job)
      == run.gain(is_job(handover.from, job), is_job(handover.to, job))
  } by {
    recount(@floor.nodes(), before.nodes(), run, pile => is_job(winner(pile.stakes), job))
  }

  proof recount_held(@floor, before, run, timeline.holds)
  node_seconds_left = run.size() * (@period.to - @now)
  match handover.from {
    some(:job(job)) => @used[job] -= node_seconds_left
    some(:hold(hold)) => @queue.add_held(timeline.holds[hold].waiter, -run.size())
    some(:failure | :reservation(_)) | none => {}
  }

  match handover.to {
    some(:job(job)) => @used[job] += node_seconds_left
    some(:hold(hold)) => @queue.add_held(timeline.holds[hold].waiter, run.size())
    some(:failure | :reservation(_)) | none => {}
  }
}
