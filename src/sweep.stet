// Replays a timeline from edge to edge, and puts each node-second in one category.
part sweep_truth

import json { Json }
import ./facts { Facts, goes_forward, is_around }
import ./floor { Census, Floor, Pile, Stake, Turn, Use, is_conflict, nodes_in, use_for, winner }
import ./meaning { blocked_on, counted, is_conflicted, is_waiting }
import ./measures {
  Measure, free_nodes, is_held_for, job_used, jobs_are_waiting, nodes_held_for, one_could_start,
  one_is_ready, one_would_fit, project_used,
}
import ./named_jobs { NamedJob }
import ./nodes { NodeId, Span, includes }
import ./periods { Period, Second }
import ./queue { Queue, Standing, Waiter }
import ./runs { is_even, recount }
import ./timeline { Edge, Hold, Mark, Timeline, are_due, names_in }

pub type NodeTime = Int where it >= 0

// These are node-seconds, except in a breakdown that has been rounded to node-hours.
pub data Categories is Json {
  running: NodeTime = 0,
  down: NodeTime = 0,
  reserved: NodeTime = 0,
  no_demand: NodeTime = 0,
  held_for_large_job: NodeTime = 0,
  jobs_blocked: NodeTime = 0,
  too_few_nodes_free: NodeTime = 0,
  unexplained: NodeTime = 0,
}

pub spec fn Categories.total(self) -> Int {
  @running
    + @down
    + @reserved
    + @no_demand
    + @held_for_large_job
    + @jobs_blocked
    + @too_few_nodes_free
    + @unexplained
}

// This is 0 for a measure that isn't a category.
spec fn Categories.amount(self, measure: Measure) -> Int {
  match measure {
    :running => @running
    :down => @down
    :reserved => @reserved
    :no_demand => @no_demand
    :held_for_large_job => @held_for_large_job
    :jobs_blocked => @jobs_blocked
    :too_few_nodes_free => @too_few_nodes_free
    :unexplained => @unexplained
    :conflicted | :used_by(_) => 0
  }
}

pub spec fn Categories.are_true_to(self, facts: Facts, period: Period) -> Bool {
  Period { from, to } = period
  @running == Measure.running.node_seconds(facts, from, to)
    and @down == Measure.down.node_seconds(facts, from, to)
    and @reserved == Measure.reserved.node_seconds(facts, from, to)
    and @no_demand == Measure.no_demand.node_seconds(facts, from, to)
    and @held_for_large_job == Measure.held_for_large_job.node_seconds(facts, from, to)
    and @jobs_blocked == Measure.jobs_blocked.node_seconds(facts, from, to)
    and @too_few_nodes_free == Measure.too_few_nodes_free.node_seconds(facts, from, to)
    and @unexplained == Measure.unexplained.node_seconds(facts, from, to)
}

// Adds some seconds in which nothing changed.
fn Categories.add(edit self, census: Census, queue: Queue, seconds: Size) {
  claim @total()
    == (old self).total()
      + (census.down + census.running + census.reserved + census.held + census.free) * seconds
  claim @running == old @running + census.running * seconds
  claim @too_few_nodes_free - old @too_few_nodes_free
    == if queue.is_starved(census.free) { census.free * seconds } else { 0 }
  claim every measure: Measure {
    @amount(measure) == (old self).amount(measure) + category_rate(measure, census, queue) * seconds
  }

  @running += census.running * seconds
  @down += census.down * seconds
  @reserved += census.reserved * seconds
  @held_for_large_job += census.held * seconds
  free = census.free * seconds
  match queue.idle_cause(census.free) {
    :no_demand => @no_demand += free
    :jobs_blocked => @jobs_blocked += free
    :too_few_nodes_free => @too_few_nodes_free += free
    :unexplained => @unexplained += free
  }
}

pub data Account {
  categories: Categories,
  conflicted: NodeTime,  // These are also in one of the categories.
  used: List<Int>,       // the node-seconds that are charged to each of the timeline's jobs
}

pub spec fn Account.is_true_to(self, facts: Facts, timeline: Timeline) -> Bool {
  Period { from, to } = timeline.period
  @categories.are_true_to(facts, timeline.period)
    and @conflicted == Measure.conflicted.node_seconds(facts, from, to)
    and @used.size == timeline.jobs.size
    and every number, named in timeline.jobs {
      @used[number] == Measure.used_by(named.name).node_seconds(facts, from, to)
    }
}

pub fn account_for(timeline: Timeline) -> Account {
  // Nothing is left out or counted twice.
  claim result.categories.total()
    == timeline.node_count * (timeline.period.to - timeline.period.from)

  // Jobs are charged for exactly the time that nodes were running, even if they overlapped.
  claim result.used.size == timeline.jobs.size and result.used.sum() == result.categories.running

  // Each number is what looking at every node in every second would give.
  claim every facts: Facts {
    if timeline.is_true_to(facts) { result.is_true_to(facts, timeline) }
  }

  var sweep = Sweep {
    period: timeline.period,
    now: timeline.period.from,
    floor: Floor(timeline.node_count),
    queue: Queue(),
    used: List.filled(timeline.jobs.size, 0),
  }

  edges = timeline.edges()
  for done, edge in edges {
    invariant sweep.has_crossed(edges, done, timeline)
    invariant every facts: Facts {
      if timeline.is_true_to(facts) { sweep.is_true_to(facts, timeline.jobs) }
    }

    spec earlier = sweep
    if edge.second != sweep.now { sweep.advance_to(edge.second) }
    proof time_passes_truly(earlier, sweep, timeline, edges, done)
    sweep.cross(edge, timeline)
  }

  spec earlier = sweep
  sweep.advance_to(timeline.period.to)
  proof time_passes_truly(earlier, sweep, timeline, edges, edges.size)
  prove every facts: Facts {
    if timeline.is_true_to(facts) {
      every number, named in timeline.jobs {
        sweep.used[number] == sweep.amount(:used_by(named.name), timeline.jobs)
      }
    }
  } by {
    jobs_have_their_own_names(timeline, facts)
  }

  Account { categories: sweep.categories, conflicted: sweep.conflicted, used: sweep.used }
}

// A job that gets a node is charged for it to the end of the period, and refunded the rest when it
// loses it. So passing time needn't visit the jobs that are running.
type Sweep {
  period: Period,
  now: Second,
  floor: Floor,
  queue: Queue,
  used: List<Int>,
  categories: Categories = Categories {},
  conflicted: NodeTime = 0,
}
  claim @categories.total() == @floor.nodes().size * (@now - @period.from)
  claim @used.sum() == @categories.running + @floor.census.running * (@period.to - @now)
  // No step blames too few free nodes unless a ready job was waiting and no job would fit.
  claim every method {
    @categories.too_few_nodes_free == (old @categories).too_few_nodes_free
      or (old @queue).is_starved((old @floor).census.free)
  }

fn Sweep.advance_to(edit self, second: Second) {
  require @now <= second <= @period.to
  claim every measure: Measure {
    @categories.amount(measure) - (old @categories).amount(measure)
      == category_rate(measure, @floor.census, @queue) * (second - old @now)
  }

  claim @conflicted - old @conflicted == @floor.census.conflicted * (second - old @now)
  claim @now == second
  claim every job in 0..@used.size {
    @charged(job) - (old self).charged(job) == nodes_won(@floor, job) * (second - old @now)
  }

  seconds = second - @now
  @categories.add(@floor.census, @queue, seconds)
  @conflicted += @floor.census.conflicted * seconds
  @now = second
}

fn Sweep.cross(edit self, edge: Edge, timeline: Timeline) {
  claim @keeps_accounts_of(old self, timeline.holds)
  claim every mark: Mark {
    marks(@floor, @queue, mark)
      == marks(old @floor, old @queue, mark) + timeline.change_at(edge, mark)
  }

  match (edge.subject, edge.turn) {
    (:wait(index), :begins) =>
      @queue.join(timeline.waits[index].waiter, timeline.waits[index].standing)
    (:wait(index), :ends) =>
      @queue.leave(timeline.waits[index].waiter, timeline.waits[index].standing)
    (:node_claim(index), turn) => {
      node_claim = timeline.claims[index]
      for span in node_claim.nodes.get().spans {
        @change_span(span, node_claim.stake, turn, timeline.holds)
      }
    }
  }
}

fn Sweep.change_span(edit self, span: Span, stake: Stake, turn: Turn, holds: [Hold]) {
  claim @keeps_accounts_of(old self, holds)
  claim @floor.follows(old @floor, stake, turn, span.first, span.last + 1)

  var next = span.first
  while next <= span.last {
    run = @floor.run_from(Span { first: next, last: span.last })
    @change_run(run, stake, turn, holds)
    next = run.last + 1
  }
}

fn Sweep.change_run(edit self, run: Span, stake: Stake, turn: Turn, holds: [Hold]) {
  proved require is_even(@floor.nodes(), run)
  claim @keeps_accounts_of(old self, holds)
  claim @floor.follows(old @floor, stake, turn, run.first, run.last + 1)

  spec before = @floor
  handover = @floor.change(run, stake, turn)
  prove every job: Int {
    nodes_won(@floor, job) - nodes_won(before, job)
      == run.gain(is_job(handover.from, job), is_job(handover.to, job))
  } by {
    recount(@floor.nodes(), before.nodes(), run, pile => is_job(winner(pile.stakes), job))
  }

  prove every waiter: Waiter {
    nodes_held(@floor, waiter, holds) - nodes_held(before, waiter, holds)
      == run.gain(holds_for(handover.from, waiter, holds), holds_for(handover.to, waiter, holds))
  } by {
    recount(
      @floor.nodes(),
      before.nodes(),
      run,
      pile => holds_for(winner(pile.stakes), waiter, holds),
    )
  }

  node_seconds_left = run.size() * (@period.to - @now)
  match handover.from {
    some(:job(job)) => @used[job] -= node_seconds_left
    some(:hold(hold)) => @queue.add_held(holds[hold].waiter, -run.size())
    some(:failure | :reservation(_)) | none => {}
  }

  match handover.to {
    some(:job(job)) => @used[job] += node_seconds_left
    some(:hold(hold)) => @queue.add_held(holds[hold].waiter, run.size())
    some(:failure | :reservation(_)) | none => {}
  }

  prove every waiter: Waiter {
    @queue.held_for(waiter) - (old @queue).held_for(waiter)
      == nodes_held(@floor, waiter, holds) - nodes_held(before, waiter, holds)
  }
}
