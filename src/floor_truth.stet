// Why a floor that has a second's stakes counts its nodes as the facts say. Nothing here runs.
import ./facts { Facts }
import ./floor { Floor, Pile, Stake, Use, is_conflict, nodes_in, use_for, winner }
import ./meaning { counted, is_conflicted }
import ./measures { Measure, free_nodes, is_held_for, nodes_held_for }
import ./nodes { Span }
import ./periods { Second }
import ./runs { is_repainted, recount }
import ./timeline { Hold, Timeline }

// Each of the machine's nodes has the stakes that the timeline gives it in this second.
pub spec fn has_the_stakes(floor: Floor, timeline: Timeline, second: Int) -> Bool {
  floor.nodes().size == timeline.node_count
    and every index, pile in floor.nodes() { timeline.has_stakes(pile.stakes, index + 1, second) }
}

pub spec fn is_judged_truly(floor: Floor, timeline: Timeline, facts: Facts, second: Int) -> Bool {
  floor.nodes().size == facts.node_count and every index, pile in floor.nodes() {
    is_conflict(pile.stakes) == is_conflicted(facts, index + 1, second)
      and match winner(pile.stakes) {
        some(stake) => timeline.claim_for(stake) is some(named)
          and counted(facts, index + 1, second) == some(named)
        none => counted(facts, index + 1, second) is none
      }
  }
}

pub proof fn floor_is_judged_truly(floor: Floor, timeline: Timeline, facts: Facts, second: Second) {
  require timeline.is_true_to(facts),
    timeline.period.has(second),
    has_the_stakes(floor, timeline, second)
  claim is_judged_truly(floor, timeline, facts, second)

  prove every index, pile in floor.nodes() {
    is_conflict(pile.stakes) == is_conflicted(facts, index + 1, second)
      and match winner(pile.stakes) {
        some(stake) => timeline.claim_for(stake) is some(named)
          and counted(facts, index + 1, second) == some(named)
        none => counted(facts, index + 1, second) is none
      }
  } by {
    timeline.stakes_are_judged_truly(facts, pile.stakes, index + 1, second)
  }
}

pub proof fn same_nodes(nodes: [Pile], on_floor: fn(Pile) -> Bool, in_fact: fn(Int) -> Bool) {
  require every index, pile in nodes { on_floor(pile) == in_fact(index + 1) }
  claim nodes.count(on_floor) == range_list(1, nodes.size + 1).count(in_fact)

  if nodes.size > 0 { same_nodes(nodes[..nodes.size - 1], on_floor, in_fact) }
}

pub proof fn census_is_true(floor: Floor, timeline: Timeline, facts: Facts, second: Second) {
  require is_judged_truly(floor, timeline, facts, second)
  claim floor.census.free == free_nodes(facts, second)
  claim floor.census.down == Measure.down.nodes_at(facts, second)
  claim floor.census.running == Measure.running.nodes_at(facts, second)
  claim floor.census.reserved == Measure.reserved.nodes_at(facts, second)
  claim floor.census.held == Measure.held_for_large_job.nodes_at(facts, second)
  claim floor.census.conflicted == Measure.conflicted.nodes_at(facts, second)

  same_nodes(
    floor.nodes(),
    pile => is_conflict(pile.stakes),
    node => Measure.conflicted.applies(facts, node, second),
  )

  // Each use of a claimed node is one category.
  use_is_true(floor, facts, second, :down, :down)
  use_is_true(floor, facts, second, :running, :running)
  use_is_true(floor, facts, second, :reserved, :reserved)
  use_is_true(floor, facts, second, :held, :held_for_large_job)
}

proof fn use_is_true(floor: Floor, facts: Facts, second: Second, use: Use, measure: Measure) {
  require floor.nodes().size == facts.node_count
  require every index, pile in floor.nodes() {
    (use_for(winner(pile.stakes)) == use) == measure.applies(facts, index + 1, second)
  }

  claim nodes_in(floor.nodes(), use) == measure.nodes_at(facts, second)
}

pub spec fn holds_for(stake: Stake?, job: Int, holds: [Hold]) -> Bool {
  stake is some(:hold(number)) and holds.get(number) is some(hold) and hold.waiter.job == job
}

pub spec fn nodes_held(floor: Floor, job: Int, holds: [Hold]) -> Int {
  floor.nodes().count(pile => holds_for(winner(pile.stakes), job, holds))
}

// Whether a report knows how many nodes are counted as held for each job.
pub spec fn knows_held(floor: Floor, holds: [Hold], held_for: fn(Size) -> Int) -> Bool {
  every job: Size { held_for(job) == nodes_held(floor, job, holds) }
}

pub proof fn recount_held(after: Floor, before: Floor, run: Span, holds: [Hold]) {
  require is_repainted(after.nodes(), before.nodes(), run)

  spec from = winner(before.nodes()[run.first - 1].stakes)
  spec to = winner(after.nodes()[run.first - 1].stakes)
  claim every job: Int {
    nodes_held(after, job, holds) - nodes_held(before, job, holds)
      == run.gain(holds_for(from, job, holds), holds_for(to, job, holds))
  } by {
    recount(after.nodes(), before.nodes(), run, pile => holds_for(winner(pile.stakes), job, holds))
  }
}

pub proof fn held_is_true(
  floor: Floor,
  timeline: Timeline,
  facts: Facts,
  second: Second,
  job: Size,
) {
  require timeline.is_true_to(facts),
    timeline.period.has(second),
    has_the_stakes(floor, timeline, second)
  require job < timeline.jobs.size
  claim nodes_held(floor, job, timeline.holds)
    == nodes_held_for(facts, timeline.jobs[job].name, second)

  name = timeline.jobs[job].name
  floor_is_judged_truly(floor, timeline, facts, second)
  timeline.jobs_have_their_own_names(facts)
  same_nodes(
    floor.nodes(),
    pile => holds_for(winner(pile.stakes), job, timeline.holds),
    node => is_held_for(facts, name, node, second),
  )
}
