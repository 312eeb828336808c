import ./model { claims_on, is_flagged, submissions, waiting_at }
import ./worlds { World, random_world }

data Tally {
  categories: Categories = Categories {},
  conflicted: Int = 0,
  projects: Map<Text?, Int> = Map(),
}

fn Tally.add_second(edit self, world: World, second: Int) {
  var free = 0, held_for = List<Text?>()
  for node in 1..=world.node_count {
    claims = claims_on(world.events, node, second)
    if is_flagged(claims) { @conflicted += 1 }
    counted = claims.first() else {
      free += 1
      continue
    }

    match counted.kind {
      :failure => @categories.down += 1
      :reservation => @categories.reserved += 1
      :hold => {
        @categories.held_for_large_job += 1
        held_for.push(counted.held_for)
      }
      :job => {
        @categories.running += 1
        submission = submissions(world.events).filter(each => each.job == counted.name)
        @projects.get_or_insert(submission.first()?.project, 0) += 1
      }
    }
  }

  waiting = waiting_at(world.events, second)
  if waiting.is_empty() {
    @categories.no_demand += free
  } else if waiting.all(each => each.node_count > free + held_for.count(job => job == each.job)) {
    @categories.too_few_nodes_free += free
  } else {
    @categories.unexplained += free
  }
}

test "the breakdown agrees with counting each node in each second" (seed: u64) {
  world = random_world(seed)
  var tally = Tally {}
  for second in world.period.from..world.period.to { tally.add_second(world, second) }

  report = breakdown_of(world.history, world.period) else panic("there's a machine")
  expect report.categories == tally.categories
  expect report.conflicted_node_seconds == tally.conflicted
  expect Map.of(report.projects, share => (share.project, share.used_node_seconds))
    == tally.projects
  expect report.projects.map(share => -share.used_node_seconds).is_sorted()
}
