import random
import ./model { claims_on, is_flagged }
import ./worlds { Scale, random_world }

test "each node-second with conflicting claims is listed once, and no other is" (seed: u64) {
  world = random_world(seed, each(Scale.all))
  listed = conflicts_in(world.history, world.period, Paging {}) else panic("there's a machine")
  expect listed.count == listed.conflicts.size
  expect listed.conflicts.map(conflict => conflict.from.second).is_sorted()
  expect listed.conflicts.all(conflict => {
    world.period.from <= conflict.from.second < conflict.to.second <= world.period.to
      and world.times.has(conflict.from.second)
      and world.times.has(conflict.to.second)
  })

  for stretch in world.stretches() {
    second = stretch.from
    for node in 1..=world.node_count {
      found = listed.conflicts
        .filter(
          conflict => conflict.from.second <= second < conflict.to.second
            and model.includes(conflict.nodes, node)
        )
        .map(conflict => conflict.claims.map(each => "{each.kind.name} {each.name else ""}"))

      claims = claims_on(world.events, node, second)
      if is_flagged(claims) {
        expect found == [claims.map(each => "{each.kind.name} {each.name}")]
      } else {
        expect found.is_empty()
      }
    }
  }
}

test "each page is its part of the whole list, and has that list's count" (seed: u64) {
  world = random_world(seed, each(Scale.all))
  whole = conflicts_in(world.history, world.period, Paging {}) else panic("there's a machine")
  expect whole.count == whole.conflicts.size
  var rng = random.new(seed)
  for offset in [0, 1, rng.between(0, whole.count), whole.count] {
    limit = rng.between(1, 5)
    expect conflicts_in(world.history, world.period, Paging { offset, limit }) == Conflicts {
      count: whole.count,
      conflicts: whole.conflicts[min(offset, whole.count)..min(offset + limit, whole.count)],
    }
  }
}
