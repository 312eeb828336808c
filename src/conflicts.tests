import json
import random
import server/scenarios
import ./model { claims_on, is_flagged }
import ./samples { answered, ended, failed, started, submitted }
import ./scenes {
  categories, minute, minutes_past_nine, operator, post_events, report, set_up_machine, with_server,
}
import ./sweep { Categories }
import ./worlds { Scale, random_world }

test "each node-second with conflicting claims is listed once, and no other is" (seed: u64) {
  world = random_world(seed, each(Scale.all))
  listed = answered(conflicts_in(world.history, world.period, Paging {}))
  expect listed.count == listed.conflicts.size
  expect listed.conflicts.map(conflict => conflict.from.second).is_sorted()
  expect listed.conflicts.all(conflict => {
    world.period.from <= conflict.from.second < conflict.to.second <= world.period.to
      and world.times.has(conflict.from.second)
      and world.times.has(conflict.to.second)
  })

  for stretch in world.stretches() {
    second = stretch.from
    for node in 1..=world.node_count {
      found = listed.conflicts
        .filter(
          conflict => conflict.from.second <= second < conflict.to.second
            and model.includes(conflict.nodes, node)
        )
        .map(conflict => conflict.claims.map(each => "{each.kind.name} {each.name else ""}"))

      claims = claims_on(world.events, node, second)
      if is_flagged(claims) {
        expect found == [claims.map(each => "{each.kind.name} {each.name}")]
      } else {
        expect found.is_empty()
      }
    }
  }
}

test "each page is its part of the whole list, and has that list's count" (seed: u64) {
  world = random_world(seed, each(Scale.all))
  whole = answered(conflicts_in(world.history, world.period, Paging {}))
  expect whole.count == whole.conflicts.size
  var rng = random.new(seed)
  for offset in [0, 1, rng.between(0, whole.count), whole.count] {
    limit = rng.between(1, 5)
    expect conflicts_in(world.history, world.period, Paging { offset, limit }) == Conflicts {
      count: whole.count,
      conflicts: whole.conflicts[min(offset, whole.count)..min(offset + limit, whole.count)],
    }
  }
}

test "conflicts are listed with their claims, a page at a time" with scenarios {
  with_server(() => {
    set_up_machine(10)
    events = [
      started(minute(0), "b", "1-6"),
      started(minute(10), "a", "4-8"),
      ended(minute(20), "b"),
      failed(minute(30), 8),
    ]
    expect post_events(operator(), events).status() == 200
    expect report("/conflicts", "&limit=1").body
      == `{"count":2,"conflicts":[{"from":"2027-01-06T09:10:00Z","to":"2027-01-06T09:20:00Z",`
        + `"nodes":"4-6","claims":[{"kind":"job","name":"b"},{"kind":"job","name":"a"}]}]}`

    expect report("/conflicts", "&offset=1").body
      == `{"count":2,"conflicts":[{"from":"2027-01-06T09:30:00Z","to":"2027-01-06T10:00:00Z",`
        + `"nodes":"8","claims":[{"kind":"failure"},{"kind":"job","name":"a"}]}]}`

    expect report("/conflicts", "&offset=3").int_at("conflicts.size") == 0
  })
}

test "wide claims that overlap are counted once" with scenarios {
  with_server(() => {
    set_up_machine(1_000_000)
    events = [
      submitted(minute(0), "a", "a", 600_000),
      started(minute(0), "a", "1-600000"),
      submitted(minute(10), "b", "b", 600_000),
      started(minute(10), "b", "400001-1000000"),
      failed(minute(30), 500_000),
    ]

    expect post_events(operator(), events).status() == 200
    expect categories() == Categories { running: 3_359_998_200, down: 1800, no_demand: 240_000_000 }
    expect report("/breakdown").int_at("conflicted_node_seconds") == 600_000_000
    expect report("/usage", "&project=a").int_at("used_node_seconds") == 2_159_998_200
    expect report("/usage", "&project=b").int_at("used_node_seconds") == 1_200_000_000

    found = json.decode<Conflicts>(report("/conflicts").body).conflicts.map(
      each => (
        "{each.nodes}",
        minutes_past_nine(each.from),
        minutes_past_nine(each.to),
        each.claims.map(claimant => claimant.name else "failure").join(" "),
      )
    )

    expect found == [
      ("400001-499999,500001-600000", 10, 60, "a b"),
      ("500000", 10, 30, "a b"),
      ("500000", 30, 60, "failure a b"),
    ]
  })
}
