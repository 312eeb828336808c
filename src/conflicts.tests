import random
import server/scenarios
import ./model { claims_on, is_flagged }
import ./samples { answered, ended, failed, reserved, runs_from, started, submitted }
import ./scenes {
  categories, listed_conflicts, minute, missed, operator, post_events, project_shares, report,
  set_up_machine, with_events, with_server,
}
import ./sweep { Categories }
import ./worlds { Scale, random_world }

test "each node-second with conflicting claims is listed once, and no other is" (seed: u64) {
  world = random_world(seed, each(Scale.all))
  listed = answered(conflicts_in(world.history, world.period, Paging {}))
  expect listed.count == listed.conflicts.size
  expect listed.conflicts.map(conflict => conflict.from.second).is_sorted()
  expect listed.conflicts.all(conflict => {
    world.period.from <= conflict.from.second < conflict.to.second <= world.period.to
      and world.times.has(conflict.from.second)
      and world.times.has(conflict.to.second)
  })

  for stretch in world.stretches() {
    second = stretch.from
    for node in 1..=world.node_count {
      found = listed.conflicts
        .filter(
          conflict => conflict.from.second <= second < conflict.to.second
            and model.includes(conflict.nodes, node)
        )
        .map(conflict => conflict.claims.map(each => "{each.kind.name} {each.name else ""}"))

      claims = claims_on(world.events, node, second)
      if is_flagged(claims) {
        expect found == [claims.map(each => "{each.kind.name} {each.name}")]
      } else {
        expect found.is_empty()
      }
    }
  }
}

test "each page is its part of the whole list, and has that list's count" (seed: u64) {
  world = random_world(seed, each(Scale.all))
  whole = answered(conflicts_in(world.history, world.period, Paging {}))
  expect whole.count == whole.conflicts.size
  var rng = random.new(seed)
  for offset in [0, 1, rng.between(0, whole.count), whole.count] {
    limit = rng.between(1, 5)
    expect conflicts_in(world.history, world.period, Paging { offset, limit }) == Conflicts {
      count: whole.count,
      conflicts: whole.conflicts[min(offset, whole.count)..min(offset + limit, whole.count)],
    }
  }
}

test "conflicts are listed with their claims, a page at a time" with scenarios {
  with_server(() => {
    set_up_machine(10)
    events = [
      started(minute(0), "b", "1-6"),
      started(minute(10), "a", "4-8"),
      ended(minute(20), "b"),
      failed(minute(30), 8),
    ]
    expect post_events(operator(), events).status() == 200
    expect report("/conflicts", "&limit=1").body
      == `{"count":2,"conflicts":[{"from":"2027-01-06T09:10:00Z","to":"2027-01-06T09:20:00Z",`
        + `"nodes":"4-6","claims":[{"kind":"job","name":"b"},{"kind":"job","name":"a"}]}]}`

    expect report("/conflicts", "&offset=1").body
      == `{"count":2,"conflicts":[{"from":"2027-01-06T09:30:00Z","to":"2027-01-06T10:00:00Z",`
        + `"nodes":"8","claims":[{"kind":"failure"},{"kind":"job","name":"a"}]}]}`

    expect report("/conflicts", "&offset=3").int_at("conflicts.size") == 0
  })
}

test "wide claims that overlap are counted once" with scenarios {
  with_server(() => {
    set_up_machine(1_000_000)
    events = [
      submitted(minute(0), "a", "a", 600_000),
      started(minute(0), "a", "1-600000"),
      submitted(minute(10), "b", "b", 600_000),
      started(minute(10), "b", "400001-1000000"),
      failed(minute(30), 500_000),
    ]

    expect post_events(operator(), events).status() == 200
    expect categories() == Categories { running: 3_359_998_200, down: 1800, no_demand: 240_000_000 }
    expect report("/breakdown").int_at("conflicted_node_seconds") == 600_000_000
    expect report("/usage", "&project=a").int_at("used_node_seconds") == 2_159_998_200
    expect report("/usage", "&project=b").int_at("used_node_seconds") == 1_200_000_000

    expect listed_conflicts() == [
      ("400001-499999,500001-600000", 10, 60, "job a, job b"),
      ("500000", 10, 30, "job a, job b"),
      ("500000", 30, 60, "failure, job a, job b"),
    ]
  })
}

test "a job whose end was lost keeps its nodes and their charge, until the end is posted"
    with scenarios {
  with_events(
    runs_from(minute(0), "B", "b", "1-4") + runs_from(minute(30), "A", "a", "1-4"),
    () => {
      expect project_shares() == [("b", 14_400)]
      expect report("/breakdown").int_at("conflicted_node_seconds") == 7200
      usage = report("/usage", "&project=a")
      expect usage.int_at("used_node_seconds") == 0
        and usage.int_at("uncharged_node_seconds") == 7200

      expect post_events(operator(), [ended(minute(30), "B")]).status() == 200
      expect project_shares() == [("a", 7200), ("b", 7200)]
      expect listed_conflicts().is_empty()
    },
  )
}

test "two holds on a node conflict, and the one that began first counts" with scenarios {
  events = [
    submitted(minute(0), "X", "x", 10),
    submitted(minute(0), "Y", "y", 6),
    reserved(minute(0), none, "h2", "1-6", "X"),
    reserved(minute(15), none, "h1", "5-8", "Y"),
  ]

  with_events(events, () => {
    expect categories()
      == Categories { held_for_large_job: 27_000, unexplained: 3600, too_few_nodes_free: 5400 }
    expect listed_conflicts() == [("5-6", 15, 60, "hold h2, hold h1")]
    expect missed(report("/missed-starts")) == [("X", 0, 15, 3600, 5400)]
  })
}

test "a job that runs in a reservation is charged, and conflicts with it" with scenarios {
  with_events(
    runs_from(minute(30), "A", "a", "4-7") + [reserved(minute(0), none, "m", "1-5")],
    () => {
      expect categories() == Categories { running: 7200, reserved: 14_400, no_demand: 14_400 }
      expect project_shares() == [("a", 7200)]
      expect listed_conflicts() == [("4-5", 30, 60, "job A, reservation m")]
    },
  )
}
