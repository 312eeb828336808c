import json
import server/scenarios { Reply }
import ./breakdown { breakdown_of }
import ./events { Event }
import ./periods { Period }
import ./samples { answered, ended, failed, repaired, reserved, runs_from, started, submitted }
import ./scenes { minute, operator, range, report, with_events }
import ./worlds { random_world }

// These are read from the JSON, so that they don't share the code's list of categories.
fn figures(categories: Categories) -> List<Int> {
  json.decode<Map<Text, Int>>(json.encode(categories)).values()
}

fn expect_rounded(seconds: [Int], hours: [Int], total: Int) {
  expect hours.size == seconds.size and hours.sum() == total
  for index, exact in seconds { expect (3600 * hours[index] - exact).abs() < 3600 }
  nearest = seconds.map(exact => (exact + 1800) / 3600)
  if nearest.sum() == total { expect hours == nearest }
}

fn breakdown_in(unit: Str, from_minute: Int = 0, to_minute: Int = 60) -> Reply {
  operator().get("/breakdown?{range(minute(from_minute), minute(to_minute))}&unit={unit}")
}

fn hours_between(from_minute: Int, to_minute: Int) -> BreakdownInHours {
  json.decode<BreakdownInHours>(breakdown_in("node_hours", from_minute, to_minute).body)
}

fn shares(breakdown: BreakdownInHours) -> List<(Text, Int)> {
  breakdown.projects.map(share => (share.project else "null", share.used_node_hours))
}

fn climate_runs_and_fusion_waits() -> List<Event> {
  [
    submitted(minute(0), "1", "climate", 6),
    started(minute(1), "1", "1-6"),
    submitted(minute(30), "2", "fusion", 8),
  ]
}

test "node-hours add up, are within one of the truth, and are the nearest if they can be" (
  seed: u64,
) {
  world = random_world(seed, :large)
  length = world.period.seconds() / 3600
  period = Period { from: world.period.from, to: world.period.from + 3600 * length }
  exact = answered(breakdown_of(world.history, period))
  report = in_hours(exact)

  expect (report.from, report.to, report.node_count) == (exact.from, exact.to, world.node_count)
  expect report.total_node_hours == world.node_count * length
  expect report.conflicted_node_hours == (exact.conflicted_node_seconds + 1800) / 3600
  expect_rounded(figures(exact.categories), figures(report.categories), report.total_node_hours)

  expect report.projects.map(share => share.project) == exact.projects.map(share => share.project)
  expect report.projects.map(share => -share.used_node_hours).is_sorted()
  expect_rounded(
    exact.projects.map(share => share.used_node_seconds),
    report.projects.map(share => share.used_node_hours),
    report.categories.running,
  )
}

test "the breakdown can be in node-hours" with scenarios {
  with_events(climate_runs_and_fusion_waits(), () => {
    expect breakdown_in("node_hours").body
      == `{"from":"2027-01-06T09:00:00Z","to":"2027-01-06T10:00:00Z","node_count":10,`
        + `"total_node_hours":10,"categories":{"running":6,"down":0,"reserved":0,"no_demand":2,`
        + `"held_for_large_job":0,"jobs_blocked":0,"too_few_nodes_free":2,"unexplained":0},`
        + `"conflicted_node_hours":0,"projects":[{"project":"climate","used_node_hours":6}]}`
  })
}

test "whole node-hours are given exactly" with scenarios {
  events = runs_from(minute(0), "a", "a", "1-4")
    + runs_from(minute(0), "b", "b", "5-6")
    + [ended(minute(90), "b"), failed(minute(0), 10), repaired(minute(120), 10)]

  with_events(events, () => {
    found = hours_between(0, 180)
    expect found.total_node_hours == 30
    expect found.categories == Categories { running: 15, down: 2, no_demand: 13 }
    expect shares(found) == [("a", 12), ("b", 3)]
  })
}

test "projects that round to nothing keep their places" with scenarios {
  events = runs_from(minute(0), "z", "z", "1-4")
    + runs_from(minute(0), "c", "c", "5")
    + runs_from(minute(0), "b", "b", "6")
    + [ended(minute(10), "c"), ended(minute(5), "b")]

  with_events(events, () => {
    found = hours_between(0, 60)
    expect found.categories == Categories { running: 4, no_demand: 6 }
    expect shares(found) == [("z", 4), ("c", 0), ("b", 0)]
  })
}

test "conflicts are in node-hours too" with scenarios {
  with_events(runs_from(minute(0), "a", "a", "1-4") + runs_from(minute(6), "b", "b", "3-6"), () => {
    found = hours_between(0, 60)
    expect found.categories == Categories { running: 6, no_demand: 4 }
    expect found.conflicted_node_hours == 2
    expect shares(found) == [("a", 4), ("b", 2)]
  })
}

test "the categories add up to the machine's node-hours, though the nearest ones wouldn't"
    with scenarios {
  // The nearest to 0.5 and 9.5 would make 11.
  with_events([started(minute(30), "never submitted", "1")], () => {
    expect hours_between(0, 60).categories == Categories { running: 1, no_demand: 9 }
    expect breakdown_in("node_hours").contains(`[{"project":null,"used_node_hours":1}]`)
  })

  // The nearest to 0.4, 0.3 and 9.3 would make 9.
  with_events([failed(minute(36), 1), reserved(minute(42), none, "upgrade", "2")], () => {
    expect hours_between(0, 60).categories == Categories { down: 1, no_demand: 9 }
  })
}

test "two projects aren't both charged for one node-hour" with scenarios {
  events = runs_from(minute(0), "a", "a", "1")
    + [ended(minute(30), "a")]
    + runs_from(minute(30), "b", "b", "1")
  with_events(events, () => {
    found = hours_between(0, 60)
    expect found.categories == Categories { running: 1, no_demand: 9 }
    expect shares(found) == [("a", 1), ("b", 0)]
  })
}

test "a range in node-hours may begin at any second, but is a whole number of hours long"
    with scenarios {
  with_events(climate_runs_and_fusion_waits(), () => {
    expect hours_between(30, 90).categories == Categories { running: 6, too_few_nodes_free: 4 }
    for (seconds, status) in [(1, 400), (3599, 400), (3600, 200), (3601, 400)] {
      from = minute(0) + 7
      expect operator().get("/breakdown?{range(from, from + seconds)}&unit=node_hours").status()
        == status
    }

    // This is five whole node-hours, but only half an hour.
    refused = breakdown_in("node_hours", 0, 30)
    expect refused.status() == 400 and refused.text_at("field") == "to"
    expect breakdown_in("node_seconds", 0, 30).status() == 200

    empty = hours_between(0, 0)
    expect empty.total_node_hours == 0 and empty.conflicted_node_hours == 0
    expect empty.categories == Categories {} and empty.projects.is_empty()
  })
}

test "the unit is node-seconds unless it's given, and only the breakdown has one" with scenarios {
  with_events(climate_runs_and_fusion_waits(), () => {
    expect breakdown_in("node_seconds").body == report("/breakdown").body
    for unit in ["hours", "Node_Hours", "1", ""] {
      refused = breakdown_in(unit)
      expect refused.status() == 400 and refused.text_at("field") == "unit"
    }

    for path in ["/conflicts", "/missed-starts", "/usage", "/jobs"] {
      for unit in ["node_hours", "hours"] {
        expect report(path, "&project=climate&unit={unit}").body
          == report(path, "&project=climate").body
      }
    }
  })
}
