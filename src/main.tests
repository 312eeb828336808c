// These tests run the real server on a simulated network, disk and clock.
import json
import tasks
import server/scenarios { Reply, power_loss, start }
import ./breakdown_in_hours { BreakdownInHours }
import ./conflicts { Conflicts }
import ./events { Event, Name }
import ./missed_starts { MissedStarts }
import ./samples {
  at, blocked, ended, failed, released, repaired, reserved, runs_from, started, submitted,
  unblocked,
}
import ./scenes {
  categories, holder_of, issue_key, minute, minutes_past_nine, operator, post_events, range, report,
  set_up_machine, with_events, with_server,
}
import ./sweep { Categories }

with scenarios

test "the breakdown has each category and each project's share" {
  with_server(() => {
    expect report("/breakdown").text_at("error") == "no_machine"
    set_up_machine(10)
    events = [
      submitted(minute(0), "a", "climate", 2),
      started(minute(10), "a", "1-2"),
      submitted(minute(20), "b", "fusion", 9),
      started(minute(50), "never submitted", "2-3"),
    ]

    expect post_events(operator(), events).status() == 200
    expect report("/breakdown").body
      == `{"from":"2027-01-06T09:00:00Z","to":"2027-01-06T10:00:00Z","node_count":10,`
        + `"total_node_seconds":36000,"categories":{"running":6600,"down":0,"reserved":0,"no_demand":4800,`
        + `"held_for_large_job":0,"jobs_blocked":0,"too_few_nodes_free":18600,"unexplained":6000},`
        + `"conflicted_node_seconds":600,"projects":[{"project":"climate","used_node_seconds":6000},`
        + `{"project":null,"used_node_seconds":600}]}`
  })
}

test "a range can be empty, but not backward or missing" {
  with_server(() => {
    set_up_machine(10)
    expect operator().get("/breakdown?{range(minute(5), minute(5))}").int_at("total_node_seconds")
      == 0
    expect operator().get("/breakdown?{range(minute(5), minute(5) - 1)}").status() == 400
    expect operator().get("/breakdown?from={at(minute(5))}").status() == 400
  })
}

test "conflicts are listed with their claims, a page at a time" {
  with_server(() => {
    set_up_machine(10)
    events = [
      started(minute(0), "b", "1-6"),
      started(minute(10), "a", "4-8"),
      ended(minute(20), "b"),
      failed(minute(30), 8),
    ]
    expect post_events(operator(), events).status() == 200
    expect report("/conflicts", "&limit=1").body
      == `{"count":2,"conflicts":[{"from":"2027-01-06T09:10:00Z","to":"2027-01-06T09:20:00Z",`
        + `"nodes":"4-6","claims":[{"kind":"job","name":"b"},{"kind":"job","name":"a"}]}]}`

    expect report("/conflicts", "&offset=1").body
      == `{"count":2,"conflicts":[{"from":"2027-01-06T09:30:00Z","to":"2027-01-06T10:00:00Z",`
        + `"nodes":"8","claims":[{"kind":"failure"},{"kind":"job","name":"a"}]}]}`

    expect report("/conflicts", "&offset=3").int_at("conflicts.size") == 0
  })
}

// All that Ann is sent by a new server that has these events beside her own. Her job has nodes 1
// and 2 from 09:10 to 09:40. `two_worlds` would find the routes by itself, but it tries every word
// in each of the five inputs of /jobs, and doesn't finish.
fn replies_to_ann(others: List<Event>) -> List<(Int, Text)> {
  var replies = List<(Int, Text)>()
  with_server(() => {
    set_up_machine(10)
    ann = holder_of(issue_key("ann", "leader", "climate"))
    own = [
      submitted(minute(0), "ice", "climate", 2),
      started(minute(10), "ice", "1-2"),
      ended(minute(40), "ice"),
      submitted(minute(30), "cloud", "climate", 9),
    ]

    expect post_events(operator(), own + others).int_at("recorded") == own.size + others.size
    for path in [
      "/usage", "/jobs", "/breakdown", "/conflicts", "/missed-starts", "/keys", "/healthz",
    ] {
      for query in ["project=climate", "project=climate&offset=1&limit=1", "project=fusion"] {
        for (from, to) in [(0, 60), (15, 16), (20, 21), (-9, 0)] {
          reply = ann.get("{path}?{query}&{range(minute(from), minute(to))}")
          replies.push((reply.status(), reply.body))
        }
      }
    }
  })

  expect replies[0].0 == 200
  replies
}

test "a leader can't tell that another project exists, unless it takes their job's nodes" {
  others = [
    submitted(minute(-5), "plasma", "fusion", 8),
    blocked(minute(0), "plasma", :dependency),
    blocked(minute(0), "ice2", :user),  // This name begins with that of Ann's job.
    reserved(minute(0), none, "drain", "1-10", "plasma"),
    // Ann's job had node 2 first, and is still charged for it.
    started(minute(20), "plasma", "2-9"),
    failed(minute(15), 10),
    reserved(minute(25), minute(50), "upgrade", "1"),
  ]

  expect replies_to_ann(others) == replies_to_ann([])
}

test "a leader whose job loses a node can tell when, but not which node or what took it" {
  lost_to_job = replies_to_ann([
    submitted(minute(0), "plasma", "fusion", 5),
    started(minute(5), "plasma", "2-6"),
    ended(minute(20), "plasma"),
  ])
  expect lost_to_job == replies_to_ann([failed(minute(10), 1), repaired(minute(20), 1)])
  expect lost_to_job != replies_to_ann([])
}

// Each is its job, its first and last minutes, and its unexplained and held node-seconds.
fn missed(reply: Reply) -> List<(Text, Int, Int, Int, Int)> {
  json.decode<MissedStarts>(reply.body).missed_starts.map(
    each => (
      copy each.job,
      minutes_past_nine(each.from),
      minutes_past_nine(each.to),
      each.unexplained_node_seconds,
      each.held_node_seconds,
    )
  )
}

test "time that a job spends blocked isn't unexplained, though it's part of the job's wait" {
  events = [
    submitted(minute(0), "A", "a", 4),
    blocked(minute(0), "A", :dependency),
    unblocked(minute(30), "A", :dependency),
    started(minute(40), "A", "1-4"),
  ]

  with_events(events, () => {
    expect categories()
      == Categories { running: 4800, no_demand: 7200, jobs_blocked: 18_000, unexplained: 6000 }
    expect report("/missed-starts").body
      == `{"count":1,"missed_starts":[{"from":"2027-01-06T09:30:00Z","to":"2027-01-06T09:40:00Z",`
        + `"job":"A","project":"a","node_count":4,"unexplained_node_seconds":6000,`
        + `"held_node_seconds":0}]}`

    usage = report("/usage", "&project=a")
    expect usage.int_at("waiting_seconds") == 2400 and usage.int_at("longest_wait_seconds") == 2400
    expect usage.contains(`"blocked_seconds":{"dependency":1800,"quota":0,"user":0}`)
  })
}

test "too few nodes are only blamed while a job is ready, and no blocked one would fit" {
  events = [
    submitted(minute(0), "R", "b", 6),
    started(minute(0), "R", "1-6"),
    submitted(minute(0), "L", "a", 8),
    blocked(minute(0), "L", :quota),
    unblocked(minute(10), "L", :quota),
    submitted(minute(20), "S", "a", 2),
    blocked(minute(20), "S", :user),
    unblocked(minute(50), "S", :user),
  ]

  with_events(events, () => {
    expect categories() == Categories {
      running: 21_600,
      jobs_blocked: 9600,
      too_few_nodes_free: 2400,
      unexplained: 2400,
    }

    expect missed(report("/missed-starts")) == [("S", 50, 60, 2400, 0)]
    usage = report("/usage", "&project=a")
    expect usage.int_at("waiting_seconds") == 6000
    expect usage.contains(`"blocked_seconds":{"dependency":0,"quota":600,"user":1800}`)
  })
}

test "each reason goes on and off by itself, in any order of posting and after a restart" {
  events: List<Event> = [
    submitted(minute(0), "A", "a", 4),
    started(minute(45), "A", "1-4"),
    blocked(minute(-10), "A", :quota),
    unblocked(minute(30), "A", :quota),
    blocked(minute(10), "A", :dependency),
    unblocked(minute(20), "A", :dependency),
    blocked(minute(35), "A", :user),
    unblocked(minute(35), "A", :user),
    unblocked(minute(38), "A", :user),
    blocked(minute(40), "A", :user),
  ]

  is_reversed = each(false, true)
  with_events(if is_reversed { events.reversed() } else { events }, () => {
    if is_reversed {
      expect post_events(operator(), events.reversed()).body == `{"recorded":0,"repeated":10}`
      power_loss()
      start([])
    }

    jobs = report("/jobs", "&project=a")
    expect jobs.int_at("jobs.0.waiting_seconds") == 2700
    expect jobs.contains(`"blocked_seconds":{"dependency":600,"quota":1200,"user":300}`)
    expect categories()
      == Categories { running: 3600, no_demand: 5400, jobs_blocked: 21_000, unexplained: 6000 }
    expect missed(report("/missed-starts")) == [("A", 30, 40, 6000, 0)]
  })
}

test "missed starts go to the first job submitted, come largest first, and are cut to the range" {
  events = [
    submitted(minute(0), "R", "a", 6),
    started(minute(0), "R", "1-6"),
    ended(minute(30), "R"),
    submitted(minute(0), "L", "a", 8),
    started(minute(50), "L", "1-8"),
    submitted(minute(10), "S", "a", 2),
  ]

  with_events(events, () => {
    expect categories().unexplained == 18_000
    expect missed(report("/missed-starts"))
      == [("L", 30, 50, 12_000, 0), ("S", 10, 30, 4800, 0), ("S", 50, 60, 1200, 0)]

    page = report("/missed-starts", "&offset=1&limit=1")
    expect page.int_at("count") == 3 and missed(page) == [("S", 10, 30, 4800, 0)]
    expect missed(operator().get("/missed-starts?{range(minute(25), minute(35))}"))
      == [("L", 30, 35, 3000, 0), ("S", 25, 30, 1200, 0)]
  })
}

test "a scheduler that stalls behind a hold has missed a start, unless the job is blocked" {
  events = [
    submitted(minute(0), "H", "a", 10),
    reserved(minute(0), none, "drain", "1-10", "H"),
    blocked(minute(20), "H", :user),
    unblocked(minute(40), "H", :user),
  ]

  with_events(events, () => {
    expect categories() == Categories { held_for_large_job: 36_000 }
    expect missed(report("/missed-starts")) == [("H", 0, 20, 0, 12_000), ("H", 40, 60, 0, 12_000)]
  })
}

fn breakdown_in(unit: Str, from_minute: Int = 0, to_minute: Int = 60) -> Reply {
  operator().get("/breakdown?{range(minute(from_minute), minute(to_minute))}&unit={unit}")
}

fn hours_between(from_minute: Int, to_minute: Int) -> BreakdownInHours {
  json.decode<BreakdownInHours>(breakdown_in("node_hours", from_minute, to_minute).body)
}

fn shares(breakdown: BreakdownInHours) -> List<(Text, Int)> {
  breakdown.projects.map(share => (share.project else "null", share.used_node_hours))
}

fn climate_runs_and_fusion_waits() -> List<Event> {
  [
    submitted(minute(0), "1", "climate", 6),
    started(minute(1), "1", "1-6"),
    submitted(minute(30), "2", "fusion", 8),
  ]
}

test "the breakdown can be in node-hours" {
  with_events(climate_runs_and_fusion_waits(), () => {
    expect breakdown_in("node_hours").body
      == `{"from":"2027-01-06T09:00:00Z","to":"2027-01-06T10:00:00Z","node_count":10,`
        + `"total_node_hours":10,"categories":{"running":6,"down":0,"reserved":0,"no_demand":2,`
        + `"held_for_large_job":0,"jobs_blocked":0,"too_few_nodes_free":2,"unexplained":0},`
        + `"conflicted_node_hours":0,"projects":[{"project":"climate","used_node_hours":6}]}`
  })
}

test "whole node-hours are given exactly" {
  events = runs_from(minute(0), "a", "a", "1-4")
    + runs_from(minute(0), "b", "b", "5-6")
    + [ended(minute(90), "b"), failed(minute(0), 10), repaired(minute(120), 10)]

  with_events(events, () => {
    found = hours_between(0, 180)
    expect found.total_node_hours == 30
    expect found.categories == Categories { running: 15, down: 2, no_demand: 13 }
    expect shares(found) == [("a", 12), ("b", 3)]
  })
}

test "projects that round to nothing keep their places" {
  events = runs_from(minute(0), "z", "z", "1-4")
    + runs_from(minute(0), "c", "c", "5")
    + runs_from(minute(0), "b", "b", "6")
    + [ended(minute(10), "c"), ended(minute(5), "b")]

  with_events(events, () => {
    found = hours_between(0, 60)
    expect found.categories == Categories { running: 4, no_demand: 6 }
    expect shares(found) == [("z", 4), ("c", 0), ("b", 0)]
  })
}

test "conflicts are in node-hours too" {
  with_events(runs_from(minute(0), "a", "a", "1-4") + runs_from(minute(6), "b", "b", "3-6"), () => {
    found = hours_between(0, 60)
    expect found.categories == Categories { running: 6, no_demand: 4 }
    expect found.conflicted_node_hours == 2
    expect shares(found) == [("a", 4), ("b", 2)]
  })
}

test "the categories add up to the machine's node-hours, though the nearest ones wouldn't" {
  // The nearest to 0.5 and 9.5 would make 11.
  with_events([started(minute(30), "never submitted", "1")], () => {
    expect hours_between(0, 60).categories == Categories { running: 1, no_demand: 9 }
    expect breakdown_in("node_hours").contains(`[{"project":null,"used_node_hours":1}]`)
  })

  // The nearest to 0.4, 0.3 and 9.3 would make 9.
  with_events([failed(minute(36), 1), reserved(minute(42), none, "upgrade", "2")], () => {
    expect hours_between(0, 60).categories == Categories { down: 1, no_demand: 9 }
  })
}

test "two projects aren't both charged for one node-hour" {
  events = runs_from(minute(0), "a", "a", "1")
    + [ended(minute(30), "a")]
    + runs_from(minute(30), "b", "b", "1")
  with_events(events, () => {
    found = hours_between(0, 60)
    expect found.categories == Categories { running: 1, no_demand: 9 }
    expect shares(found) == [("a", 1), ("b", 0)]
  })
}

test "a range in node-hours may begin at any second, but is a whole number of hours long" {
  with_events(climate_runs_and_fusion_waits(), () => {
    expect hours_between(30, 90).categories == Categories { running: 6, too_few_nodes_free: 4 }
    for (seconds, status) in [(1, 400), (3599, 400), (3600, 200), (3601, 400)] {
      from = minute(0) + 7
      expect operator().get("/breakdown?{range(from, from + seconds)}&unit=node_hours").status()
        == status
    }

    // This is five whole node-hours, but only half an hour.
    refused = breakdown_in("node_hours", 0, 30)
    expect refused.status() == 400 and refused.text_at("field") == "to"
    expect breakdown_in("node_seconds", 0, 30).status() == 200

    empty = hours_between(0, 0)
    expect empty.total_node_hours == 0 and empty.conflicted_node_hours == 0
    expect empty.categories == Categories {} and empty.projects.is_empty()
  })
}

test "the unit is node-seconds unless it's given, and only the breakdown has one" {
  with_events(climate_runs_and_fusion_waits(), () => {
    expect breakdown_in("node_seconds").body == report("/breakdown").body
    for unit in ["hours", "Node_Hours", "1", ""] {
      refused = breakdown_in(unit)
      expect refused.status() == 400 and refused.text_at("field") == "unit"
    }

    for path in ["/conflicts", "/missed-starts", "/usage", "/jobs"] {
      for unit in ["node_hours", "hours"] {
        expect report(path, "&project=climate&unit={unit}").body
          == report(path, "&project=climate").body
      }
    }
  })
}

test "claims from long before a range still count in it" {
  (before, day) = (minute(-400 * 24 * 60), 24 * 3600)
  events = [
    submitted(before, "j", "p", 10),
    reserved(before, none, "drain", "1-6", "j"),
    reserved(before, before + 800 * day, "spare", "7"),
    released(minute(30), "spare"),
    reserved(minute(60), none, "upgrade", "8-10"),
  ]

  with_events(events, () => {
    expect categories() == Categories {
      held_for_large_job: 21_600,
      reserved: 1800,
      too_few_nodes_free: 5400,
      unexplained: 7200,
    }
  })
}

test "wide claims that overlap are counted once" {
  with_server(() => {
    set_up_machine(1_000_000)
    events = [
      submitted(minute(0), "a", "a", 600_000),
      started(minute(0), "a", "1-600000"),
      submitted(minute(10), "b", "b", 600_000),
      started(minute(10), "b", "400001-1000000"),
      failed(minute(30), 500_000),
    ]

    expect post_events(operator(), events).status() == 200
    expect categories() == Categories { running: 3_359_998_200, down: 1800, no_demand: 240_000_000 }
    expect report("/breakdown").int_at("conflicted_node_seconds") == 600_000_000
    expect report("/usage", "&project=a").int_at("used_node_seconds") == 2_159_998_200
    expect report("/usage", "&project=b").int_at("used_node_seconds") == 1_200_000_000

    found = json.decode<Conflicts>(report("/conflicts").body).conflicts.map(
      each => (
        "{each.nodes}",
        minutes_past_nine(each.from),
        minutes_past_nine(each.to),
        each.claims.map(claimant => claimant.name else "failure").join(" "),
      )
    )

    expect found == [
      ("400001-499999,500001-600000", 10, 60, "a b"),
      ("500000", 10, 30, "a b"),
      ("500000", 30, 60, "failure a b"),
    ]
  })
}
