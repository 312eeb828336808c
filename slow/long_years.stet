// Years of moving holds and of scattered jobs, which take minutes to post and 4 GB to keep.
// README.md says how to run this.
import web
import ../test/events { ended, every_nth, reserved, started, submitted }
import ../test/service { Range, check, check_categories, check_counts, post, report, with_machine }
import ../test/years { day, hour, year }

// Each day a job waits, while its hold moves between two sets of nodes. Then it runs for a minute.
fn post_holds(api: web.Client, node_count: Int, seconds: Int, sets: [Text]) {
  for number in 0..365 {
    (job, begins) = ("{number}", year.from + number * day)
    var events: List<Text> = [
      submitted(begins, job, "big", node_count),
      started(begins + day, job, "1-{node_count}"),
      ended(begins + day + 60, job),
    ]

    for move in 0..day / seconds {
      from = begins + move * seconds
      events.push(reserved(from, from + seconds, "{job}.{move}", sets[move % 2], job))
    }

    post(api, events)
  }
}

fn check_first_hour(api: web.Client) {
  first_hour = Range { from: year.from, to: year.from + hour }
  began = Clock.monotonic()
  check_categories(report(api, "breakdown", first_hour), [
    ("held_for_large_job", 7_200_000),
    ("unexplained", 28_800_000),
  ])
  check_categories(report(api, "breakdown", Range { from: year.from, to: year.from }), [])
  check("conflicts", report(api, "conflicts", first_hour).at("count").int(), 0)
  check("jobs", report(api, "jobs", first_hour, "big").at("count").int(), 1)

  usage = report(api, "usage", first_hour, "big")
  check("waiting", usage.at("waiting_seconds").int(), hour)
  check("used", usage.at("used_node_seconds").int(), 0)
  check("still waiting", usage.at("jobs_still_waiting").int(), 1)

  page = report(api, "missed-starts", first_hour)
  missed = page.at("missed_starts").item(0)
  check("missed starts", page.at("count").int(), 1)
  check("unexplained", missed.at("unexplained_node_seconds").int(), 28_800_000)
  check("held", missed.at("held_node_seconds").int(), 7_200_000)
  if (missed.at("job").text(), missed.at("from").text(), missed.at("to").text())
      != ("0", "2026-01-01T00:00:00Z", "2026-01-01T01:00:00Z") {
    panic("the wrong start was missed")
  }

  if Clock.monotonic() - began > 1s { panic("the first hour's reports are slow") }
}

fn check_scattered_holds(api: web.Client) {
  post_holds(api, 2000, 300, [every_nth(2, 1, 2000), every_nth(2, 2, 2000)])
  check_first_hour(api)
  check_categories(report(api, "breakdown", year), [
    ("running", 43_680_000),
    ("held_for_large_job", 63_050_160_000),
    ("unexplained", 252_266_160_000),
  ])
  usage = check_counts(api, year, "big", 365, 365)
  check("used", usage.at("used_node_seconds").int(), 43_680_000)
}

fn check_wide_holds(api: web.Client) {
  post_holds(api, 8000, 30, ["1-8000", "2-8001"])
  check_categories(report(api, "breakdown", year), [
    ("running", 174_720_000),
    ("held_for_large_job", 252_113_290_920),
    ("too_few_nodes_free", 43_669_080),
    ("unexplained", 63_028_320_000),
  ])
  usage = check_counts(api, year, "big", 365, 365)
  check("used", usage.at("used_node_seconds").int(), 174_720_000)
}

fn check_scattered_jobs(api: web.Client) {
  sets = List.filled_by(100, index => every_nth(100, index + 1, 100))
  var events = List<Text>()
  for round in 0..10_000 {
    begins = year.from + 3150 * round
    for index, nodes in sets {
      job = "{round}.{index + 1}"
      events.extend([
        submitted(begins, job, "p{index + 1}", 100),
        started(begins + 60, job, nodes),
        ended(begins + 2800, job),
      ])
    }

    if round % 25 == 24 { post(api, replace(edit events, [])) }
  }

  check_categories(report(api, "breakdown", year, unit: "node_hours"), [
    ("running", 76_111_111),
    ("no_demand", 9_822_222),
    ("unexplained", 1_666_667),
  ])
  usage = check_counts(api, year, "p1", 10_000, 10_000)
  check("used", usage.at("used_node_seconds").int(), 2_740_000_000)
  check("started", usage.at("jobs_started").int(), 10_000)
  check("median wait", usage.at("median_wait_seconds").int(), 60)
}

fn main() {
  with_machine("scattered-holds", 10_000, check_scattered_holds)
  with_machine("wide-holds", 10_000, check_wide_holds)
  with_machine("scattered-jobs", 10_000, check_scattered_jobs)
}
