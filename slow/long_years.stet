// Years of moving holds and of scattered jobs, which take minutes to post and 4 GB to keep.
// README.md says how to run this.
import web
import ../test/service { at, check, event, post }
import ../test/years {
  check_categories, check_counts, day, hour, report, with_machine, year, year_begins,
}

fn every_nth(step: Int, first: Int, count: Int) -> Text {
  List.filled_by(count, index => "{first + step * index}").join(",")
}

// Each day a job waits, while its hold moves between two sets of nodes. Then it runs for a minute.
fn post_holds(api: web.Client, node_count: Int, seconds: Int, sets: [Text]) {
  for number in 0..year / day {
    (job, begins) = ("{number}", year_begins + number * day)
    var events: List<Text> = [
      event("submitted", job, begins, ",\"project\":\"big\",\"node_count\":{node_count}"),
      event("started", job, begins + day, ",\"nodes\":\"1-{node_count}\""),
      event("ended", job, begins + day + 60),
    ]

    for move in 0..day / seconds {
      (from, to) = (at(begins + move * seconds), at(begins + (move + 1) * seconds))
      events.push(
        "\{\"type\":\"nodes_reserved\",\"reservation\":\"{job}.{move}\",\"job\":\"{job}\","
          + "\"nodes\":\"{sets[move % 2]}\",\"from\":\"{from}\",\"to\":\"{to}\"}"
      )
    }

    post(api, events)
  }
}

fn check_first_hour(api: web.Client) {
  began = Clock.monotonic()
  check_categories(report(api, "breakdown", hour), [
    ("held_for_large_job", 7_200_000),
    ("unexplained", 28_800_000),
  ])
  check_categories(report(api, "breakdown", 0), [])
  check("conflicts", report(api, "conflicts", hour).at("count").int(), 0)
  check("jobs", report(api, "jobs", hour, "big").at("count").int(), 1)

  usage = report(api, "usage", hour, "big")
  check("waiting", usage.at("waiting_seconds").int(), hour)
  check("used", usage.at("used_node_seconds").int(), 0)
  check("still waiting", usage.at("jobs_still_waiting").int(), 1)

  page = report(api, "missed-starts", hour)
  missed = page.at("missed_starts").item(0)
  check("missed starts", page.at("count").int(), 1)
  check("unexplained", missed.at("unexplained_node_seconds").int(), 28_800_000)
  check("held", missed.at("held_node_seconds").int(), 7_200_000)
  if (missed.at("job").text(), missed.at("from").text(), missed.at("to").text())
      != ("0", "2026-01-01T00:00:00Z", "2026-01-01T01:00:00Z") {
    panic("the wrong start was missed")
  }

  if Clock.monotonic() - began > 1s { panic("the first hour's reports are slow") }
}

fn check_scattered_holds(api: web.Client) {
  post_holds(api, 2000, 300, [every_nth(2, 1, 2000), every_nth(2, 2, 2000)])
  check_first_hour(api)
  check_categories(report(api, "breakdown", year), [
    ("running", 43_680_000),
    ("held_for_large_job", 63_050_160_000),
    ("unexplained", 252_266_160_000),
  ])
  usage = check_counts(api, "big", 365, 365)
  check("used", usage.at("used_node_seconds").int(), 43_680_000)
}

fn check_wide_holds(api: web.Client) {
  post_holds(api, 8000, 30, ["1-8000", "2-8001"])
  check_categories(report(api, "breakdown", year), [
    ("running", 174_720_000),
    ("held_for_large_job", 252_113_290_920),
    ("too_few_nodes_free", 43_669_080),
    ("unexplained", 63_028_320_000),
  ])
  usage = check_counts(api, "big", 365, 365)
  check("used", usage.at("used_node_seconds").int(), 174_720_000)
}

fn check_scattered_jobs(api: web.Client) {
  sets = List.filled_by(100, index => every_nth(100, index + 1, 100))
  var events = List<Text>()
  for round in 0..10_000 {
    begins = year_begins + 3150 * round
    for index, nodes in sets {
      job = "{round}.{index + 1}"
      events.extend([
        event("submitted", job, begins, ",\"project\":\"p{index + 1}\",\"node_count\":100"),
        event("started", job, begins + 60, ",\"nodes\":\"{nodes}\""),
        event("ended", job, begins + 2800),
      ])
    }

    if round % 25 == 24 { post(api, replace(edit events, [])) }
  }

  check_categories(report(api, "breakdown", year, unit: "node_hours"), [
    ("running", 76_111_111),
    ("no_demand", 9_822_222),
    ("unexplained", 1_666_667),
  ])
  usage = check_counts(api, "p1", 10_000, 10_000)
  check("used", usage.at("used_node_seconds").int(), 2_740_000_000)
  check("started", usage.at("jobs_started").int(), 10_000)
  check("median wait", usage.at("median_wait_seconds").int(), 60)
}

fn main() {
  with_machine("scattered-holds", 10_000, check_scattered_holds)
  with_machine("wide-holds", 10_000, check_wide_holds)
  with_machine("scattered-jobs", 10_000, check_scattered_jobs)
}
