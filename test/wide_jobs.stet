// A year of one job an hour, on all or nearly all of the largest machine.
import web
import ./events { ended, started, submitted }
import ./service { check, check_categories, check_counts, post, report, with_machine }
import ./years { hour, year }

const node_count = 1_000_000
const jobs = 365 * 24

// Each job leaves out `step` more of the first nodes than the one before.
fn post_jobs(api: web.Client, step: Int) {
  var events = List<Text>()
  for job in 0..jobs {
    (begins, unused) = (year.from + job * hour, job * step)
    events.extend([
      submitted(begins, "{job}", "wide", node_count - unused),
      started(begins, "{job}", "{unused + 1}-{node_count}"),
      ended(begins + 3000, "{job}"),
    ])
  }

  post(api, events)
}

fn main() {
  with_machine("whole", node_count, api => {
    post_jobs(api, 0)
    check_categories(report(api, "breakdown", year, unit: "node_hours"), [
      ("running", 7_300_000_000),
      ("no_demand", 1_460_000_000),
    ])
    usage = check_counts(api, year, "wide", jobs, 0)
    check("used", usage.at("used_node_seconds").int(), 7_300_000_000 * hour)
  })

  with_machine("shrinking", node_count, api => {
    post_jobs(api, 1)
    check_categories(report(api, "breakdown", year), [
      ("running", 26_164_906_740_000),
      ("no_demand", 5_371_093_260_000),
    ])
    usage = check_counts(api, year, "wide", jobs, 0)
    check("used", usage.at("used_node_seconds").int(), 26_164_906_740_000)
  })
}
