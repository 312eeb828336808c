import json
import ./breakdown { breakdown_of }
import ./periods { Period }
import ./worlds { random_world }

// These are read from the JSON, so that they don't share the code's list of categories.
fn figures(categories: Categories) -> List<Int> {
  json.decode<Map<Text, Int>>(json.encode(categories)).values()
}

fn expect_rounded(seconds: [Int], hours: [Int], total: Int) {
  expect hours.size == seconds.size and hours.sum() == total
  for index, exact in seconds { expect (3600 * hours[index] - exact).abs() < 3600 }
  nearest = seconds.map(exact => (exact + 1800) / 3600)
  if nearest.sum() == total { expect hours == nearest }
}

test "node-hours add up, are within one of the truth, and are the nearest if they can be" (
  seed: u64,
) {
  world = random_world(seed, :large)
  length = world.period.seconds() / 3600
  period = Period { from: world.period.from, to: world.period.from + 3600 * length }
  exact = breakdown_of(world.history, period) else panic("there's a machine")
  report = in_hours(exact)

  expect (report.from, report.to, report.node_count) == (exact.from, exact.to, world.node_count)
  expect report.total_node_hours == world.node_count * length
  expect report.conflicted_node_hours == (exact.conflicted_node_seconds + 1800) / 3600
  expect_rounded(figures(exact.categories), figures(report.categories), report.total_node_hours)

  expect report.projects.map(share => share.project) == exact.projects.map(share => share.project)
  expect report.projects.map(share => -share.used_node_hours).is_sorted()
  expect_rounded(
    exact.projects.map(share => share.used_node_seconds),
    report.projects.map(share => share.used_node_hours),
    report.categories.running,
  )
}
