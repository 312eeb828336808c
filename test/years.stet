// What the scripts that post a whole year share. Each year has a machine of its own.
import json
import web
import ./service { at, call, check, operator, start, stop }

pub const year_begins = 1_767_225_600  // 2026-01-01T00:00:00Z
pub const hour = 3600
pub const day = 24 * hour
pub const year = 365 * day

// Every report on a year has to be answered in 30s.
pub fn with_machine<E>(folder: Setting, node_count: Int, scene: fn(web.Client) fails E) {
  (server, api) = (start(folder), operator(30s))
  _ = call(api, "PUT", "/machine", "\{\"node_count\":{node_count}}")
  scene(api)
  stop(server)
}

// A report on the first seconds of the year.
pub fn report(
  api: web.Client,
  name: Str,
  seconds: Int,
  project: Str = "",
  unit: Str = "node_seconds",
) -> json.Doc {
  (from, to) = (at(year_begins), at(year_begins + seconds))
  call(api, "GET", "/{name}?from={from}&to={to}&project={project}&unit={unit}")
}

// The categories that aren't named have to be 0.
pub fn check_categories(breakdown: json.Doc, expected: [(Str, Int)]) {
  for name, found in breakdown.at("categories").decode<Map<Text, Int>>() {
    wanted = expected.first_where(each => each.0 == name)?.1 else 0
    if found != wanted { panic("{name}: found {found}, but expected {wanted}") }
  }
}

// Asks for the year's other four reports, and returns the project's usage.
pub fn check_counts(api: web.Client, project: Str, jobs: Int, missed_starts: Int) -> json.Doc {
  check("conflicts", report(api, "conflicts", year).at("count").int(), 0)
  check("missed starts", report(api, "missed-starts", year).at("count").int(), missed_starts)
  check("jobs", report(api, "jobs", year, project).at("count").int(), jobs)
  report(api, "usage", year, project)
}
