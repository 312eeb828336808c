// How scripts start the built server, call it and check its reports. They begin in an empty folder,
// with the program's path in PROGRAM and its address in URL.
import exec
import json
import settings
import web
import ./events { at }

const token: Literal = "an-operator-token-for-this-script"

// Runs a scene on a new machine, whose data is in a folder of its own.
pub fn with_machine<E>(folder: Setting, node_count: Int, scene: fn(web.Client) fails E) {
  server = start(folder)
  scene(describe_machine(node_count))
  stop(server)
}

// The same, but the server is killed between the two scenes, so the second only has what's really
// on the disk.
pub fn with_killed_machine<E>(
  folder: Setting,
  node_count: Int,
  before: fn(web.Client) fails E,
  after: fn(web.Client) fails E,
) {
  killed = start(folder)
  api = describe_machine(node_count)
  before(api)
  _ = exec.stop(killed, :kill, 0s)

  server = start(folder)
  after(api)
  stop(server)
}

fn start(folder: Setting) -> exec.Child {
  program = settings.program("PROGRAM") else panic("PROGRAM isn't set")
  options = exec.Start {
    output: :pipe,
    settings: [
      exec.EnvVar { name: "OPERATOR_TOKENS", value: "olga:{token}" },
      exec.EnvVar { name: "DATA", value: folder },
    ],
    overrides: exec.any_environment(),
  }

  :started(server) = exec.start(program, options) else panic("the server didn't start")
  if Exec.stream(server, :output)?.next() is none { panic("the server didn't start") }
  server
}

fn stop(take server: exec.Child) {
  if exec.stop(server, :term, 10s) is not :exited(0) { panic("the server didn't stop cleanly") }
}

// Returns the operator who did that. Each of their requests has to be answered in 30s.
fn describe_machine(node_count: Int) -> web.Client {
  url = settings.url("URL") else panic("URL isn't set")
  var api = web.Client { site: web.site(url), timeout: 30s }
  api.auth = web.bearer_from_secret(token, url)
  _ = call(api, "PUT", "/machine", json.object().put("node_count", node_count).finish())
  api
}

fn call(api: web.Client, method: Literal, path: Url, body: Str = "") -> json.Doc {
  request = web.Request { method, body: :bytes("application/json", body.bytes) }
  json.parse(api.request(path, request).body)
}

// The batches have as many events as are allowed, so some of them part a job's events.
pub fn post(api: web.Client, events: [Text]) {
  for batch in events.chunks(10_000) {
    receipt = call(api, "POST", "/events", "\{\"events\":[{batch.join(",")}]}")
    check("events recorded", receipt.at("recorded").int(), batch.size)
  }
}

// In seconds since 1970.
pub data Range { from: Int, to: Int }

// Each report ignores the options that it doesn't have.
pub fn report(
  api: web.Client,
  name: Str,
  range: Range,
  project: Str = "",
  unit: Str = "node_seconds",
  limit: Int = 1000,
) -> json.Doc {
  (from, to) = (at(range.from), at(range.to))
  call(api, "GET", "/{name}?from={from}&to={to}&project={project}&unit={unit}&limit={limit}")
}

pub fn check(what: Literal, found: Int, expected: Int) {
  if found != expected { panic("{what}: found {found}, but expected {expected}") }
}

// The categories that aren't named have to be 0.
pub fn check_categories(breakdown: json.Doc, expected: [(Str, Int)]) {
  found = breakdown.at("categories")
  for (name, wanted) in expected {
    if found.at(name).int() != wanted {
      panic("{name}: found {found.at(name).int()}, but expected {wanted}")
    }
  }

  for name, amount in found.decode<Map<Text, Int>>() {
    if amount != 0 and not expected.any(each => each.0 == name) {
      panic("{name}: found {amount}, but expected 0")
    }
  }
}

// Checks the three lists of a range that has no conflicts, and returns the project's usage.
pub fn check_counts(
  api: web.Client,
  range: Range,
  project: Str,
  jobs: Int,
  missed_starts: Int,
) -> json.Doc {
  check("conflicts", report(api, "conflicts", range).at("count").int(), 0)
  check("missed starts", report(api, "missed-starts", range).at("count").int(), missed_starts)
  check("jobs", report(api, "jobs", range, project, limit: 10_000).at("count").int(), jobs)
  report(api, "usage", range, project)
}
