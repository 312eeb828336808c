// Runs the built server at real sizes, on real sockets and files.
import exec
import web
import ./service { at, call, check, event, operator, post, start, stop }

// The largest machine. Its first 10,000 nodes are 100 racks, and each runs one job in each slot.
const node_count = 1_000_000
const racks = 100
const rack_nodes = 100
const slots = 2000
const slot_seconds = 3000
const wait_seconds = 60
const run_seconds = 2700

// The batches are the largest allowed, so some of them part a job's events.
fn post_jobs(api: web.Client) {
  var events = List<Text>()
  for slot in 0..slots {
    for rack in 0..racks {
      (job, begins) = ("{slot}.{rack}", slot * slot_seconds)
      nodes = "{rack * rack_nodes + 1}-{(rack + 1) * rack_nodes}"
      events.push(
        event("submitted", job, begins, ",\"project\":\"p{rack}\",\"node_count\":{rack_nodes}")
      )
      events.push(event("started", job, begins + wait_seconds, ",\"nodes\":\"{nodes}\""))
      events.push(event("ended", job, begins + wait_seconds + run_seconds))
    }
  }

  for batch in events.chunks(10_000) { post(api, batch) }
}

fn check_jobs(api: web.Client) {
  (from, to) = (at(0), at(slots * slot_seconds))
  breakdown = call(api, "GET", "/breakdown?from={from}&to={to}")
  found = breakdown.at("categories")
  running = slots * racks * rack_nodes * run_seconds
  unexplained = slots * node_count * wait_seconds
  check("running", found.at("running").int(), running)
  check("unexplained", found.at("unexplained").int(), unexplained)
  check(
    "no demand",
    found.at("no_demand").int(),
    node_count * slots * slot_seconds - running - unexplained,
  )

  usage = call(api, "GET", "/usage?project=p7&from={from}&to={to}")
  check("used", usage.at("used_node_seconds").int(), running / racks)
  check("waiting", usage.at("waiting_seconds").int(), slots * wait_seconds)
  check(
    "jobs",
    call(api, "GET", "/jobs?project=p7&from={from}&to={to}&limit=10000").at("count").int(),
    slots,
  )
  check(
    "missed starts",
    call(api, "GET", "/missed-starts?from={from}&to={to}").at("count").int(),
    slots,
  )
  check("conflicts", call(api, "GET", "/conflicts?from={from}&to={to}").at("count").int(), 0)
}

// One job has every node, and another has every second node, which nearly fills a request.
fn check_scattered_conflict(api: web.Client) {
  odd_nodes = List.filled_by(node_count / 2, index => "{2 * index + 1}").join(",")
  post(api, [
    event("started", "all", -20, ",\"nodes\":\"1-{node_count}\""),
    event("started", "odd", -10, ",\"nodes\":\"{odd_nodes}\""),
    event("ended", "all", 0),
    event("ended", "odd", 0),
  ])

  (from, to) = (at(-20), at(0))
  breakdown = call(api, "GET", "/breakdown?from={from}&to={to}")
  check("running", breakdown.at("categories").at("running").int(), 20 * node_count)
  check("conflicted", breakdown.at("conflicted_node_seconds").int(), 10 * node_count / 2)
  conflicts = call(api, "GET", "/conflicts?from={from}&to={to}")
  if conflicts.at("conflicts").item(0).at("nodes").text() != odd_nodes {
    panic("the wrong nodes conflict")
  }
}

// 4,000 jobs start on the same 10,000 nodes, and their ends are lost.
const pile_jobs = 4000
const pile_nodes = 10_000
const pile_begins = 10_000_000

fn check_pile(api: web.Client) {
  var events = List<Text>()
  for job in 0..pile_jobs {
    (name, begins) = ("pile.{job}", pile_begins + job)
    events.push(
      event("submitted", name, begins, ",\"project\":\"pile\",\"node_count\":{pile_nodes}")
    )
    events.push(event("started", name, begins, ",\"nodes\":\"1-{pile_nodes}\""))
  }

  post(api, events)

  // This reaches the year 9892, and the time that isn't charged doesn't fit in 64 bits.
  (from, to) = (at(pile_begins + pile_jobs), at(pile_begins + pile_jobs + 250_000_000_000))
  usage = call(api, "GET", "/usage?project=pile&from={from}&to={to}")
  check("used", usage.at("used_node_seconds").int(), 250_000_000_000 * pile_nodes)
  if usage.at("uncharged_node_seconds").json() != "9997500000000000000" {
    panic("the uncharged time is wrong")
  }
}

// 10,000 jobs are submitted together. Each is blocked for all but one second, which is its own.
const queue_jobs = 10_000
const queue_begins = 7_000_000

fn check_queue(api: web.Client) {
  var events = List<Text>()
  reason = ",\"reason\":\"dependency\""
  for job in 0..queue_jobs {
    name = "queue.{job}"
    events.push(event("submitted", name, queue_begins, ",\"project\":\"queue\",\"node_count\":1"))
    events.push(event("blocked", name, queue_begins - 1, reason))
    events.push(event("unblocked", name, queue_begins + 2 * job, reason))
    events.push(event("blocked", name, queue_begins + 2 * job + 1, reason))
  }

  for batch in events.chunks(10_000) { post(api, batch) }
  (from, to) = (at(queue_begins), at(queue_begins + 2 * queue_jobs))
  found = call(api, "GET", "/breakdown?from={from}&to={to}")
  check("blocked", found.at("categories").at("jobs_blocked").int(), queue_jobs * node_count)
  check("unexplained", found.at("categories").at("unexplained").int(), queue_jobs * node_count)

  usage = call(api, "GET", "/usage?project=queue&from={from}&to={to}")
  check(
    "blocked seconds",
    usage.at("blocked_seconds").at("dependency").int(),
    queue_jobs * (2 * queue_jobs - 1),
  )

  page = call(api, "GET", "/missed-starts?from={from}&to={to}&limit=10000")
  check("missed starts", page.at("count").int(), queue_jobs)
  last = page.at("missed_starts").item(queue_jobs - 1)
  check("missed nodes", last.at("unexplained_node_seconds").int(), node_count)
  if last.at("job").text() != "queue.{queue_jobs - 1}" { panic("the wrong job missed its start") }
}

// The longest range of whole hours. This runs before the pile is posted, which would slow it down.
fn check_hours(api: web.Client) {
  (from, to) = ("0000-01-01T00:00:00Z", "9999-12-31T23:00:00Z")
  exact = call(api, "GET", "/breakdown?from={from}&to={to}")
  found = call(api, "GET", "/breakdown?from={from}&to={to}&unit=node_hours")
  total = node_count * (3_652_425 * 24 - 1)
  check("node-hours", found.at("total_node_hours").int(), total)
  check_near(found.at("conflicted_node_hours").int(), exact.at("conflicted_node_seconds").int())

  var categories = 0, shares = 0
  for name, seconds in exact.at("categories").decode<Map<Text, Int>>() {
    hours = found.at("categories").at(name).int()
    check_near(hours, seconds)
    categories += hours
  }

  for index, share in exact.at("projects").items() {
    hours = found.at("projects").item(index).at("used_node_hours").int()
    check_near(hours, share.at("used_node_seconds").int())
    shares += hours
  }

  check("the categories' node-hours", categories, total)
  check("the projects' node-hours", shares, found.at("categories").at("running").int())
}

fn check_near(hours: Int, seconds: Int) {
  if (3600 * hours - seconds).abs() >= 3600 { panic("{hours} hours isn't near {seconds} seconds") }
}

fn main() {
  api = operator(60s)
  var server = start("data")
  _ = call(api, "PUT", "/machine", "\{\"node_count\":{node_count}}")
  post_jobs(api)
  check_scattered_conflict(api)

  // The events are really on the disk.
  _ = exec.stop(server, :kill, 0s)
  server = start("data")
  check_jobs(api)
  check_queue(api)
  check_hours(api)
  check_pile(api)
  stop(server)
}
