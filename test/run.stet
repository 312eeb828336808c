// Runs the built server at real sizes, on real sockets and files. Each check has a machine of its
// own, of the largest size.
import web
import ./events { blocked, ended, every_nth, started, submitted, unblocked }
import ./service {
  Range, check, check_categories, check_counts, post, report, with_killed_machine, with_machine,
}

const node_count = 1_000_000

// The first 10,000 nodes are 100 racks, and each runs one job in each slot.
const racks = 100
const rack_nodes = 100
const slots = 2000
const slot_seconds = 3000
const wait_seconds = 60
const run_seconds = 2700

fn post_racks(api: web.Client) {
  var events = List<Text>()
  for slot in 0..slots {
    for rack in 0..racks {
      (job, begins) = ("{slot}.{rack}", slot * slot_seconds)
      events.extend([
        submitted(begins, job, "p{rack}", rack_nodes),
        started(begins + wait_seconds, job, "{rack * rack_nodes + 1}-{(rack + 1) * rack_nodes}"),
        ended(begins + wait_seconds + run_seconds, job),
      ])
    }
  }

  post(api, events)
}

fn check_racks(api: web.Client) {
  range = Range { from: 0, to: slots * slot_seconds }
  running = slots * racks * rack_nodes * run_seconds
  unexplained = slots * node_count * wait_seconds
  check_categories(report(api, "breakdown", range), [
    ("running", running),
    ("unexplained", unexplained),
    ("no_demand", node_count * slots * slot_seconds - running - unexplained),
  ])

  usage = check_counts(api, range, "p7", slots, slots)
  check("used", usage.at("used_node_seconds").int(), running / racks)
  check("waiting", usage.at("waiting_seconds").int(), slots * wait_seconds)
}

// This list nearly fills a request.
fn odd_nodes() -> Text { every_nth(2, 1, node_count / 2) }

// One job has every node, and another has every second node.
fn post_scattered_conflict(api: web.Client) {
  post(api, [
    started(-20, "all", "1-{node_count}"),
    started(-10, "odd", odd_nodes()),
    ended(0, "all"),
    ended(0, "odd"),
  ])
}

fn check_scattered_conflict(api: web.Client) {
  range = Range { from: -20, to: 0 }
  breakdown = report(api, "breakdown", range)
  check_categories(breakdown, [("running", 20 * node_count)])
  check("conflicted", breakdown.at("conflicted_node_seconds").int(), 10 * node_count / 2)
  if report(api, "conflicts", range).at("conflicts").item(0).at("nodes").text() != odd_nodes() {
    panic("the wrong nodes conflict")
  }
}

const queue_jobs = 10_000

// The jobs are submitted together. Each is blocked for all but one second, which is its own.
fn post_queue(api: web.Client) {
  var events = List<Text>()
  for job in 0..queue_jobs {
    name = "queue.{job}"
    events.extend([
      submitted(0, name, "queue", 1),
      blocked(-1, name, "dependency"),
      unblocked(2 * job, name, "dependency"),
      blocked(2 * job + 1, name, "dependency"),
    ])
  }

  post(api, events)
}

fn check_queue(api: web.Client) {
  post_queue(api)
  range = Range { from: 0, to: 2 * queue_jobs }
  check_categories(report(api, "breakdown", range), [
    ("jobs_blocked", queue_jobs * node_count),
    ("unexplained", queue_jobs * node_count),
  ])

  blocked_seconds =
    report(api, "usage", range, "queue").at("blocked_seconds").at("dependency").int()
  check("blocked seconds", blocked_seconds, queue_jobs * (2 * queue_jobs - 1))

  page = report(api, "missed-starts", range, limit: 10_000)
  check("missed starts", page.at("count").int(), queue_jobs)
  last = page.at("missed_starts").item(queue_jobs - 1)
  check("missed nodes", last.at("unexplained_node_seconds").int(), node_count)
  if last.at("job").text() != "queue.{queue_jobs - 1}" { panic("the wrong job missed its start") }
}

// The longest range of whole hours, which is from the year 0 to the last hour of 9999. It's only
// compared with its own node-seconds, so the events may meet in any way.
fn check_hours(api: web.Client) {
  post_racks(api)
  post_scattered_conflict(api)
  post_queue(api)

  (year_zero, length) = (-62_167_219_200, 3_652_425 * 24 - 1)
  range = Range { from: year_zero, to: year_zero + 3600 * length }
  exact = report(api, "breakdown", range)
  found = report(api, "breakdown", range, unit: "node_hours")
  total = node_count * length
  check("node-hours", found.at("total_node_hours").int(), total)
  check_near(found.at("conflicted_node_hours").int(), exact.at("conflicted_node_seconds").int())

  var categories = 0, shares = 0
  for name, seconds in exact.at("categories").decode<Map<Text, Int>>() {
    hours = found.at("categories").at(name).int()
    check_near(hours, seconds)
    categories += hours
  }

  for index, share in exact.at("projects").items() {
    hours = found.at("projects").item(index).at("used_node_hours").int()
    check_near(hours, share.at("used_node_seconds").int())
    shares += hours
  }

  check("the categories' node-hours", categories, total)
  check("the projects' node-hours", shares, found.at("categories").at("running").int())
}

fn check_near(hours: Int, seconds: Int) {
  if (3600 * hours - seconds).abs() >= 3600 { panic("{hours} hours isn't near {seconds} seconds") }
}

// 4,000 jobs start on the same 10,000 nodes, and their ends are lost.
fn check_pile(api: web.Client) {
  (jobs, nodes) = (4000, 10_000)
  var events = List<Text>()
  for job in 0..jobs {
    events.extend([submitted(job, "{job}", "pile", nodes), started(job, "{job}", "1-{nodes}")])
  }

  post(api, events)

  // This reaches the year 9892, and the time that isn't charged doesn't fit in 64 bits.
  usage = report(api, "usage", Range { from: jobs, to: jobs + 250_000_000_000 }, "pile")
  check("used", usage.at("used_node_seconds").int(), 250_000_000_000 * nodes)
  if usage.at("uncharged_node_seconds").json() != "9997500000000000000" {
    panic("the uncharged time is wrong")
  }
}

fn main() {
  with_killed_machine("racks", node_count, post_racks, check_racks)
  with_killed_machine("scattered", node_count, post_scattered_conflict, check_scattered_conflict)
  with_machine("queue", node_count, check_queue)
  with_machine("hours", node_count, check_hours)
  with_machine("pile", node_count, check_pile)
}
