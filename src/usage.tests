import server/scenarios
import ./events { Event }
import ./model { claims_on, reason_at, submissions, waiting_at }
import ./samples { answered, ended, history_of, runs_from, started, submitted }
import ./scenes { categories, minute, missed, project_shares, report, with_events }
import ./sweep { Categories }
import ./worlds { Scale, random_world }

fn listed_jobs(project: Str) -> List<JobUsage> {
  json.decode<Jobs>(report("/jobs", "&project={project}").body).jobs
}

test "a project's usage and waits agree with counting each node in each second" (seed: u64) {
  world = random_world(seed, each(Scale.all))
  ours = submissions(world.events).filter(each => each.project == "climate").map(each => each.job)
  var used = Map<Text, Int>(), uncharged = Map<Text, Int>(), waited = Map<Text, Int>()
  var blocked = Map<(Text, Reason), Int>()
  for stretch in world.stretches() {
    (second, seconds) = (stretch.from, stretch.to - stretch.from)
    for each in waiting_at(world.events, second) {
      if not ours.has(each.job) { continue }
      waited.get_or_insert(each.job, 0) += seconds
      if reason_at(world.events, each.job, second) is some(reason) {
        blocked.get_or_insert((each.job, reason), 0) += seconds
      }
    }

    for node in 1..=world.node_count {
      for place, each in claims_on(world.events, node, second) {
        if each.kind is not :job or not ours.has(each.name) { continue }
        edit tally = if place == 0 { used } else { uncharged }
        tally.get_or_insert(each.name, 0) += seconds
      }
    }
  }

  usage = answered(usage_of(world.history, "climate", world.period))
  expect usage.used_node_seconds.value == used.values().sum()
  expect usage.uncharged_node_seconds.value == uncharged.values().sum()
  expect usage.waiting_seconds.value == waited.values().sum()
  expect usage.jobs_still_waiting
    == waiting_at(world.events, world.period.to - 1).count(each => ours.has(each.job))

  page = answered(jobs_of(world.history, "climate", world.period, Paging {}))
  expect page.jobs.map(job => job.submitted.second).is_sorted()
  expect page.jobs.sum(job => job.used_node_seconds + job.waiting_seconds)
    == usage.used_node_seconds.value + usage.waiting_seconds.value
  for job in page.jobs {
    expect ours.has(job.job)
    expect job.used_node_seconds == (used.get(job.job) else 0)
    expect job.uncharged_node_seconds == (uncharged.get(job.job) else 0)
    expect job.waiting_seconds == (waited.get(job.job) else 0)
  }

  for reason in Reason.all {
    expect usage.blocked_seconds.of(reason).value
      == ours.sum(job => blocked.get((job, reason)) else 0)
    for job in page.jobs {
      expect job.blocked_seconds.of(reason) == (blocked.get((job.job, reason)) else 0)
    }
  }
}

test "the median and longest waits are of the jobs that started in the range" {
  var events: List<Event> = [submitted(0, "canceled", "p", 1), ended(150, "canceled")]
  for second in [99, 100, 110, 120, 199, 200] {
    events.extend([submitted(0, "{second}", "p", 1), started(second, "{second}", "1")])
  }

  history = history_of(1, events)
  usage = answered(usage_of(history, "p", Period { from: 100, to: 200 }))
  expect (usage.jobs_started, usage.median_wait_seconds, usage.longest_wait_seconds)
    == (4, 120, 199)
  expect usage.jobs_still_waiting == 1

  quiet = answered(usage_of(history, "p", Period { from: 0, to: 99 }))
  expect quiet.jobs_started == 0 and quiet.median_wait_seconds is none
}

expect json.encode(Total { value: i128(Int.max_value()) + 1 }) == "9223372036854775808"

test "a job waits for the nodes that it asked for, and is charged for those that it got"
    with scenarios {
  events = runs_from(minute(0), "R", "r", "1-6")
    + [submitted(minute(0), "A", "a", 8), started(minute(20), "A", "7-9")]
  with_events(events, () => {
    expect categories() == Categories { running: 28_800, too_few_nodes_free: 4800, no_demand: 2400 }
    expect missed(report("/missed-starts")).is_empty()
    [job] = listed_jobs("a") else panic("the project has one job")
    expect (job.job, job.node_count, job.waiting_seconds) == ("A", 8, 1200)
    expect (job.used_node_seconds, job.uncharged_node_seconds) == (7200, 0)
  })
}

test "a job that ends as the range begins is listed, but not one that's submitted as it ends"
    with scenarios {
  events = runs_from(minute(-60), "E", "a", "1")
    + runs_from(minute(30), "Z", "a", "1")
    + [ended(minute(0), "E"), ended(minute(30), "Z"), submitted(minute(60), "L", "a", 1)]
  with_events(events, () => {
    expect listed_jobs("a").map(job => (copy job.job, job.waiting_seconds, job.used_node_seconds))
      == [("E", 0, 0), ("Z", 0, 0)]
    usage = json.decode<Usage>(report("/usage", "&project=a").body)
    expect (usage.jobs_started, usage.median_wait_seconds, usage.jobs_still_waiting) == (1, 0, 0)
    expect categories() == Categories { no_demand: 36_000 } and project_shares().is_empty()
  })
}
