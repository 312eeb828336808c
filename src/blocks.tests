// When a job is blocked, and what that does to each report.
import server/scenarios { power_loss, start }
import ./events { Event }
import ./samples { blocked, started, submitted, unblocked }
import ./scenes { categories, minute, missed, operator, post_events, report, with_events }
import ./sweep { Categories }

with scenarios

test "time that a job spends blocked isn't unexplained, though it's part of the job's wait" {
  events = [
    submitted(minute(0), "A", "a", 4),
    blocked(minute(0), "A", :dependency),
    unblocked(minute(30), "A", :dependency),
    started(minute(40), "A", "1-4"),
  ]

  with_events(events, () => {
    expect categories()
      == Categories { running: 4800, no_demand: 7200, jobs_blocked: 18_000, unexplained: 6000 }
    expect report("/missed-starts").body
      == `{"count":1,"missed_starts":[{"from":"2027-01-06T09:30:00Z","to":"2027-01-06T09:40:00Z",`
        + `"job":"A","project":"a","node_count":4,"unexplained_node_seconds":6000,`
        + `"held_node_seconds":0}]}`

    usage = report("/usage", "&project=a")
    expect usage.int_at("waiting_seconds") == 2400 and usage.int_at("longest_wait_seconds") == 2400
    expect usage.contains(`"blocked_seconds":{"dependency":1800,"quota":0,"user":0}`)
  })
}

test "each reason goes on and off by itself, in any order of posting and after a restart" {
  events: List<Event> = [
    submitted(minute(0), "A", "a", 4),
    started(minute(45), "A", "1-4"),
    blocked(minute(-10), "A", :quota),
    unblocked(minute(30), "A", :quota),
    blocked(minute(10), "A", :dependency),
    unblocked(minute(20), "A", :dependency),
    blocked(minute(35), "A", :user),
    unblocked(minute(35), "A", :user),
    unblocked(minute(38), "A", :user),
    blocked(minute(40), "A", :user),
  ]

  is_reversed = each(false, true)
  with_events(if is_reversed { events.reversed() } else { events }, () => {
    if is_reversed {
      expect post_events(operator(), events.reversed()).body == `{"recorded":0,"repeated":10}`
      power_loss()
      start([])
    }

    jobs = report("/jobs", "&project=a")
    expect jobs.int_at("jobs.0.waiting_seconds") == 2700
    expect jobs.contains(`"blocked_seconds":{"dependency":600,"quota":1200,"user":300}`)
    expect categories()
      == Categories { running: 3600, no_demand: 5400, jobs_blocked: 21_000, unexplained: 6000 }
    expect missed(report("/missed-starts")) == [("A", 30, 40, 6000, 0)]
  })
}
