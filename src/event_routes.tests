// Posting events, which are never lost once they're acknowledged. history.tests has more on which
// are refused, and access.tests on who may post them.
import json
import tasks
import server/scenarios { Reply, power_loss, start }
import ./samples { at, ended, started, submitted }
import ./scenes {
  categories, minute, operator, post_events, project_shares, set_up_machine, with_server,
}
import ./sweep { Categories }

with scenarios

// Each batch runs one job on a node of its own, from 09:10 to 09:20.
fn post_job(node: Int) -> Reply {
  job = "job-{node}"
  post_events(operator(), [
    submitted(minute(0), job, "p", 1),
    started(minute(10), job, "{node}"),
    ended(minute(20), job),
  ])
}

test "a batch is saved whole or not at all, and a refusal says which event is at fault" {
  with_server(() => {
    set_up_machine(10)
    refused =
      post_events(operator(), [submitted(minute(5), "j", "p", 2), started(minute(4), "j", "1-2")])
    expect refused.status() == 409 and refused.text_at("error") == "out_of_order"
    expect refused.text_at("field") == "events[1]"

    saved = post_events(operator(), [
      submitted(minute(5), "j", "p", 2),
      ended(minute(9), "j"),
      ended(minute(9), "j"),
    ])
    expect saved.body == `{"recorded":2,"repeated":1}`
  })
}

test "an event that can't be read gets 400" {
  with_server(() => {
    set_up_machine(10)
    for event in [
      `{"type":"job_paused","job":"j","at":"2027-01-06T09:00:00Z"}`,
      `{"type":"job_ended","job":"","at":"2027-01-06T09:00:00Z"}`,
      `{"type":"job_ended","job":"j","at":"2027-01-06T09:00:00.5Z"}`,
      `{"type":"job_started","job":"j","at":"2027-01-06T09:00:00Z","nodes":"4-2"}`,
    ] {
      expect operator().post("/events", "\{\"events\":[{event}]}").status() == 400
    }
  })
}

test "a block with an unknown reason or none gets 400, and nothing in its batch is saved" {
  with_server(() => {
    set_up_machine(10)
    good = json.encode(submitted(minute(0), "j", "p", 2))
    for kind in ["job_blocked", "job_unblocked"] {
      for reason in [`,"reason":"weather"`, `,"reason":"Quota"`, `,"reason":null`, ""] {
        bad = "\{\"type\":\"{kind}\",\"job\":\"j\",\"at\":\"{at(minute(0))}\"{reason}}"
        expect operator().post("/events", "\{\"events\":[{good},{bad}]}").status() == 400
      }
    }

    block = `{"type":"job_blocked","job":"j","at":"2027-01-06T09:00:00Z","reason":"quota"}`
    expect operator().post("/events", "\{\"events\":[{good},{block}]}").body
      == `{"recorded":2,"repeated":0}`
  })
}

// This runs many times, each with a different crash, power loss, full disk or failed sync.
test "whatever fails, an acknowledged batch is kept, and a retry doesn't count twice" {
  with_server(() => {
    set_up_machine(10)
    replies = simulate(() => tasks.map_index(3, task => post_job(task + 1)))
    for task, reply in replies {
      retry = post_job(task + 1).int_at("recorded")
      if reply.end is :status(200) { expect retry == 0 } else { expect retry == 0 or retry == 3 }
    }

    expect categories().running == 1800
    power_loss()
    start([])
    expect categories().running == 1800
  })
}

test "when two callers post different starts for one job, only one is recorded" {
  with_server(() => {
    set_up_machine(10)
    statuses = simulate(only: [], () => tasks.map_index(2, task => {
      post_events(operator(), [started(minute(0), "j", "1-{task + 1}")]).status()
    }))

    expect statuses.sorted() == [200, 409]
    expect categories().running == if statuses[0] == 200 { 3600 } else { 7200 }
  })
}

test "an event is a repeat however its time and its nodes are spelled" {
  with_server(() => {
    set_up_machine(10)
    first = `{"type":"job_started","job":"A","at":"2027-01-06T10:00:00+01:00","nodes":"3,1-2,2"}`
    again = `{"type":"job_started","job":"A","at":"2027-01-06T09:00:00Z","nodes":"1-3"}`
    expect operator().post("/events", "\{\"events\":[{first},{again}]}").body
      == `{"recorded":1,"repeated":1}`
    expect categories() == Categories { running: 10_800, no_demand: 25_200 }
    expect project_shares() == [(none, 10_800)]
  })
}
