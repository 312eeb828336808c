// Who may use each route. sameness.tests has what a leader can learn from those that they may use.
import server/access_test { Customer }
import server/request_search
import server/scenarios { Reply, TestClient, anonymous, as_user }
import ./events { Event }
import ./samples {
  blocked, ended, failed, released, repaired, reserved, runs_from, started, submitted, unblocked,
}
import ./scenes {
  holder_of, issue_key, minute, operator, operator_token, post_events, report, set_up_machine,
  the_hour, with_events, with_server,
}

with scenarios

// One event of each kind.
fn events_of(name: Str) -> List<Event> {
  job = "{name}-job"
  [
    submitted(minute(0), job, "{name}-project", 2),
    reserved(minute(0), minute(30), "{name}-hold", "1-2", job),
    blocked(minute(2), job, :quota),
    unblocked(minute(5), job, :quota),
    started(minute(10), job, "1-2"),
    released(minute(10), "{name}-hold"),
    failed(minute(20), 1),
    repaired(minute(30), 1),
    ended(minute(40), job),
  ]
}

// Returns the holder of a key that has been revoked, after `use` has shown that it worked.
fn revoked_after(key: Reply, use: fn(TestClient) -> Reply) -> TestClient {
  expect use(holder_of(key)).status() == 200
  expect operator().delete("/keys/{key.text_at("id")}").status() == 204
  holder_of(key)
}

// A customer is a project, with its leader. The last two tests find each route by themselves.
fn set_up_project(name: Str) -> Customer {
  set_up_machine(10)
  project = "{name}-project"
  scheduler = holder_of(issue_key("{name}-scheduler", "scheduler"))
  for event in events_of(name) { expect post_events(scheduler, [event]).status() == 200 }
  leader = holder_of(issue_key(name, "leader", project))
  for path in ["/usage", "/jobs"] {
    expect leader.get("{path}?project={project}&{the_hour()}").status() == 200
  }

  for path in ["/breakdown", "/conflicts", "/missed-starts"] {
    expect operator().get("{path}?{the_hour()}").status() == 200
  }

  for unit in ["node_seconds", "node_hours"] {
    expect report("/breakdown", "&unit={unit}").status() == 200
  }

  former_leader = revoked_after(issue_key("{name}-former", "leader", project), holder => {
    holder.get("/jobs?project={project}&{the_hour()}")
  })

  former_scheduler =
    revoked_after(issue_key("{name}-old", "scheduler"), holder => post_events(holder, []))
  Customer {
    people: [leader],
    staff: [operator(), scheduler],
    staff_only: ["/machine", "/keys/*", "/events", "/breakdown", "/conflicts", "/missed-starts"],
    refused: [
      (former_leader, "/* except /healthz"),
      (former_scheduler, "/* except /healthz"),
      (scheduler, "/* except /healthz /events"),
    ],
  }
}

test "only operators see the missed starts, or the breakdown in node-hours" {
  path = each("/missed-starts?{the_hour()}", "/breakdown?{the_hour()}&unit=node_hours")
  with_events(runs_from(minute(0), "1", "climate", "1-6"), () => {
    expect operator().get(path).status() == 200
    expect anonymous().get(path).status() == 401
    expect holder_of(issue_key("ann", "leader", "climate")).get(path).status() == 403
    expect holder_of(issue_key("slurm", "scheduler")).get(path).status() == 403
  })
}

test "a leader sees their own project's usage and waits, and nothing else" {
  with_server(() => {
    set_up_machine(10)
    events = [
      submitted(minute(0), "ice", "climate", 2),
      started(minute(10), "ice", "1-2"),
      submitted(minute(5), "plasma", "fusion", 1),
      started(minute(5), "plasma", "2"),
      ended(minute(20), "plasma"),
      submitted(minute(30), "cloud", "climate", 9),
      blocked(minute(45), "cloud", :quota),
    ]

    expect post_events(operator(), events).status() == 200
    ann = holder_of(issue_key("ann", "leader", "climate"))
    expect ann.get("/usage?project=climate&{the_hour()}").body
      == `{"project":"climate","from":"2027-01-06T09:00:00Z","to":"2027-01-06T10:00:00Z",`
        + `"used_node_seconds":5400,"uncharged_node_seconds":600,"waiting_seconds":2400,`
        + `"blocked_seconds":{"dependency":0,"quota":900,"user":0},`
        + `"jobs_still_waiting":1,"jobs_started":1,"median_wait_seconds":600,"longest_wait_seconds":600}`

    expect ann.get("/jobs?project=climate&{the_hour()}&offset=1").body
      == `{"count":2,"jobs":[{"job":"cloud","project":"climate","node_count":9,`
        + `"submitted":"2027-01-06T09:30:00Z","started":null,"ended":null,"waiting_seconds":1800,`
        + `"blocked_seconds":{"dependency":0,"quota":900,"user":0},`
        + `"used_node_seconds":0,"uncharged_node_seconds":0}]}`

    scheduler = holder_of(issue_key("slurm", "scheduler"))
    for path in ["/usage", "/jobs"] {
      for project in ["fusion", "Climate", "unheard-of"] {
        expect ann.get("{path}?project={project}&{the_hour()}").status() == 403
      }

      fusion = "{path}?project=fusion&{the_hour()}"
      expect operator().get(fusion).contains(`"used_node_seconds":900`)
      expect scheduler.get(fusion).status() == 403 and anonymous().get(fusion).status() == 401
    }

    for path in ["/breakdown?{the_hour()}", "/conflicts?{the_hour()}", "/keys"] {
      expect ann.get(path).status() == 403
    }
  })
}

// The access test below can't make up a time or a set of nodes, so it notes that it couldn't send
// some kinds of event. This sends every kind as every caller.
test "no kind of event is saved for anyone but the scheduler or an operator" {
  with_server(() => {
    set_up_machine(10)
    refused = [
      (anonymous(), 401),
      (as_user("eve").with_header("authorization", "Bearer {operator_token}x"), 401),
      (revoked_after(issue_key("old", "scheduler"), holder => post_events(holder, [])), 401),
      (holder_of(issue_key("ann", "leader", "avocet-project")), 403),
      (holder_of(issue_key("bo", "leader", "bittern-project")), 403),
    ]

    author = if each(true, false) { operator() } else { holder_of(issue_key("slurm", "scheduler")) }
    for event in events_of("avocet") {
      for (client, status) in refused { expect post_events(client, [event]).status() == status }

      // It would be a repeat if any of those had saved it.
      expect post_events(author, [event]).body == `{"recorded":1,"repeated":0}`
    }
  })
}

test "each route keeps projects apart" {
  set_time_limit(5m)
  access_test.run(with_server, set_up_project)
}

test "no sequence of requests breaks a rule or causes a panic" (seed: request_search.Seed) {
  // The set-up's events have fixed the machine's size, so that route has nothing left to save.
  request_search.run(with_server, seed, set_up_project, except: ["PUT /machine"])
}
