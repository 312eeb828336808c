// Helpers for scenes, which run the real server on a simulated network, disk and clock. A scene's
// times are in minutes past 09:00 UTC on 2027-01-06, and its reports are on the hour from then.
import json
import server/scenarios { Reply, TestClient, as_user }
import ./breakdown { Breakdown }
import ./conflicts { Conflicts }
import ./events { Event }
import ./main
import ./missed_starts { MissedStarts }
import ./periods { Second, Time }
import ./samples { at }
import ./sweep { Categories }

pub fn minute(past_nine: Int) -> Second { 1_799_226_000 + 60 * past_nine }

pub fn minutes_past_nine(time: Time) -> Int {
  expect time.second % 60 == 0
  (time.second - minute(0)) / 60
}

pub fn range(from: Second, to: Second) -> Text { "from={at(from)}&to={at(to)}" }
pub fn the_hour() -> Text { range(minute(0), minute(60)) }

expect the_hour() == "from=2027-01-06T09:00:00Z&to=2027-01-06T10:00:00Z"

pub const operator_token = "an-operator-token-for-tests"

// A new server, whose machine hasn't been described.
pub fn with_server(scene: fn()) {
  scenarios.run(main.main, settings: ["OPERATOR_TOKENS=olga:{operator_token}"], scene)
}

// A new server, with these events on a machine of ten nodes.
pub fn with_events(events: List<Event>, scene: fn()) {
  with_server(() => {
    set_up_machine(10)
    expect post_events(operator(), events).status() == 200
    scene()
  })
}

pub fn operator() -> TestClient {
  as_user("olga").with_header("authorization", "Bearer {operator_token}")
}

pub fn set_up_machine(node_count: Int) {
  expect operator().put("/machine", "\{\"node_count\":{node_count}}").status() == 200
}

pub fn post_events(client: TestClient, events: List<Event>) -> Reply {
  client.post("/events", json.object().put("events", events).finish())
}

pub fn issue_key(label: Str, role: Str, project: Text? = none) -> Reply {
  var body = json.object().put("label", label).put("role", role)
  if project is some(name) { body = body.put("project", name) }
  operator().post("/keys", body.finish())
}

pub fn holder_of(key: Reply) -> TestClient { as_user(key.text_at("label")).with_login(key) }

// An operator's report on the hour.
pub fn report(path: Str, query: Str = "") -> Reply { operator().get("{path}?{the_hour()}{query}") }

fn breakdown_now() -> Breakdown { json.decode<Breakdown>(report("/breakdown").body) }

pub fn categories() -> Categories { breakdown_now().categories }

// Each project, with the node-seconds that it used.
pub fn project_shares() -> List<(Text?, Int)> {
  breakdown_now().projects.map(share => (copy share.project, share.used_node_seconds))
}

// Each is its nodes, its first and last minutes, and its claims.
pub fn listed_conflicts() -> List<(Text, Int, Int, Text)> {
  json.decode<Conflicts>(report("/conflicts").body).conflicts.map(each => {
    claims = each.claims.map(it => if it.name is some(name) {
      "{it.kind.name} {name}"
    } else {
      "{it.kind.name}"
    })

    ("{each.nodes}", minutes_past_nine(each.from), minutes_past_nine(each.to), claims.join(", "))
  })
}

// Each is its job, its first and last minutes, and its unexplained and held node-seconds.
pub fn missed(reply: Reply) -> List<(Text, Int, Int, Int, Int)> {
  json.decode<MissedStarts>(reply.body).missed_starts.map(
    each => (
      copy each.job,
      minutes_past_nine(each.from),
      minutes_past_nine(each.to),
      each.unexplained_node_seconds,
      each.held_node_seconds,
    )
  )
}
