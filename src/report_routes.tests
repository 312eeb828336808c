// What the reports' routes have in common: their ranges, their pages and their errors. Each
// report's own tests are beside its module.
import server/scenarios
import ./samples { at }
import ./scenes { minute, operator, range, report, set_up_machine, the_hour, with_server }

with scenarios

test "a range can be empty, but not backward or missing" {
  with_server(() => {
    set_up_machine(10)
    expect operator().get("/breakdown?{range(minute(5), minute(5))}").int_at("total_node_seconds")
      == 0
    expect operator().get("/breakdown?{range(minute(5), minute(5) - 1)}").status() == 400
    expect operator().get("/breakdown?from={at(minute(5))}").status() == 400
  })
}

test "missed starts are refused as conflicts are" {
  with_server(() => {
    early = report("/missed-starts")
    expect early.status() == 409 and early.text_at("error") == "no_machine"
    set_up_machine(10)
    expect report("/missed-starts").body == `{"count":0,"missed_starts":[]}`

    for query in [
      range(minute(5), minute(5) - 1),
      "from={at(minute(5))}",
      "{the_hour()}&limit=0",
      "{the_hour()}&limit=10001",
      "{the_hour()}&offset=-1",
    ] {
      refused = operator().get("/missed-starts?{query}")
      expect refused.status() == 400 and refused.body == operator().get("/conflicts?{query}").body
    }
  })
}

test "the breakdown has the same errors in node-hours as in node-seconds" {
  with_server(() => {
    expect report("/breakdown", "&unit=node_hours").text_at("error") == "no_machine"
    set_up_machine(10)
    for query in [
      range(minute(5), minute(5) - 1),
      range(minute(60), minute(0)),
      "from={at(minute(5))}",
    ] {
      refused = operator().get("/breakdown?{query}&unit=node_hours")
      expect refused.status() == 400 and refused.body == operator().get("/breakdown?{query}").body
    }
  })
}
