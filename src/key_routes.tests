// Issuing and revoking keys.
import tasks
import server/scenarios { as_user, start }
import ./samples { failed }
import ./scenes {
  holder_of, issue_key, minute, operator, post_events, range, set_up_machine, the_hour, with_server,
}

with scenarios

fn nodes_down() -> Int {
  operator().get("/breakdown?{range(minute(0), minute(0) + 1)}").int_at("categories.down")
}

test "the scheduler's key posts events and does nothing else, until it's revoked" {
  with_server(() => {
    set_up_machine(10)
    key = issue_key("slurm", "scheduler")
    scheduler = holder_of(key)
    expect post_events(scheduler, [failed(minute(0), 1)]).status() == 200
    expect scheduler.get("/breakdown?{the_hour()}").status() == 403
    expect scheduler.get("/conflicts?{the_hour()}").status() == 403
    expect scheduler.put("/machine", `{"node_count":10}`).status() == 403
    expect scheduler.post("/keys", `{"label":"spare","role":"scheduler"}`).status() == 403

    listed = operator().get("/keys")
    expect listed.text_at("keys.0.label") == "slurm" and not listed.contains(key.text_at("token"))
    expect operator().delete("/keys/{key.text_at("id")}").status() == 204
    expect operator().delete("/keys/{key.text_at("id")}").status() == 404
    expect post_events(scheduler, [failed(minute(0), 2)]).status() == 401
  })
}

test "a leader's key is for one project, can't post events, and can be revoked" {
  with_server(() => {
    set_up_machine(10)
    expect issue_key("ann", "leader").status() == 400
    expect issue_key("slurm", "scheduler", "climate").status() == 400
    expect issue_key("ann", "operator").status() == 400
    key = issue_key("ann", "leader", "climate")
    expect key.text_at("project") == "climate"
    expect post_events(holder_of(key), [failed(minute(0), 1)]).status() == 403

    own_usage = "/usage?project=climate&{the_hour()}"
    expect holder_of(key).get(own_usage).status() == 200
    expect operator().delete("/keys/{key.text_at("id")}").status() == 204
    expect holder_of(key).get(own_usage).status() == 401
  })
}

test "no event is saved with a key once its revocation is" {
  with_server(() => {
    set_up_machine(10)
    key = issue_key("slurm", "scheduler")
    seen = simulate(only: [], () => tasks.map_index(2, task => {
      if task == 0 {
        _ = post_events(holder_of(key), [failed(minute(0), 1)])
      } else {
        expect operator().delete("/keys/{key.text_at("id")}").status() == 204
      }

      nodes_down()
    }))

    expect nodes_down() == seen[1]
  })
}

test "a key outlasts the operator who issued it" {
  with_server(() => {
    set_up_machine(10)
    key = issue_key("ann", "leader", "a")
    new_token = "the-token-of-another-operator"
    start(["OPERATOR_TOKENS=omar:{new_token}"])

    usage = "/usage?project=a&{the_hour()}"
    expect operator().get(usage).status() == 401
    expect holder_of(key).get(usage).status() == 200
    successor = as_user("omar").with_header("authorization", "Bearer {new_token}")
    expect successor.delete("/keys/{key.text_at("id")}").status() == 204
    expect holder_of(key).get(usage).status() == 401
  })
}
