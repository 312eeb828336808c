// Describing the machine.
import tasks
import server/scenarios { anonymous }
import ./samples { ended, started, submitted }
import ./scenes { categories, minute, operator, post_events, set_up_machine, with_server }

with scenarios

test "only an operator describes the machine" {
  with_server(() => {
    expect anonymous().put("/machine", `{"node_count":10}`).status() == 401
    expect operator().put("/machine", `{"node_count":0}`).status() == 400
    expect operator().put("/machine", `{"node_count":10}`).int_at("node_count") == 10
  })
}

test "the first event fixes the machine's size" {
  with_server(() => {
    expect post_events(operator(), [ended(minute(0), "j")]).text_at("error") == "no_machine"
    set_up_machine(4)
    set_up_machine(10)
    expect post_events(operator(), [started(minute(0), "j", "10")]).status() == 200
    expect operator().put("/machine", `{"node_count":4}`).text_at("error") == "size_is_fixed"
    set_up_machine(10)
  })
}

test "a machine can't shrink under an event that's being posted" {
  with_server(() => {
    set_up_machine(10)
    job = [
      submitted(minute(0), "j", "p", 1),
      started(minute(10), "j", "10"),
      ended(minute(20), "j"),
    ]
    statuses = simulate(only: [], () => tasks.map_index(2, task => {
      if task == 0 {
        post_events(operator(), job).status()
      } else {
        operator().put("/machine", `{"node_count":4}`).status()
      }
    }))

    expect statuses == [200, 409] or statuses == [400, 200]
    expect categories().running == if statuses[0] == 200 { 600 } else { 0 }
  })
}
