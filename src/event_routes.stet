// The route by which the scheduler posts events.
import error
import json { Json }
import server/http { Request, Response }
import server/verbs { Verbs }
import ./access { Scheduler }
import ./events { Event }
import ./facts { fact_in, facts_of }
import ./history { Refusal }
import ./machine_routes { no_machine }
import ./state { database }

pub fn add_routes(edit router: http.Router<Text>) {
  router.with(
    http.Options { max_body: 4 << 20, cpu: 2s },
    group => group.write("POST /events", post),
  )
}

// Other writers wait while a batch is saved.
type Events = List<Event> where it.size <= 10_000

data Batch is Json { events: Events }

// Saves all of a batch, or none of it.
fn post(scheduler: Scheduler, request: Request, batch: Batch) -> Response {
  database.write(request, scheduler.caller, (state, _) => {
    // The change that's saved before a 200 has every event of the batch.
    claim if succeeds {
      every event in batch.events { facts_of(state.history).has(fact_in(event)) }
    }

    receipt = state.history.record_all(batch.events) catch refused {
      fail error.with_field(error_for(refused.refusal), "events[{refused.index}]")
    }

    http.json_of(200, receipt)
  })
}

fn error_for(refusal: Refusal) -> error.Error {
  match refusal {
    :no_machine => no_machine()
    :no_such_node => error.bad_request("the machine has no such node", code: "no_such_node")
    :too_many_nodes =>
      error.bad_request("the job is larger than the machine", code: "too_many_nodes")
    :out_of_order =>
      error.conflict("a job is submitted, starts and ends in that order", code: "out_of_order")
    :ends_before_it_begins =>
      error.bad_request("the reservation ends before it begins", code: "ends_before_it_begins")
    :contradiction =>
      error.conflict("this event was recorded with other details", code: "contradiction")
  }
}
