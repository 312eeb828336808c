// The routes that report on a range of time.
import error
import server/http { Request }
import server/verbs { Verbs }
import ./access { Operator }
import ./breakdown { Breakdown, breakdown_of }
import ./conflicts { Conflicts, conflicts_in }
import ./machine_routes { no_machine }
import ./pages { Paging }
import ./periods { Period, Time }
import ./state { database }

// A report replays every job in its range, which may be years long.
const replay_limits = http.Options { cpu: 60s, time_limit: 120s, memory: 2 << 30 }

pub fn add_routes(edit router: http.Router<Text>) {
  router.with(replay_limits, group => {
    group.read("GET /breakdown", show_breakdown)
    group.read("GET /conflicts", list_conflicts)
  })
}

data Range is http.Query { from: Time, to: Time }

fn Range.period(self) -> Period {
  if @to.second < @from.second {
    fail error.with_field(
      error.bad_request("the range ends before it begins", code: "ends_before_it_begins"),
      "to",
    )
  }

  Period { from: @from.second, to: @to.second }
}

fn show_breakdown(_: Operator, request: Request, range: Range) -> Breakdown {
  period = range.period()
  database.read(request, state => breakdown_of(state.history, period) else fail no_machine())
}

fn list_conflicts(_: Operator, request: Request, range: Range, paging: Paging) -> Conflicts {
  period = range.period()
  database.read(
    request,
    state => conflicts_in(state.history, period, paging) else fail no_machine(),
  )
}
