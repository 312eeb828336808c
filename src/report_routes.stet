// The routes that report on a range of time.
import error
import json
import server/http { Request, SignedIn }
import server/verbs { Verbs }
import ./access { Operator }
import ./breakdown { breakdown_of }
import ./breakdown_in_hours { in_hours }
import ./conflicts { Conflicts, conflicts_in }
import ./events { Name }
import ./hours { hour }
import ./machine_routes { no_machine }
import ./missed_starts { MissedStarts, missed_starts_in }
import ./pages { Paging }
import ./periods { Period, Time }
import ./state { database }
import ./usage { Jobs, Usage, jobs_of, usage_of }

// A report replays every job in its range, which may be years long.
const replay_limits = http.Options { cpu: 60s, time_limit: 120s, memory: 2 << 30 }

pub fn add_routes(edit router: http.Router<Text>) {
  router.with(replay_limits, group => {
    group.read("GET /breakdown", show_breakdown)
    group.read("GET /conflicts", list_conflicts)
    group.read("GET /missed-starts", list_missed_starts)
    group.read("GET /usage", show_usage)
    group.read("GET /jobs", list_jobs)
  })
}

data Range is http.Query { from: Time, to: Time }

fn Range.period(self) -> Period {
  if @to.second < @from.second {
    fail error.with_field(
      error.bad_request("the range ends before it begins", code: "ends_before_it_begins"),
      "to",
    )
  }

  Period { from: @from.second, to: @to.second }
}

type Unit = node_seconds | node_hours

data InUnit is http.Query { unit: Unit = :node_seconds }

fn show_breakdown(_: Operator, request: Request, range: Range, wanted: InUnit) -> http.Response {
  period = range.period()
  if wanted.unit is :node_hours and period.seconds() % hour != 0 {
    fail error.with_field(
      error.bad_request("the range isn't a whole number of hours long", code: "not_whole_hours"),
      "to",
    )
  }

  body = database.read(request, state => {
    exact = breakdown_of(state.history, period) else fail no_machine()
    match wanted.unit {
      :node_seconds => json.encode(exact)
      :node_hours => json.encode(in_hours(exact))
    }
  })

  http.json(200, body)
}

fn list_conflicts(_: Operator, request: Request, range: Range, paging: Paging) -> Conflicts {
  period = range.period()
  database.read(
    request,
    state => conflicts_in(state.history, period, paging) else fail no_machine(),
  )
}

fn list_missed_starts(_: Operator, request: Request, range: Range, paging: Paging) -> MissedStarts {
  period = range.period()
  database.read(
    request,
    state => missed_starts_in(state.history, period, paging) else fail no_machine(),
  )
}

data OfProject is http.Query { project: Name }

fn show_usage(caller: SignedIn<Text>, request: Request, wanted: OfProject, range: Range) -> Usage {
  claim before usage_of(_, project, _) { access.permit_project(_, caller, project) returned _ }

  period = range.period()
  database.read(request, state => {
    access.permit_project(state, caller, wanted.project)
    usage_of(state.history, wanted.project, period) else fail no_machine()
  })
}

fn list_jobs(
  caller: SignedIn<Text>,
  request: Request,
  wanted: OfProject,
  range: Range,
  paging: Paging,
) -> Jobs {
  claim before jobs_of(_, project, _, _) { access.permit_project(_, caller, project) returned _ }

  period = range.period()
  database.read(request, state => {
    access.permit_project(state, caller, wanted.project)
    jobs_of(state.history, wanted.project, period, paging) else fail no_machine()
  })
}
