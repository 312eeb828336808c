// A service that accounts for every node-second of a supercomputer. NOTES.md lists the rules that
// must always hold, and README.md says how each is checked.

import cores
import settings
import system
import server/config
import server/http
import server/saved_state
import ./access
import ./breakdown
import ./conflicts
import ./event_routes
import ./key_routes
import ./machine_routes
import ./missed_starts
import ./report_routes
import ./sameness
import ./state { database }
import ./usage

// Each report is only made by the handler that checks who may see it.
claim never uses breakdown.breakdown_of except [report_routes.show_breakdown]
claim never uses conflicts.conflicts_in except [report_routes.list_conflicts]
claim never uses missed_starts.missed_starts_in except [report_routes.list_missed_starts]
claim never uses usage.usage_of except [report_routes.show_usage]
claim never uses usage.jobs_of except [report_routes.list_jobs]

fn add_routes(edit router: http.Router<Text>) {
  machine_routes.add_routes(edit router)
  key_routes.add_routes(edit router)
  event_routes.add_routes(edit router)
  report_routes.add_routes(edit router)
  router.health("/healthz", () => true)
}

fn main() {
  system.private_file_modes()  // so that this machine's other users can't read what it saves
  host = settings.host("HOST") else "127.0.0.1"
  port = settings.port("PORT") else 8080
  operators = config.tokens_from_env("OPERATOR_TOKENS")
  http_config = http.Config {
    max_body: 65_536,
    staff_role: access.operator_role,
    logged_params: ["id"],
  }

  // Check the settings first, since opening the data may upgrade it, and that can't be undone.
  http_config.validate(host)
  with saved_state.Store = database.open() {
    cores.each(config.core_count(port), _ => {
      http.serve(
        host,
        port,
        http_config,
        request => access.sign_in(operators, request),
        http.coded_errors,
        add_routes,
        store: database.upkeep(),
      )
    })
  }
}
