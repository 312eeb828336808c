// Whole reports, as they're sent.
import json
import ./breakdown { breakdown_of }
import ./conflicts { conflicts_in }
import ./history { History }
import ./missed_starts { missed_starts_in }
import ./pages { Paging }
import ./periods { Period }
import ./usage { jobs_of, usage_of }

pub fn leaders_reports(history: History, project: Str, period: Period) -> List<Text> {
  [
    json.encode(usage_of(history, project, period) else panic("there's a machine")),
    json.encode(jobs_of(history, project, period, Paging {}) else panic("there's a machine")),
  ]
}

pub fn all_reports(history: History, period: Period) -> List<Text> {
  leaders_reports(history, "climate", period) + [
    json.encode(breakdown_of(history, period) else panic("there's a machine")),
    json.encode(conflicts_in(history, period, Paging {}) else panic("there's a machine")),
    json.encode(missed_starts_in(history, period, Paging {}) else panic("there's a machine")),
  ]
}
