// Events as a scheduler writes them. Times are in seconds since 1970. This shares no code with the
// server, so that the scripts would notice if its JSON changed.
import json
import time

pub fn at(second: Int) -> Text { time.format(Moment.from_seconds(second)) }

fn job_event(kind: Str, second: Int, job: Str) -> json.Writer {
  json.object().put("type", kind).put("at", at(second)).put("job", job)
}

pub fn submitted(second: Int, job: Str, project: Str, node_count: Int) -> Text {
  job_event("job_submitted", second, job)
    .put("project", project)
    .put("node_count", node_count)
    .finish()
}

pub fn started(second: Int, job: Str, nodes: Str) -> Text {
  job_event("job_started", second, job).put("nodes", nodes).finish()
}

pub fn ended(second: Int, job: Str) -> Text { job_event("job_ended", second, job).finish() }

pub fn blocked(second: Int, job: Str, reason: Str) -> Text {
  job_event("job_blocked", second, job).put("reason", reason).finish()
}

pub fn unblocked(second: Int, job: Str, reason: Str) -> Text {
  job_event("job_unblocked", second, job).put("reason", reason).finish()
}

// A hold for a job.
pub fn reserved(from: Int, to: Int, reservation: Str, nodes: Str, job: Str) -> Text {
  json.object()
    .put("type", "nodes_reserved")
    .put("reservation", reservation)
    .put("nodes", nodes)
    .put("from", at(from))
    .put("to", at(to))
    .put("job", job)
    .finish()
}

// A list of nodes that aren't neighbors, such as "1,3,5".
pub fn every_nth(step: Int, first: Int, count: Int) -> Text {
  List.filled_by(count, index => "{first + step * index}").join(",")
}
