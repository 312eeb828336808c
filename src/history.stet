// Everything that the scheduler has told us. Each event fills in one blank in a row, so the rows
// don't depend on the order in which events arrive, and a repeated event changes nothing.
import server/store
import ./events { Event, Name }
import ./nodes { NodeCount, NodeSet }
import ./periods { Time }

pub data Submission { at: Time, project: Name, node_count: NodeCount }
pub data Start { at: Time, nodes: NodeSet }
pub data Job { submission: Submission? = none, start: Start? = none, end: Time? = none }

// Only this module can edit these.
pub type History {
  pub readonly node_count: NodeCount? = none,  // This is none until the machine is described.
  pub readonly jobs: store.Table<Text, Job> = store.Table(),
}

pub History is store.Tables

pub fn History.new() -> History { History {} }

pub type Outcome = recorded | repeated

pub type Refusal = no_machine | no_such_node | too_many_nodes | out_of_order | contradiction

pub fn History.has_events(self) -> Bool { @jobs.size() > 0 }

// Returns false if it's too late, because events have been checked against another size.
pub fn History.set_node_count(edit self, node_count: NodeCount) -> Bool {
  if @has_events() and @node_count != node_count { return false }
  @node_count = node_count
  true
}

// Fails with a Refusal, and then changes nothing.
pub fn History.record(edit self, event: Event) -> Outcome {
  machine_size = @node_count else fail Refusal.no_machine
  match event {
    :job_submitted(submitted) => {
      if submitted.node_count > machine_size { fail Refusal.too_many_nodes }
      submission = Submission {
        at: submitted.at,
        project: submitted.project,
        node_count: submitted.node_count,
      }

      @update_job(submitted.job, job => fill_in(edit job.submission, submission))
    }
    :job_started(started) => {
      if started.nodes.highest() > machine_size { fail Refusal.no_such_node }
      start = Start { at: started.at, nodes: started.nodes }
      @update_job(started.job, job => fill_in(edit job.start, start))
    }
    :job_ended(ended) => @update_job(ended.job, job => fill_in(edit job.end, ended.at))
  }
}

inline fn History.update_job(
  edit self,
  name: Str,
  update: fn(edit Job) -> Outcome fails Refusal,
) -> Outcome {
  var job = @jobs.get(name) else Job {}
  outcome = update(edit job)
  if not job.is_in_order() { fail Refusal.out_of_order }
  if outcome is :recorded { @jobs.put(name, job) }
  outcome
}

fn fill_in<T: Equal + Copy + Owned>(edit blank: T?, fact: T) -> Outcome {
  if blank is some(known) {
    if known != fact { fail Refusal.contradiction }
    return :repeated
  }

  blank = fact
  :recorded
}

fn Job.is_in_order(self) -> Bool {
  (submitted, started) = (@submission?.at, @start?.at)
  is_no_later(submitted, started) and is_no_later(started, @end) and is_no_later(submitted, @end)
}

fn is_no_later(earlier: Time?, later: Time?) -> Bool {
  if earlier is some(a) and later is some(b) { a.second <= b.second } else { true }
}

// Whether `later` has every fact that this has.
pub fn Job.is_kept_in(self, later: Job) -> Bool {
  (@submission is none or @submission == later.submission)
    and (@start is none or @start == later.start)
    and (@end is none or @end == later.end)
}
