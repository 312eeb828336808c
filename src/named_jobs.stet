// Jobs as the reports hold them.
import ./claimed_nodes { ClaimedNodes }
import ./facts { is_around }
import ./history { History, Job, Start, Submission }
import ./lifetimes { Gathered, gather }
import ./periods { Period, Time }

// A job as a report holds it.
pub type NamedJob {
  pub readonly name: Text,
  pub readonly submission: Submission?,
  pub readonly start: Allocation?,
  pub readonly end: Time?,
  pub readonly proof_row: ProofOnly<Job>,  // the whole saved row, which takes no memory
}
  claim @submission == @proof_row.submission and @end == @proof_row.end
  claim @start?.at == @proof_row.start?.at
  claim if @start is some(start) { @proof_row.start?.nodes == some(start.nodes.set) }

// A job's start, as a report holds it.
pub data Allocation { at: Time, nodes: ClaimedNodes }

fn NamedJob.new(history: History, take name: Text, take job: Job) -> NamedJob {
  proved require history.jobs.row(name) == job
  claim result.name == old name and result.proof_row == old job

  row: ProofOnly<Job> = proof_only(job)
  Job { submission, start, end } = take job
  held = match take start {
    some(Start { at, nodes }) =>
      some(Allocation { at, nodes: ClaimedNodes.of_job(history, name, nodes) })
    none => none
  }

  NamedJob { name, submission, start: held, end, proof_row: row }
}

pub fn NamedJob.project(self) -> Text? { @submission?.project }

// When the job stopped waiting, or none if it still is.
pub fn NamedJob.left_queue(self) -> Time? { @start?.at else @end }

// The part of the period in which the job was waiting.
pub fn NamedJob.wait_in(self, period: Period) -> Period? {
  period.overlap((try @submission).at, @left_queue())
}

// The jobs that arrived before the period's end, and hadn't ended before its start.
pub fn jobs_during(history: History, period: Period) -> List<NamedJob> {
  claim every named in result {
    history.jobs.row(named.name) == named.proof_row and is_around(named.proof_row, period)
  }

  claim every name: Text {
    if history.jobs.row(name) is some(job) and is_around(job, period) {
      any named in result { named.name == name }
    }
  }

  gather<NamedJob>(history, period, _ => true)
}

pub NamedJob is Gathered {
  Row = Job

  fn of(history: History, take name: Text, take job: Job, _period: Period) -> NamedJob? {
    NamedJob(history, name, job)
  }

  spec fn row_name(self) -> Text { @name }
  spec fn is_due(_job: Job, _period: Period) -> Bool { true }
  spec fn is_true_to(self, history: History, period: Period) -> Bool {
    history.jobs.row(@name) == @proof_row and is_around(@proof_row, period)
  }
}
