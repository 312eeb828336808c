// The history as claims see it: the facts that have been posted, with no trace of the order that
// they came in. Nothing here runs.
import ./events { Event }
import ./history {
  BlockNews, BlockRow, Booking, History, Job, NodeNews, Reservation, Start, Submission,
  blocks_are_kept,
}
import ./periods { Period, Time }
import ./reasons { Reason }

pub spec data Facts {
  node_count: Size,  // This is 0 until the machine is described.
  jobs: SpecMap<Text, Job>,
  node_news: SpecMap<(Int, Int), NodeNews>,
  reservations: SpecMap<Text, Reservation>,
  block_news: SpecMap<(Text, Int), BlockRow>,
}

pub spec fn facts_of(history: History) -> Facts {
  Facts {
    node_count: history.node_count else 0,
    jobs: history.jobs.contents(),
    node_news: history.node_news.contents(),
    reservations: history.reservations.contents(),
    block_news: history.block_news.contents(),
  }
}

// A row that hasn't been saved is a blank one.
pub spec fn Facts.job(self, name: Text) -> Job { @jobs.get(name) else Job {} }

pub spec fn Facts.news(self, node: Int, second: Int) -> NodeNews {
  @node_news.get((node, second)) else NodeNews {}
}

pub spec fn Facts.block(self, job: Text, reason: Reason, second: Int) -> BlockNews {
  if @block_news.get((job, second)) is some(row) { row.of(reason) } else { BlockNews {} }
}

pub spec fn Facts.reservation(self, name: Text) -> Reservation {
  @reservations.get(name) else Reservation {}
}

// What one event says.
pub type Fact =
  | submission(Text, Submission)
  | start(Text, Start)
  | end(Text, Time)
  | block(Text, Reason, Int)  // a job, a reason and a second
  | unblock(Text, Reason, Int)
  | failure(Int, Int)  // a node and a second
  | repair(Int, Int)
  | booking(Text, Booking)
  | release(Text, Time)

pub spec fn fact_in(event: Event) -> Fact {
  match event {
    :job_submitted(it) =>
      :submission(it.job, Submission { at: it.at, project: it.project, node_count: it.node_count })
    :job_started(it) => :start(it.job, Start { at: it.at, nodes: it.nodes })
    :job_ended(it) => :end(it.job, it.at)
    :job_blocked(it) => :block(it.job, it.reason, it.at.second)
    :job_unblocked(it) => :unblock(it.job, it.reason, it.at.second)
    :node_failed(it) => :failure(it.node, it.at.second)
    :node_repaired(it) => :repair(it.node, it.at.second)
    :nodes_reserved(it) =>
      :booking(it.reservation, Booking { nodes: it.nodes, from: it.from, to: it.to, job: it.job })
    :reservation_released(it) => :release(it.reservation, it.at)
  }
}

pub spec fn Facts.has(self, fact: Fact) -> Bool {
  match fact {
    :submission(name, submission) => @jobs.get(name)?.submission == some(submission)
    :start(name, start) => @jobs.get(name)?.start == some(start)
    :end(name, at) => @jobs.get(name)?.end == some(at)
    :block(job, reason, second) => @block(job, reason, second).blocked
    :unblock(job, reason, second) => @block(job, reason, second).unblocked
    :failure(node, second) => @node_news.get((node, second)) is some(news) and news.failed
    :repair(node, second) => @node_news.get((node, second)) is some(news) and news.repaired
    :booking(name, booking) => @reservations.get(name)?.booking == some(booking)
    :release(name, at) => @reservations.get(name)?.released == some(at)
  }
}

// Whether these are the facts of `before` and of `events`, and no others.
pub spec fn Facts.add_up(self, before: Facts, events: [Event]) -> Bool {
  @node_count == before.node_count and every fact: Fact {
    @has(fact) == (before.has(fact) or any event in events { fact_in(event) == fact })
  }
}

// Whether each row of `before` is still here, with all that it said.
pub spec fn Facts.keep(self, before: Facts) -> Bool {
  (every name, was in before.jobs { @jobs.get(name) is some(job) and was.is_kept_in(job) })
    and (every key, was in before.node_news {
      @node_news.get(key) is some(news) and was.is_kept_in(news)
    })
    and (every name, was in before.reservations {
      @reservations.get(name) is some(reservation) and was.is_kept_in(reservation)
    })
    and (every key, was in before.block_news {
      @block_news.get(key) is some(row) and blocks_are_kept(was, row)
    })
}

// Whether `record` has to take this event: it fits the machine and what's already known.
pub spec fn Facts.allow(self, event: Event) -> Bool {
  if @node_count == 0 { return false }
  match fact_in(event) {
    :submission(name, submission) => {
      job = @job(name)
      submission.node_count <= @node_count
        and (job.submission else submission) == submission
        and goes_forward(Job { ..job, submission })
    }
    :start(name, start) => {
      job = @job(name)
      (every span in start.nodes.spans { span.last <= @node_count })
        and (job.start else start) == start
        and goes_forward(Job { ..job, start })
    }
    :end(name, at) => {
      job = @job(name)
      (job.end else at) == at and goes_forward(Job { ..job, end: at })
    }
    :block(_, _, _) | :unblock(_, _, _) => true
    :failure(node, _) | :repair(node, _) => node <= @node_count
    :booking(name, booking) => {
      (every span in booking.nodes.spans { span.last <= @node_count })
        and (booking.to else booking.from).second >= booking.from.second
        and (@reservations.get(name)?.booking else booking) == booking
    }
    :release(name, at) => (@reservations.get(name)?.released else at) == at
  }
}

// The reports rely on this, and state.stet proves that every change keeps it true.
pub spec fn Facts.are_valid(self) -> Bool {
  every name: Text { goes_forward(@job(name)) }
}

pub spec fn is_around(job: Job, period: Period) -> Bool {
  (job.submission?.at else job.start?.at) is some(arrival)
    and arrival.second < period.to
    and not (job.end is some(end) and end.second < period.from)
}

pub spec fn goes_forward(job: Job) -> Bool {
  (if job.submission is some(first) and job.start is some(next) {
    first.at.second <= next.at.second
  })
    and (if job.submission is some(first) and job.end is some(end) {
      first.at.second <= end.second
    })
    and (if job.start is some(next) and job.end is some(end) { next.at.second <= end.second })
}
