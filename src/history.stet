// Everything that the scheduler has told us. Each event fills in one blank in a row, so the rows
// don't depend on the order in which events arrive, and a repeated event changes nothing.
import json { Json }
import server/store
import ./events { BlockChanged, Event, Name, NodesReserved }
import ./facts { fact_in, facts_of }
import ./nodes { NodeCount, NodeId, NodeSet }
import ./periods { Time, last_second }
import ./reasons { ByReason, for_each_reason }
import ./switches { Switch }

pub data Submission { at: Time, project: Name, node_count: NodeCount }
pub data Start { at: Time, nodes: NodeSet }
pub data Job { submission: Submission? = none, start: Start? = none, end: Time? = none }

// What happened to one node in one second.
pub data NodeNews { failed: Bool = false, repaired: Bool = false }

// What happened to one of a job's reasons in one second.
pub data BlockNews { blocked: Bool = false, unblocked: Bool = false }

pub type BlockRow = ByReason<BlockNews>

pub fn blank_block_row() -> BlockRow { for_each_reason(_ => BlockNews {}) }

pub data Booking { nodes: NodeSet, from: Time, to: Time?, job: Name? }
pub data Reservation { booking: Booking? = none, released: Time? = none }

// Only this module can edit these.
pub type History {
  pub readonly node_count: NodeCount? = none,  // This is none until the machine is described.
  pub readonly jobs: store.Table<Text, Job, store.InMemory, JobIndexes> = store.Table(),
  pub readonly node_news: store.Table<(Int, Int), NodeNews> = store.Table(),  // by node and second
  pub readonly reservations: store.Table<Text, Reservation, store.InMemory, ReservationIndexes> =
    store.Table(),
  pub readonly block_news: store.Table<(Text, Int), BlockRow> = store.Table(),  // by job and second
}

pub History is store.Tables

// Jobs and reservations are grouped by how long they last, and then ordered by when they begin. So
// a report reads none that begin after its range, nor those that began too early to reach it.
pub data JobIndexes { lifetime_and_start: store.Index<(Int, Int)> }
pub data ReservationIndexes { lifetime_and_start: store.Index<(Int, Int)> }

// Those in group n last less than 2^n seconds. The last group can hold any.
pub const last_group = 39

pub fn group_for(start: Time, end: Time?) -> Int {
  claim 0 <= result <= last_group
  claim (end?.second else last_second) - start.second < 1 << result

  max((end?.second else last_second) - start.second, 0).bit_width()
}

JobIndexes is store.Indexes<Text, Job> {
  fn add_keys(edit self, _name: Text, job: Job) {
    arrival = job.arrival() else return
    @lifetime_and_start.add((group_for(arrival, job.end), arrival.second))
  }
}

ReservationIndexes is store.Indexes<Text, Reservation> {
  fn add_keys(edit self, _name: Text, reservation: Reservation) {
    from = reservation.booking?.from else return
    @lifetime_and_start.add((group_for(from, reservation.end()), from.second))
  }
}

// When the job was first heard of, or none if only its end has been posted.
fn Job.arrival(self) -> Time? { @submission?.at else @start?.at }

// When the reservation ran out or was released, whichever came first.
pub fn Reservation.end(self) -> Time? {
  planned = @booking?.to else return @released
  if @released is some(early) and early.second < planned.second { early } else { planned }
}

// These two are saved under their own fields' names, so they stay two types.
pub fn NodeNews.switch(self) -> Switch { Switch { went_on: @failed, went_off: @repaired } }
pub fn BlockNews.switch(self) -> Switch { Switch { went_on: @blocked, went_off: @unblocked } }

pub fn History.new() -> History { History {} }

pub type Outcome = recorded | repeated

pub type Refusal =
  | no_machine
  | no_such_node
  | too_many_nodes
  | out_of_order
  | ends_before_it_begins
  | contradiction

pub fn History.has_events(self) -> Bool {
  @jobs.size() > 0 or @node_news.size() > 0 or @reservations.size() > 0 or @block_news.size() > 0
}

// Returns false if it's too late, because events have been checked against another size.
pub fn History.set_node_count(edit self, node_count: NodeCount) -> Bool {
  if @has_events() and @node_count != node_count { return false }
  @node_count = node_count
  true
}

pub data Receipt is Json { recorded: Int = 0, repeated: Int = 0 }
pub data RefusedEvent { index: Size, refusal: Refusal }

// If this fails with a RefusedEvent, the caller has to discard the events before that one.
pub fn History.record_all(edit self, events: [Event]) -> Receipt {
  // Every event is counted, and is in the rows. Nothing else is added to them, or taken away.
  claim if succeeds { result.recorded + result.repeated == events.size }
  claim if succeeds { facts_of(self).add_up(facts_of(old self), events) }
  claim facts_of(self).keep(facts_of(old self)) and @node_count == old @node_count
  claim if facts_of(old self).are_valid() { facts_of(self).are_valid() }

  var receipt = Receipt {}
  for index, event in events {
    // The facts so far are those that were known, and those of the events that are done.
    invariant facts_of(self).add_up(facts_of(old self), events[..index])

    outcome = @record(event) catch refusal { fail RefusedEvent { index, refusal } }
    match outcome {
      :recorded => receipt.recorded += 1
      :repeated => receipt.repeated += 1
    }
  }

  receipt
}

// Fails with a Refusal, and then changes nothing.
pub fn History.record(edit self, event: Event) -> Outcome {
  claim succeeds == facts_of(old self).allow(event)
  claim if succeeds { facts_of(self).add_up(facts_of(old self), [event]) }
  claim if succeeds {
    (result is :repeated) == facts_of(old self).has(fact_in(event))
  }

  claim facts_of(self).keep(facts_of(old self))
  claim if facts_of(old self).are_valid() { facts_of(self).are_valid() }
  claim if fails { identical(facts_of(self), facts_of(old self)) }

  machine_size = @node_count else fail Refusal.no_machine
  match event {
    :job_submitted(submitted) => {
      if submitted.node_count > machine_size { fail Refusal.too_many_nodes }
      submission = Submission {
        at: submitted.at,
        project: submitted.project,
        node_count: submitted.node_count,
      }

      @update_job(submitted.job, job => fill_in(edit job.submission, submission))
    }
    :job_started(started) => {
      if started.nodes.highest() > machine_size { fail Refusal.no_such_node }
      start = Start { at: started.at, nodes: started.nodes }
      @update_job(started.job, job => fill_in(edit job.start, start))
    }
    :job_ended(ended) => @update_job(ended.job, job => fill_in(edit job.end, ended.at))
    :job_blocked(block) => @update_block(block, news => set_flag(edit news.blocked))
    :job_unblocked(block) => @update_block(block, news => set_flag(edit news.unblocked))
    :node_failed(failed) => {
      if failed.node > machine_size { fail Refusal.no_such_node }
      @update_node(failed.node, failed.at, news => set_flag(edit news.failed))
    }
    :node_repaired(repaired) => {
      if repaired.node > machine_size { fail Refusal.no_such_node }
      @update_node(repaired.node, repaired.at, news => set_flag(edit news.repaired))
    }
    :nodes_reserved(NodesReserved { reservation, nodes, from, to, job }) => {
      if nodes.highest() > machine_size { fail Refusal.no_such_node }
      if not is_no_later(from, to) { fail Refusal.ends_before_it_begins }
      booking = Booking { nodes, from, to, job }
      @update_reservation(reservation, row => fill_in(edit row.booking, booking))
    }
    :reservation_released(released) => {
      @update_reservation(released.reservation, row => fill_in(edit row.released, released.at))
    }
  }
}

inline fn History.update_job(
  edit self,
  name: Str,
  update: fn(edit Job) -> Outcome fails Refusal,
) -> Outcome {
  var job = @jobs.get(name) else Job {}
  outcome = update(edit job)
  if not job.is_in_order() { fail Refusal.out_of_order }
  if outcome is :recorded { @jobs.put(name, job) }
  outcome
}

inline fn History.update_block(
  edit self,
  block: BlockChanged,
  update: fn(edit BlockNews) -> Outcome,
) -> Outcome {
  var row = @block_news.get((block.job, block.at.second)) else blank_block_row()
  outcome = update(edit row.of(block.reason))
  if outcome is :recorded { @block_news.put((block.job, block.at.second), row) }
  outcome
}

inline fn History.update_node(
  edit self,
  node: NodeId,
  at: Time,
  update: fn(edit NodeNews) -> Outcome,
) -> Outcome {
  var news = @node_news.get((node, at.second)) else NodeNews {}
  outcome = update(edit news)
  if outcome is :recorded { @node_news.put((node, at.second), news) }
  outcome
}

inline fn History.update_reservation(
  edit self,
  name: Str,
  update: fn(edit Reservation) -> Outcome fails Refusal,
) -> Outcome {
  var reservation = @reservations.get(name) else Reservation {}
  outcome = update(edit reservation)
  if outcome is :recorded { @reservations.put(name, reservation) }
  outcome
}

fn set_flag(edit flag: Bool) -> Outcome {
  if replace(edit flag, true) { :repeated } else { :recorded }
}

fn fill_in<T: Equal + Copy + Owned>(edit blank: T?, fact: T) -> Outcome {
  if blank is some(known) {
    if known != fact { fail Refusal.contradiction }
    return :repeated
  }

  blank = fact
  :recorded
}

fn Job.is_in_order(self) -> Bool {
  (submitted, started) = (@submission?.at, @start?.at)
  is_no_later(submitted, started) and is_no_later(started, @end) and is_no_later(submitted, @end)
}

fn is_no_later(earlier: Time?, later: Time?) -> Bool {
  if earlier is some(a) and later is some(b) { a.second <= b.second } else { true }
}

// Each of these says whether `later` has every fact that the row has.
pub fn Job.is_kept_in(self, later: Job) -> Bool {
  (@submission is none or @submission == later.submission)
    and (@start is none or @start == later.start)
    and (@end is none or @end == later.end)
}

pub fn NodeNews.is_kept_in(self, later: NodeNews) -> Bool {
  (later.failed or not @failed) and (later.repaired or not @repaired)
}

pub fn blocks_are_kept(row: BlockRow, later: BlockRow) -> Bool {
  row.dependency.is_kept_in(later.dependency)
    and row.quota.is_kept_in(later.quota)
    and row.user.is_kept_in(later.user)
}

fn BlockNews.is_kept_in(self, later: BlockNews) -> Bool {
  (later.blocked or not @blocked) and (later.unblocked or not @unblocked)
}

pub fn Reservation.is_kept_in(self, later: Reservation) -> Bool {
  (@booking is none or @booking == later.booking)
    and (@released is none or @released == later.released)
}
