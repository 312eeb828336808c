// The part of the history that matters to one range of time, as claims on nodes and waits in the
// queue, each cut to that range.
part timeline_truth, timeline_replay

import ./blocks { Spell, spells_of }
import ./claimed_nodes { ClaimedNodes }
import ./facts { Facts, facts_of, goes_forward, is_around }
import ./floor { Stake, Turn, is_conflict, may_share, winner }
import ./history { Booking, History, NodeNews, Reservation }
import ./lifetimes { Gathered, gather }
import ./meaning {
  Claim, blocked_on, counted, has_come, is_conflicted, is_down, is_in_force, is_waiting, runs_on,
}
import ./measures { jobs_in }
import ./named_jobs { NamedJob, jobs_during }
import ./nodes { NodeCount, NodeId, NodeSet, Span, max_nodes }
import ./periods { Period, Second, Time, last_second }
import ./queue { Standing, Waiter }
import ./switches { Switch, are_left, is_on_after }

pub data Hold { reservation: Text, waiter: Waiter }
pub data NodeClaim { stake: Stake, nodes: ClaimedNodes, period: Period }

// A job's wait is cut into several of these if it's blocked or unblocked.
pub data Wait { waiter: Waiter, standing: Standing, period: Period }

// A Stake's number is a position in `jobs`, `reservations` or `holds`. Those are in the order that
// they began, and then by name, so the same claim wins a conflict whatever the range is.
pub data Timeline {
  node_count: NodeCount,
  period: Period,
  jobs: List<NamedJob> = [],
  reservations: List<Text> = [],
  holds: List<Hold> = [],
  claims: List<NodeClaim> = [],
  waits: List<Wait> = [],
}

// Returns none if the machine hasn't been described.
pub fn timeline_of(history: History, period: Period) -> Timeline? {
  claim (result is none) == (history.node_count is none)
  claim if result is some(timeline) {
    timeline.node_count == history.node_count and timeline.period == period
  }

  claim if result is some(timeline) {
    every named in timeline.jobs { history.jobs.row(named.name) == named.proof_row }
  }

  claim if result is some(timeline) and facts_of(history).are_valid() {
    timeline.is_true_to(facts_of(history))
  }

  spec facts = facts_of(history)
  var timeline = Timeline {
    node_count: try history.node_count,
    period,
    jobs: ranked_jobs(history, period),
  }

  timeline.add_waits(history)
  timeline.add_job_claims()
  prove if facts.are_valid() {
    timeline.has_jobs_of(facts) and timeline.lays_all_but_failures(facts)
  }

  timeline.add_reservations(history)
  timeline.add_failures(history)
  timeline
}

// A position in `claims` or `waits`.
pub type Subject = node_claim(Size) | wait(Size)

pub data Edge { second: Second, turn: Turn, subject: Subject }

// Claims that end together go last in, first out, which is the quickest way off a node.
fn Edge.order_in_second(self) -> Int {
  if @turn is :ends and @subject is :node_claim(index) { -index } else { 0 }
}

// Each time that a claim or a wait begins or ends, in order. Nothing changes between two of them.
pub fn Timeline.edges(self) -> List<Edge> {
  claim @is_replayed_by(result)
  claim every edge in result { @is_an_end(edge) }

  var edges = List<Edge>()
  for index, each in @claims {
    invariant every mark: Mark {
      every second: Int {
        @net_by(edges, mark, second)
          == if mark is :on_node(stake, node) {
            copies(@claims[..index], stake, node, second)
          } else {
            0
          }
      }
    }

    invariant every edge in edges { @is_an_end(edge) }

    @add_edges(edit edges, each.period, :node_claim(index))
  }

  for index, each in @waits {
    invariant every mark: Mark {
      every second: Int {
        @net_by(edges, mark, second)
          == if mark is :in_queue(waiter, standing) {
            places(@waits[..index], waiter, standing, second)
          } else {
            @marks_at(mark, second)
          }
      }
    }

    @add_edges(edit edges, each.period, :wait(index))
  }

  // Both sorts have to be stable. The second keeps the first's order within each second, and the
  // first keeps one part of a job's wait ending before the next begins, or it would be queued
  // twice.
  spec unsorted = edges
  edges.sort_by_int(edge => edge.order_in_second())
  edges.sort_by_int(edge => edge.second)
  prove every mark: Mark {
    every second: Int {
      @net_by(edges, mark, second) == @net_by(unsorted, mark, second)
    }
  }

  prove every done in 0..edges.size + 1 {
    every second: Int {
      every mark: Mark {
        if are_due(edges, done, second) {
          @net(edges[..done], mark) == @net_by(edges, mark, second)
        }
      }
    }
  } by {
    only_due_edges_count(self, edges, done, mark, second)
  }

  edges
}

fn Timeline.add_edges(self, edit edges: List<Edge>, period: Period, subject: Subject) {
  claim every mark: Mark {
    every second: Int {
      @net_by(edges, mark, second) - @net_by(old edges, mark, second)
        == Int(@makes(subject, mark) and period.has(second))
    }
  }

  claim every edge in edges {
    (old edges).has(edge)
      or (edge.subject == subject and (edge.second == period.from or edge.second == period.to))
  }

  edges.push(Edge { second: period.from, turn: :begins, subject })
  edges.push(Edge { second: period.to, turn: :ends, subject })
}

// The jobs that were around in the period, in order of precedence.
fn ranked_jobs(history: History, period: Period) -> List<NamedJob> {
  claim every named in result { history.jobs.row(named.name) == named.proof_row }
  claim if facts_of(history).are_valid() { jobs_match(result, facts_of(history), period) }

  spec facts = facts_of(history)
  var jobs = jobs_during(history, period)
  jobs.sort_by(named => (named.start?.at.second else last_second, named.name[..]))
  for next in 1..jobs.size {
    if jobs[next - 1].name == jobs[next].name { panic("the index has a job twice") }
  }

  prove every named in jobs { named.proof_row == facts.job(named.name) }
  prove every j in 0..jobs.size {
    every i in 0..j { Claim.job(jobs[i].name).outranks(:job(jobs[j].name), facts) }
  }

  jobs
}

fn Timeline.add_waits(edit self, history: History) {
  proved require @waits.is_empty()
  claim if @jobs.all(named => goes_forward(named.proof_row)) {
    waits_match(@waits, @jobs, facts_of(history), @period)
  }

  spec facts = facts_of(history)
  spec go_forward = @jobs.all(named => goes_forward(named.proof_row))
  for number, named in @jobs {
    invariant if go_forward { have_waits(@waits, @jobs, number, @period) }

    (waiter, whole) = @whole_wait(number) else continue
    spells = spells_of(history, named.name, whole)
    for done, Spell { period, reason } in spells {
      invariant if go_forward {
        every wait in @waits { wait_matches(wait, @jobs, facts) }
      }

      invariant every i in 0..done {
        any wait in @waits { wait.waiter == waiter and wait.period == spells[i].period }
      }

      @waits.push(Wait { waiter, standing: if reason is none { :ready } else { :blocked }, period })
    }
  }
}

// A job's place in the queue, and the part of the period in which it waited.
fn Timeline.whole_wait(self, number: Size) -> (Waiter, Period)? {
  require number < @jobs.size
  claim if goes_forward(@jobs[number].proof_row) {
    if result is some((waiter, wait)) {
      waiter.job == number and is_whole_wait(waiter, wait, @jobs, @period)
    } else {
      every second in @period.from..@period.to { not is_waiting(@jobs[number].proof_row, second) }
    }
  }

  job = @jobs[number]
  (Waiter { node_count: (try job.submission).node_count, job: number }, try job.wait_in(@period))
}

fn Timeline.add_job_claims(edit self) {
  proved require @claims.is_empty()
  claim has_job_claims(@claims, @jobs, @jobs.size, @period)
  claim @has_own_stakes()

  for number, job in @jobs {
    // Each job that's done has a claim on its nodes for just the seconds that it ran.
    invariant has_job_claims(@claims, @jobs, number, @period)
    invariant every each in @claims { each.stake is :job(earlier) and earlier < number }

    if job.start is some(start) and @period.overlap(start.at, job.end) is some(period) {
      @claims.push(NodeClaim { stake: :job(number), nodes: start.nodes, period })
    }
  }
}

// Its period is the part of the timeline's in which it was in force.
data ActiveReservation { name: Text, from: Time, job: Text?, nodes: ClaimedNodes, period: Period }

ActiveReservation is Gathered {
  Row = Reservation

  fn of(
    history: History,
    take name: Text,
    take reservation: Reservation,
    period: Period,
  ) -> ActiveReservation? {
    booking = try reservation.booking
    in_force = try period.overlap(booking.from, reservation.end())
    nodes = ClaimedNodes.of_reservation(history, name, booking.nodes)
    ActiveReservation { name, from: booking.from, job: booking.job, nodes, period: in_force }
  }

  spec fn is_due(reservation: Reservation, period: Period) -> Bool {
    any second in period.from..period.to { is_in_force(reservation, second) }
  }

  spec fn row_name(self) -> Text { @name }
  spec fn is_true_to(self, history: History, period: Period) -> Bool {
    @matches(facts_of(history), period)
  }
}

// Each job that waited in the period, by name, with the part of the period in which it did.
type WaitsByJob = Map<Text, (Waiter, Period)>

// The reservations that were in force in the period, in order of precedence. A hold needn't ever be
// released, so those for jobs that didn't wait in the period are left out.
fn active_reservations(
  history: History,
  period: Period,
  waits: WaitsByJob,
) -> List<ActiveReservation> {
  from history
  claim active_match(result, facts_of(history), period, waits)

  spec facts = facts_of(history)
  var active = gather<ActiveReservation>(history, period, reservation => {
    job = reservation.booking?.job else return true
    waits.has(job)
  })

  active.sort_by(each => (each.from.second, each.name[..]))
  for next in 1..active.size {
    if active[next - 1].name == active[next].name { panic("the index has a reservation twice") }
  }

  prove every each in active { each.matches(facts, period) }
  active
}

// A hold only counts while its job is waiting.
fn Timeline.add_reservations(edit self, history: History) {
  from history

  proved require @reservations.is_empty() and @holds.is_empty()
  spec facts = facts_of(history)
  claim if (old self).has_jobs_of(facts) and (old self).lays_all_but_failures(facts) {
    reservations_match(@reservations, facts, @period)
      and holds_match(@holds, @jobs, facts, @period)
      and @lays_all_but_failures(facts)
  }

  claim if (old self).has_own_stakes() { @has_own_stakes() }

  spec was_true = @has_jobs_of(facts) and @lays_all_but_failures(facts)
  waits_by_job = @waits_by_job(proof_only(facts))
  ranked = active_reservations(history, @period, waits_by_job)
  spec active = ranked
  for done, each in take ranked {
    invariant if (old self).has_own_stakes() { @has_own_stakes() }
    invariant if was_true { @lays_all_but_failures(facts) }
    invariant if was_true {
      every hold in @holds { hold_matches(hold, @jobs, facts) }
    }

    invariant every name in @reservations {
      any i in 0..done { active[i].name == name }
    }

    invariant every hold in @holds {
      any i in 0..done { active[i].name == hold.reservation }
    }

    invariant every j in 0..@reservations.size {
      every i in 0..j {
        Claim.reservation(@reservations[i]).outranks(:reservation(@reservations[j]), facts)
      }
    }

    invariant every j in 0..@holds.size {
      every i in 0..j {
        Claim.hold(@holds[i].reservation).outranks(:hold(@holds[j].reservation), facts)
      }
    }

    invariant every i in 0..done {
      if active[i].job is none { @reservations.has(active[i].name) }
    }

    invariant every i in 0..done {
      if was_true and Claim.hold(active[i].name).is_during(@period, facts) {
        any hold in @holds { hold.reservation == active[i].name }
      }
    }

    if each.job is some(job) {
      prove if was_true {
        every second in @period.from..@period.to {
          is_waiting(facts.job(job), second)
            == (waits_by_job.get(job) is some((_, found)) and found.has(second))
        }
      }

      (waiter, wait) = waits_by_job.get(job) else continue
      held = each.period.intersection(wait) else continue
      @add_hold(each, waiter, held, proof_only(facts))
    } else {
      @add_reservation(each, proof_only(facts))
    }
  }
}

fn Timeline.waits_by_job(self, facts: ProofOnly<Facts>) -> WaitsByJob {
  claim if @has_jobs_of(facts) {
    every name, (waiter, wait) in result {
      is_whole_wait(waiter, wait, @jobs, @period) and @jobs[waiter.job].name == name
    }
  }

  claim if @has_jobs_of(facts) {
    every name: Text {
      every second in @period.from..@period.to {
        is_waiting(facts.job(name), second)
          == (result.get(name) is some((_, wait)) and wait.has(second))
      }
    }
  }

  var waits = Map<Text, (Waiter, Period)>()
  for number, named in @jobs {
    invariant if @has_jobs_of(facts) {
      every i in 0..number {
        every second in @period.from..@period.to {
          if is_waiting(@jobs[i].proof_row, second) { waits.has(@jobs[i].name) }
        }
      }
    }

    if @whole_wait(number) is some(wait) { waits[named.name] = wait }
  }

  waits
}

fn Timeline.add_hold(
  edit self,
  take hold: ActiveReservation,
  waiter: Waiter,
  held: Period,
  facts: ProofOnly<Facts>,
) {
  claim if (old self).has_own_stakes() and held.from < held.to { @has_own_stakes() }
  claim @holds == old @holds + [Hold { reservation: hold.name, waiter }]
  claim if (old self).lays_all_but_failures(facts)
      and covers_just(:hold(hold.name), hold.nodes, held, facts, @period) {
    @lays_all_but_failures(facts)
  }

  @claims.push(NodeClaim { stake: :hold(@holds.size), nodes: hold.nodes, period: held })
  @holds.push(Hold { reservation: hold.name, waiter })
}

fn Timeline.add_reservation(edit self, take active: ActiveReservation, facts: ProofOnly<Facts>) {
  claim if (old self).has_own_stakes() and active.period.from < active.period.to {
    @has_own_stakes()
  }

  claim @reservations == old @reservations + [active.name]
  claim if (old self).lays_all_but_failures(facts)
      and covers_just(:reservation(active.name), active.nodes, active.period, facts, @period) {
    @lays_all_but_failures(facts)
  }

  @claims.push(NodeClaim {
    stake: :reservation(@reservations.size),
    nodes: active.nodes,
    period: active.period,
  })

  @reservations.push(active.name)
}

fn Timeline.add_failures(edit self, history: History) {
  claim every stake: Stake {
    every node: Int {
      every second in @period.from..@period.to {
        copies(@claims, stake, node, second) - copies(old @claims, stake, node, second)
          == Int(stake is :failure and is_down(facts_of(history), node, second))
      }
    }
  }

  claim if (old self).has_own_stakes() { never_abut(@claims) }

  spec was_sound = @has_own_stakes()
  spec rows = history.node_news.entries()
  prove are_in_order(rows)
  var down_since = Map<NodeId, Time>()
  spec var done = 0
  for row in history.node_news.all() {
    invariant are_left(_rest.rows_left(), rows, done)

    // Each second that a node has been down so far is in one claim, or else in `down_since`.
    invariant every stake: Stake {
      every place: Int {
        every moment in @period.from..@period.to {
          copies(@claims, stake, place, moment)
              - copies(old @claims, stake, place, moment)
              + Int(stake is :failure and has_failed(down_since, place, moment))
            == Int(stake is :failure and is_down_after(rows, done, place, moment))
        }
      }
    }

    invariant every i in done..rows.size {
      every moment: Int {
        if moment >= rows[i].0.1 {
          is_down_after(rows, done, rows[i].0.0, moment)
            == has_failed(down_since, rows[i].0.0, moment)
        }
      }
    }

    invariant every i in done..rows.size {
      every place, failed in down_since {
        if place == rows[i].0.0 { failed.second <= rows[i].0.1 }
      }
    }

    invariant if was_sound { never_abut(@claims) }
    invariant if was_sound {
      every place, failed in down_since { was_repaired(@claims, place, failed.second) }
    }

    invariant if was_sound {
      every i in done..rows.size { was_repaired(@claims, rows[i].0.0, rows[i].0.1) }
    }

    ((node, second), news) = (row.key(), row.value())
    prove done < rows.size and rows[done] == ((node, second), news)
    at = Time { second }
    since = down_since.get(node)
    if news.switch().leaves_on(since is not none) {
      if since is none { down_since[node] = at }
    } else if down_since.swap_remove(node) is some(failed) {
      @add_failure(node, failed, at)
    }

    spec done += 1
  }

  for node, failed in down_since {
    invariant every stake: Stake {
      every place: Int {
        every moment in @period.from..@period.to {
          copies(@claims, stake, place, moment)
              - copies(old @claims, stake, place, moment)
              + Int(
                stake is :failure and has_failed(down_since, place, moment) and _rest.has(place)
              )
            == Int(stake is :failure and is_down_after(rows, rows.size, place, moment))
        }
      }
    }

    invariant if was_sound { never_abut(@claims) }
    invariant if was_sound {
      every place, since in down_since {
        if _rest.has(place) { was_repaired(@claims, place, since.second) }
      }
    }

    @add_failure(node, failed, none)
  }

  prove are_the_news(rows, facts_of(history))
  prove every node: Int {
    every second: Int {
      is_down_after(rows, rows.size, node, second) == is_down(facts_of(history), node, second)
    }
  } by {
    news_in_order_says_if_down(rows, facts_of(history), node, second)
  }
}

fn Timeline.add_failure(edit self, node: NodeId, failed: Time, repaired: Time?) {
  claim every stake: Stake {
    every place: Int {
      every second in @period.from..@period.to {
        copies(@claims, stake, place, second) - copies(old @claims, stake, place, second) == Int(
          stake is :failure
            and place == node
            and failed.second <= second
            and not has_come(repaired, second)
        )
      }
    }
  }

  claim if never_abut(old @claims) and was_repaired(old @claims, node, failed.second) {
    never_abut(@claims)
  }

  claim every place: Int {
    every second: Int {
      if was_repaired(old @claims, place, second)
          and (place != node or has_come(repaired, second - 1)) {
        was_repaired(@claims, place, second)
      }
    }
  }

  period = @period.overlap(failed, repaired) else return
  @claims.push(NodeClaim { stake: :failure, nodes: ClaimedNodes.of_node(node), period })
}
