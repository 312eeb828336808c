// Random machines, whose events often tie, overlap or have gone missing.
import random { Rng }
import ./events { Event }
import ./history { History }
import ./nodes { NodeCount }
import ./periods { Period, Second, first_second, last_second }
import ./reasons { Reason }
import ./samples {
  blocked, ended, failed, history_of, released, repaired, reserved, started, submitted, unblocked,
}

// A small world lasts a few seconds. A large one has more of everything, and the gaps between its
// events are anything from a second to thousands of years.
pub table Scale | nodes: Int | jobs: Int | reservations: Int | node_events: Int {
  small         | 8          | 6         | 3                 | 8
  large         | 70         | 60        | 24                | 80
}

pub data World {
  node_count: NodeCount,
  period: Period,
  times: List<Second>,  // These are in order. Each event, and each end of the period, is at one.
  events: List<Event>,
  history: History,  // It was given the events in another order, and some of them twice.
}

// The period, cut wherever an event could be. In a small world, each stretch is one second.
pub fn World.stretches(self) -> List<Period> {
  cuts = @times.filter(second => @period.from <= second <= @period.to)
  List.filled_by(cuts.size - 1, index => Period { from: cuts[index], to: cuts[index + 1] })
}

pub fn random_world(seed: u64, scale: Scale) -> World {
  var rng = random.new(seed)
  node_count = rng.between(1, scale.nodes)
  times = some_times(edit rng, scale)
  var draft = Draft { rng, node_count, times: times[1..times.size - 2] }
  jobs = draft.some_names(draft.rng.between(0, scale.jobs))
  for job in jobs { draft.add_job(job) }
  for name in draft.some_names(draft.rng.between(3, scale.reservations)) {
    draft.add_reservation(name, jobs)
  }

  draft.add_node_events(draft.rng.below(scale.node_events))
  first = draft.rng.below(times.size / 2)
  period = Period { from: times[first], to: times[draft.rng.between(first, times.size - 1)] }
  history = history_of(node_count, jumbled(edit draft.rng, draft.events))
  World { node_count, period, times, events: draft.events, history }
}

// The same events in another order, and some of them twice.
pub fn jumbled(edit rng: Rng, events: [Event]) -> List<Event> {
  var posted = events + rng.sample(events, events.size / 3)
  rng.shuffle(edit posted)
  posted
}

fn some_times(edit rng: Rng, scale: Scale) -> List<Second> {
  if scale is :small { return List.filled_by(15, index => Second(index - 1)) }
  middle = rng.between(-2_000_000_000, 2_000_000_000)
  var times: List<Second> = [first_second, middle, middle + 1, last_second]
  for _ in 0..30 {
    reach = 1 << rng.below(39)
    times.push_unique((middle + rng.between(-reach, reach)).clamp(first_second, last_second))
  }

  times.sorted()
}

type Draft { rng: Rng, node_count: NodeCount, times: List<Second>, events: List<Event> = [] }

fn Draft.add_job(edit self, job: Str) {
  times = List.filled_by(3, _ => @some_time()).sorted()
  project = if @rng.chance(0.5) { "climate" } else { "fusion" }
  if @rng.chance(0.9) {
    @events.push(submitted(times[0], job, project, @rng.between(1, @node_count)))
  }

  if @rng.chance(0.7) { @events.push(started(times[1], job, @some_nodes())) }
  if @rng.chance(0.7) { @events.push(ended(times[2], job)) }
  if @rng.chance(0.6) { @add_blocks(job) }
}

// These may be dated outside the job's wait, and may repeat or cancel each other.
fn Draft.add_blocks(edit self, job: Str) {
  var reason = Reason.dependency, second = @some_time()
  for _ in 0..@rng.between(1, 6) {
    if @rng.chance(0.5) { reason = Reason.all[@rng.below(Reason.all.size)] }
    if @rng.chance(0.8) { second = @some_time() }
    @events.push(
      if @rng.chance(0.55) { blocked(second, job, reason) } else { unblocked(second, job, reason) }
    )
  }
}

fn Draft.add_reservation(edit self, name: Str, jobs: [Text]) {
  times = List.filled_by(2, _ => @some_time()).sorted()
  to = if @rng.chance(0.5) { some(times[1]) } else { none }
  job = if @rng.chance(0.7) { some("{@rng.below(jobs.size + 1)}") } else { none }
  if @rng.chance(0.7) {
    @events.push(reserved(times[0], to, name, @some_nodes(), job))
  }

  if @rng.chance(0.3) { @events.push(released(@some_time(), name)) }
}

// These come in runs on one node, so that it fails and is repaired many times.
fn Draft.add_node_events(edit self, count: Int) {
  var node = @rng.between(1, @node_count)
  for _ in 0..count {
    if @rng.chance(0.25) { node = @rng.between(1, @node_count) }
    second = @some_time()
    @events.push(if @rng.chance(0.5) { failed(second, node) } else { repaired(second, node) })
  }
}

fn Draft.some_time(edit self) -> Second { @times[@rng.below(@times.size)] }

// The numbers from 0, shuffled. So jobs and reservations share their names.
fn Draft.some_names(edit self, count: Int) -> List<Text> {
  var names = List.filled_by(count, number => "{number}")
  @rng.shuffle(edit names)
  names
}

// Some sets are too scattered for a report to keep a copy of.
fn Draft.some_nodes(edit self) -> Text {
  if @rng.chance(0.1) {
    return List.filled_by(20, _ => "{@rng.between(1, @node_count)}").join(",")
  }

  spans = List.filled_by(@rng.between(1, 4), _ => {
    first = @rng.between(1, @node_count)
    "{first}-{min(first + @rng.below(1 + @node_count / 10), @node_count)}"
  })

  spans.join(",")
}
