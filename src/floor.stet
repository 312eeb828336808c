// The machine floor at one instant: who lays claim to each node, and whose claim counts.
import ./nodes { NodeCount, NodeId, Span }
import ./runs { Runs, is_even, is_repainted, recount }

// One claim on a node. The number tells claims of a kind apart, and the lower one has precedence.
pub type Stake = failure | job(Size) | reservation(Size) | hold(Size)

// What a node is counted as.
pub type Use = down | running | reserved | held | free

// The stake that counts. A node that's down can't be running, and one that's running isn't idle.
pub spec fn winner(stakes: [Stake]) -> Stake? {
  claim (result is none) == stakes.is_empty()
  claim if result is some(stake) { stakes.has(stake) }
  claim if result is some(first) {
    every other in stakes { not other.outranks(first) }
  }

  claim (result is some(:failure)) == stakes.has(:failure)
  claim (result is some(:job(_)))
    == (stakes.any(stake => stake is :job(_)) and not stakes.has(:failure))

  stakes.min_by(stake => stake.rank())
}

pub spec fn Stake.outranks(self, other: Stake) -> Bool {
  match (self, other) {
    (:job(a), :job(b)) | (:reservation(a), :reservation(b)) | (:hold(a), :hold(b)) => a < b
    (:failure, _) => other is not :failure
    (:job(_), :reservation(_) | :hold(_)) | (:reservation(_), :hold(_)) => true
    else => false
  }
}

pub fn Stake.rank(self) -> (Int, Int) {
  match self {
    :failure => (0, 0)
    :job(number) => (1, number)
    :reservation(number) => (2, number)
    :hold(number) => (3, number)
  }
}

pub table use_for(stake: Stake?) -> Use {
  some(:failure)        => :down
  some(:job(_))         => :running
  some(:reservation(_)) => :reserved
  some(:hold(_))        => :held
  none                  => :free
}

// Any two claims conflict, except a job and a hold. That's how a node is drained or backfilled.
pub fn is_conflict(stakes: [Stake]) -> Bool {
  // Two jobs on one node, or a job on a node that's down or reserved, are always flagged.
  claim every i in 0..stakes.size {
    every j in 0..stakes.size {
      if i != j and stakes[i] is :job(_) and stakes[j] is not :hold(_) { result }
    }
  }

  claim if result { stakes.size >= 2 }
  claim result == any j in 0..stakes.size {
    any i in 0..j { not may_share(stakes[i], stakes[j]) }
  }

  match stakes {
    [] | [_] | [:job(_), :hold(_)] | [:hold(_), :job(_)] => false
    else => true
  }
}

pub spec fn may_share(a: Stake, b: Stake) -> Bool {
  (a is :job(_) and b is :hold(_)) or (a is :hold(_) and b is :job(_))
}

// How many nodes are in each use. Those in `conflicted` are also in one of the others.
pub data Census {
  down: Int = 0,
  running: Int = 0,
  reserved: Int = 0,
  held: Int = 0,
  free: Int = 0,
  conflicted: Int = 0,
}

fn Census.add(edit self, stakes: [Stake], nodes: Int) {
  if is_conflict(stakes) { @conflicted += nodes }
  match use_for(stakes.first()) {
    :down => @down += nodes
    :running => @running += nodes
    :reserved => @reserved += nodes
    :held => @held += nodes
    :free => @free += nodes
  }
}

// A job whose end was never posted stays on its nodes, so a node may have thousands of stakes.
// They're kept in order of precedence, so that a change needn't look at them all.
pub data Pile { stakes: List<Stake> = [] }

pub type Floor { runs: Runs<Pile>, pub readonly census: Census }
  claim every pile in @runs.values { are_ranked(pile.stakes) }
  // Each node is counted once, however many lay claim to it.
  claim @census.down + @census.running + @census.reserved + @census.held + @census.free
    == @runs.values.size
  claim @census.down == nodes_in(@runs.values, :down)
  claim @census.running == nodes_in(@runs.values, :running)
  claim @census.reserved == nodes_in(@runs.values, :reserved)
  claim @census.held == nodes_in(@runs.values, :held)
  claim @census.free == nodes_in(@runs.values, :free)
  claim @census.conflicted == @runs.values.count(pile => is_conflict(pile.stakes))

// The stakes on each node, from the first.
pub spec fn Floor.nodes(self) -> [Pile] { @runs.values }

pub spec fn are_ranked(stakes: [Stake]) -> Bool {
  every j in 0..stakes.size {
    every i in 0..j { not stakes[j].outranks(stakes[i]) }
  }
}

pub spec fn nodes_in(nodes: [Pile], use: Use) -> Int {
  nodes.count(pile => use_for(winner(pile.stakes)) == use)
}

pub fn Floor.new(node_count: NodeCount) -> Floor {
  claim result.nodes().size == node_count and result.census.running == 0
  claim every pile in result.nodes() { pile.stakes.is_empty() }

  Floor { runs: Runs(node_count, Pile {}), census: Census { free: node_count } }
}

pub fn Floor.stakes_on(self, node: NodeId) -> [Stake] {
  claim node <= @nodes().size and result == @nodes()[node - 1].stakes

  @runs.at(node).stakes
}

// Neighbors with more stakes than this aren't compared, since that would cost more than it saves.
const max_compared_stakes = 16

// The start of the span, as far as its nodes are known to have the same stakes.
pub inline fn Floor.run_from(self, span: Span) -> Span {
  claim result.first == span.first and result.last <= span.last and is_even(@nodes(), result)

  @runs.run_from(span, (ours, theirs) => {
    if ours.stakes.size <= max_compared_stakes { return ours == theirs }

    // The neighbor is changed next, and the ends of a tall pile are seldom in the cache.
    theirs.stakes.prefetch(0)
    theirs.stakes.prefetch(theirs.stakes.size - 1)
    false
  })
}

// The stake that counted on some nodes before a change, and the one that counts after it.
pub data Handover { from: Stake?, to: Stake? }

pub type Turn = begins | ends

pub spec fn Turn.sign(self) -> Int {
  if self is :begins { 1 } else { -1 }
}

// How many times a stake is on a node.
pub spec fn Floor.copies(self, stake: Stake, node: Int) -> Int {
  if 1 <= node <= @nodes().size { @nodes()[node - 1].stakes.count_of(stake) } else { 0 }
}

// Whether the only change is that the stake began or ended on the nodes in `from..to`.
pub spec fn Floor.follows(
  self,
  before: Floor,
  stake: Stake,
  turn: Turn,
  from: Int,
  to: Int,
) -> Bool {
  every other: Stake {
    every node: Int {
      @copies(other, node) - before.copies(other, node)
        == if other == stake and from <= node < to { turn.sign() } else { 0 }
    }
  }
}

pub inline fn Floor.change(edit self, run: Span, stake: Stake, turn: Turn) -> Handover {
  proved require is_even(@nodes(), run)
  claim @census.running - (old @census).running
    == (jobs_in(result.to) - jobs_in(result.from)) * run.size()
  claim is_repainted(@nodes(), (old self).nodes(), run)
    and result.from == winner((old self).nodes()[run.first - 1].stakes)
    and result.to == winner(@nodes()[run.first - 1].stakes)
  claim @nodes()[run.first - 1].stakes.size
    == (old self).nodes()[run.first - 1].stakes.size + turn.sign()
  claim @follows(old self, stake, turn, run.first, run.last + 1)

  spec before = @runs.values
  @runs.make_one_run(run)

  // Runs only lets a value be replaced. Leaving an empty pile there for the moment moves the stakes
  // out, where reading them would copy what may be thousands at every change.
  var stakes = @runs.replace(run, Pile {}).stakes
  from = stakes.first()
  @census.add(stakes, -run.size())
  change_stakes(edit stakes, stake, turn)
  @census.add(stakes, run.size())
  handover = Handover { from, to: stakes.first() }
  _ = @runs.replace(run, Pile { stakes })

  proof recount(@runs.values, before, run, pile => is_conflict(pile.stakes))
  prove every use: Use {
    nodes_in(@runs.values, use) - nodes_in(before, use)
      == run.gain(use_for(handover.from) == use, use_for(handover.to) == use)
  } by {
    recount(@runs.values, before, run, pile => use_for(winner(pile.stakes)) == use)
  }

  handover
}

inline fn change_stakes(edit stakes: List<Stake>, stake: Stake, turn: Turn) {
  proved require are_ranked(stakes)
  claim are_ranked(stakes) and stakes.size == (old stakes).size + turn.sign()
  claim every other: Stake {
    stakes.count_of(other) - (old stakes).count_of(other)
      == if other == stake { turn.sign() } else { 0 }
  }

  place = place_for(stakes, stake)
  match turn {
    :begins => stakes.insert(place, stake)
    :ends => {
      if stakes.get(place) != some(stake) { panic("a claim ended before it began") }
      _ = stakes.remove(place)
    }
  }
}

// Where a stake is, or should go. Most claims begin and end at the back.
fn place_for(stakes: [Stake], stake: Stake) -> Size {
  last = stakes.last() else return 0
  if last == stake { return stakes.size - 1 }
  if last.rank() < stake.rank() { return stakes.size }
  stakes.partition_point(other => other.rank() < stake.rank())
}

spec fn jobs_in(stake: Stake?) -> Int {
  if stake is some(:job(_)) { 1 } else { 0 }
}
