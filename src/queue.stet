// The jobs that are waiting at one instant, and why free nodes aren't running them.
import sorted
import ./nodes { NodeCount }

// A job that wants this many nodes. These are ordered from the smallest.
pub data Waiter { node_count: NodeCount, job: Size }
pub Waiter is Ordered

pub type Queue {
  pub readonly waiting: sorted.SortedMap<Waiter, ()>,
  pub readonly held: Map<Waiter, Size>,  // the idle nodes that are held for each job that has some
}
  claim @waiting.is_valid()

pub fn Queue.new() -> Queue { Queue { waiting: sorted.SortedMap.new(), held: Map() } }

pub fn Queue.join(edit self, waiter: Waiter) {
  if @waiting.put(waiter, ()) is not none { panic("a job joined the queue twice") }
}

pub fn Queue.leave(edit self, waiter: Waiter) {
  if @waiting.remove(waiter) is none { panic("a job left the queue before it joined") }
}

pub spec fn Queue.held_for(self, waiter: Waiter) -> Int { @held.get(waiter) else 0 }

pub fn Queue.add_held(edit self, waiter: Waiter, nodes: Int) {
  total = (@held.get(waiter) else 0) + nodes
  if total == 0 { _ = @held.swap_remove(waiter) } else { @held[waiter] = total }
}

pub type IdleCause = no_demand | too_few_nodes_free | unexplained

// A job can use the free nodes and those that are held for it, but not those held for others.
pub spec fn Queue.would_fit(self, waiter: Waiter, free: Int) -> Bool {
  waiter.node_count <= free + (@held.get(waiter) else 0)
}

pub spec fn Queue.is_starved(self, free: Int) -> Bool {
  @waiting.entries().size > 0
    and every entry in @waiting.entries() { not @would_fit(entry.key, free) }
}

// Why `free` nodes that nobody has a claim on are idle.
pub fn Queue.idle_cause(self, free: Int) -> IdleCause {
  claim (result is :no_demand) == (@waiting.entries().size == 0)
  claim (result is :too_few_nodes_free) == @is_starved(free)

  // The harm to avoid: telling the lab to buy nodes when a job could have run on those it has.
  claim every entry in @waiting.entries() {
    if entry.key.node_count <= free { result is :unexplained }
  }

  smallest = @waiting.first() else return :no_demand
  one_fits = smallest.key.node_count <= free
    or @held.any((waiter, held) => waiter.node_count - held <= free and @waiting.has(waiter))

  if one_fits { :unexplained } else { :too_few_nodes_free }
}
