// The jobs that are waiting at one instant, and why free nodes aren't running them.
import sorted
import ./nodes { NodeCount }

// A job that wants this many nodes. These are ordered from the smallest.
pub data Waiter { node_count: NodeCount, job: Size }
pub Waiter is Ordered

// Whether a waiting job could start if it had the nodes.
pub type Standing = ready | blocked

pub type Waiters = sorted.SortedMap<Waiter, ()>

pub type Queue {
  pub readonly ready: Waiters,
  pub readonly blocked: Waiters,
  pub readonly held: Map<Waiter, Size>,  // the idle nodes that are held for each job that has some
}
  claim @ready.is_valid() and @blocked.is_valid()

pub fn Queue.new() -> Queue {
  Queue { ready: sorted.SortedMap.new(), blocked: sorted.SortedMap.new(), held: Map() }
}

pub fn Queue.join(edit self, waiter: Waiter, standing: Standing) {
  edit waiters = if standing is :ready { @ready } else { @blocked }
  if waiters.put(waiter, ()) is not none { panic("a job joined the queue twice") }
}

pub fn Queue.leave(edit self, waiter: Waiter, standing: Standing) {
  edit waiters = if standing is :ready { @ready } else { @blocked }
  if waiters.remove(waiter) is none { panic("a job left the queue before it joined") }
}

pub spec fn Queue.has(self, waiter: Waiter, standing: Standing) -> Bool {
  if standing is :ready { @ready.has(waiter) } else { @blocked.has(waiter) }
}

pub spec fn Queue.held_for(self, waiter: Waiter) -> Int { @held.get(waiter) else 0 }

pub fn Queue.add_held(edit self, waiter: Waiter, nodes: Int) {
  claim every other: Waiter {
    @held_for(other) == (old self).held_for(other) + if other == waiter { nodes } else { 0 }
  }

  total = (@held.get(waiter) else 0) + nodes
  if total == 0 { _ = @held.swap_remove(waiter) } else { @held[waiter] = total }
}

pub type IdleCause = no_demand | unexplained | jobs_blocked | too_few_nodes_free

// A job can use the free nodes and those that are held for it, but not those held for others.
pub spec fn Queue.would_fit(self, waiter: Waiter, free: Int) -> Bool {
  waiter.node_count <= free + (@held.get(waiter) else 0)
}

pub spec fn Queue.any_would_fit(self, waiters: Waiters, free: Int) -> Bool {
  any entry in waiters.entries() { @would_fit(entry.key, free) }
}

pub spec fn Queue.is_empty(self) -> Bool {
  @ready.entries().size == 0 and @blocked.entries().size == 0
}

pub spec fn Queue.is_starved(self, free: Int) -> Bool {
  @ready.entries().size > 0
    and not @any_would_fit(@ready, free)
    and not @any_would_fit(@blocked, free)
}

// Why `free` nodes that nobody has a claim on are idle.
pub fn Queue.idle_cause(self, free: Int) -> IdleCause {
  claim (result is :no_demand) == @is_empty()
  claim (result is :unexplained) == @any_would_fit(@ready, free)
  claim (result is :too_few_nodes_free) == @is_starved(free)

  // The harm to avoid: telling the lab to buy nodes when a job could have run on those it has.
  claim every entry in @ready.entries() {
    if entry.key.node_count <= free { result is :unexplained }
  }

  claim every entry in @blocked.entries() {
    if entry.key.node_count <= free { result is :unexplained | :jobs_blocked }
  }

  if @ready.is_empty() {
    return if @blocked.is_empty() { :no_demand } else { :jobs_blocked }
  }

  if @one_fits(@ready, free) { return :unexplained }
  if @one_fits(@blocked, free) { :jobs_blocked } else { :too_few_nodes_free }
}

fn Queue.one_fits(self, waiters: Waiters, free: Int) -> Bool {
  proved require waiters.is_valid()
  claim result == @any_would_fit(waiters, free)

  smallest = waiters.first() else return false
  smallest.key.node_count <= free
    or @held.any((waiter, held) => waiter.node_count - held <= free and waiters.has(waiter))
}
