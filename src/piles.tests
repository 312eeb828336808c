// A claim whose end was never posted stays on its nodes, so claims can pile up there. These test
// what the reports cost then. A test counts steps for its CPU time, so it's the same on any
// machine.
import random { Rng }
import tasks
import ./breakdown { breakdown_of }
import ./conflicts { conflicts_in }
import ./events { Event }
import ./pages { Paging }
import ./periods { Period, Second }
import ./samples {
  answered, ended, failed, history_of, released, repaired, reserved, started, submitted,
}
import ./usage { jobs_of, usage_of }

test "jobs whose ends were lost don't hold up the breakdown" {
  history = history_of(10, List.filled_by(2000, job => started(Second(job), "{job}", "1-10")))
  report = tasks.isolated(limits: tasks.Limits { cpu: :total(50ms) }, () => {
    answered(breakdown_of(history, Period { from: 0, to: 2000 }))
  })

  expect report.categories.running == 20_000 and report.conflicted_node_seconds == 19_990
}

test "an operator can get a page of the conflicts that lost ends have caused" {
  history = history_of(1, List.filled_by(2000, job => started(Second(job), "{job}", "1")))
  page = tasks.isolated(limits: tasks.Limits { memory: 4 << 20 }, () => {
    answered(conflicts_in(history, Period { from: 0, to: 2000 }, Paging { limit: 1 }))
  })

  expect page.count == 1999
  expect page.conflicts[0].claims.filter_map(each => each.name) == ["0", "1"]
}

type Kind = job | reservation | hold

// Claims that end `one_by_one` never overlap, and all the others pile up.
type Ending = one_by_one | lost | together | oldest_first | newest_first | shuffled

const pile_size = 1000

// A claim on all ten nodes begins in each second, and now and then a node fails under them.
fn pile(edit rng: Rng, only: Kind?, ending: Ending) -> List<Event> {
  var events = List<Event>()
  for second in 0..pile_size {
    name = "{second}"
    end: Int? = match ending {
      :one_by_one => second + 1
      :lost => none
      :together => pile_size
      :oldest_first => pile_size + second
      :newest_first => 2 * pile_size - second
      :shuffled => pile_size + rng.below(pile_size)
    }

    kind = only else Kind.all[rng.below(Kind.all.size)]
    if kind is not :reservation { events.push(submitted(0, name, "p", 10)) }
    events.push(match kind {
      :job => started(second, name, "1-10")
      :reservation => reserved(second, none, name, "1-10")
      :hold => reserved(second, none, name, "1-10", name)
    })

    if end is some(at) {
      events.push(if kind is :job { ended(at, name) } else { released(at, name) })
    }

    if rng.chance(0.1) {
      node = rng.between(1, 10)
      events.extend([failed(second, node), repaired(second + 1, node)])
    }
  }

  events
}

// Claims that never overlap need 20ms. Looking through a node's claims at each change needs 2s.
test "accounting for claims takes little more work when they pile up" (
  seed: u64,
  only: Kind?,
  ending: Ending,
) {
  var rng = random.new(seed)
  history = history_of(10, pile(edit rng, only, ending))
  period = Period { from: rng.below(pile_size), to: 2 * pile_size }
  tasks.isolated(limits: tasks.Limits { cpu: :total(150ms) }, () => {
    expect breakdown_of(history, period) is not none
    expect usage_of(history, "p", period) is not none
    expect jobs_of(history, "p", period, Paging {}) is not none
  })
}

// The claims themselves take under 2 MB, and the whole list of their conflicts up to 30 MB.
test "an early page of conflicts takes no room for the rest of the list" (
  seed: u64,
  only: Kind?,
  ending: Ending,
) {
  var rng = random.new(seed)
  history = history_of(10, pile(edit rng, only, ending))
  period = Period { from: rng.below(pile_size), to: 2 * pile_size }
  paging = Paging { offset: rng.below(10), limit: rng.between(1, 10) }
  tasks.isolated(limits: tasks.Limits { memory: 4 << 20 }, () => {
    expect conflicts_in(history, period, paging) is not none
  })
}
