// A report's memory mustn't depend on how scattered each claim's nodes are.
import random
import tasks
import ./events { Event }
import ./history { History }
import ./periods { Period }
import ./samples { all_reports, ended, history_of, reserved, started, submitted }

const claim_count = 1000

// The reports need under 1 MB, and one copy of 1,000 sets of 200 spans is 3.2 MB.
fn reports_in_little_memory(history: History) -> List<Text> {
  tasks.isolated(limits: tasks.Limits { memory: 1500 << 10 }, () => {
    all_reports(history, Period { from: 0, to: 10 * claim_count })
  })
}

// Ten jobs at a time fill 2,000 nodes.
fn jobs_on(nodes_of: fn(Int) -> Text) -> History {
  var events = List<Event>()
  for number in 0..claim_count {
    (job, from) = ("{number}", 100 * (number / 10))
    events.extend([
      submitted(from, job, if number % 10 == 0 { "climate" } else { "fusion" }, 200),
      started(from + 10, job, nodes_of(number % 10)),
      ended(from + 90, job),
    ])
  }

  history_of(2000, events)
}

test "jobs on scattered nodes get the reports that they would on neighboring ones" {
  neighboring = jobs_on(place => "{200 * place + 1}-{200 * place + 200}")
  scattered = jobs_on(place => List.filled_by(200, index => "{10 * index + place + 1}").join(","))
  expect reports_in_little_memory(neighboring) == reports_in_little_memory(scattered)
}

// A job that starts after the range only waits in it, but its row has its nodes too.
type Kind = job | job_that_starts_later | reservation | hold

// These come one after another, so it makes no difference which nodes each has.
fn claims_on(kind: Kind, sets: [Text]) -> History {
  var events: List<Event> = [submitted(0, "large", "climate", 2000)]
  for number in 0..claim_count {
    (name, from, nodes) = ("{number}", 10 * number, sets[number % sets.size])
    events.extend(match kind {
      :job => [started(from, name, nodes), ended(from + 9, name)]
      :job_that_starts_later => [
        submitted(from, name, "fusion", 200),
        started(10 * claim_count, name, nodes),
      ]
      :reservation => [reserved(from, from + 9, name, nodes)]
      :hold => [reserved(from, from + 9, name, nodes, "large")]
    })
  }

  history_of(2000, events)
}

test "no kind of claim takes more of a report's memory for being scattered" (seed: u64) {
  var rng = random.new(seed)
  nodes = List.filled_by(2000, index => "{index + 1}")
  sets = List.filled_by(rng.between(1, 100), _ => rng.sample(nodes, 200).join(","))
  kind = each(Kind.all)
  expect reports_in_little_memory(claims_on(kind, ["1-200"]))
    == reports_in_little_memory(claims_on(kind, sets))
}
