// These compare whole reports, as they're sent, on histories that should give the same ones.
import json
import random
import ./history { History }
import ./samples { history_of }
import ./worlds { Scale, jumbled, random_world }

fn leaders_reports(history: History, project: Str, period: Period) -> List<Text> {
  [
    json.encode(usage_of(history, project, period) else panic("there's a machine")),
    json.encode(jobs_of(history, project, period, Paging {}) else panic("there's a machine")),
  ]
}

fn all_reports(history: History, period: Period) -> List<Text> {
  leaders_reports(history, "climate", period) + [
    json.encode(breakdown_of(history, period) else panic("there's a machine")),
    json.encode(conflicts_in(history, period, Paging {}) else panic("there's a machine")),
  ]
}

test "the same events give the same bytes, in any order and however often" (seed: u64) {
  world = random_world(seed, each(Scale.all))
  var rng = random.new(seed)
  expected = all_reports(world.history, world.period)
  for events in [world.events, world.events.reversed(), jumbled(edit rng, world.events)] {
    expect all_reports(history_of(world.node_count, events), world.period) == expected
  }
}
