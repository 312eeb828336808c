// The operators' report: where all of the machine's node-seconds went.
import json { Json }
import ./history { History, NamedJob }
import ./periods { Period, Time }
import ./sweep { Categories, account_for }
import ./timeline { timeline_of }

pub data Breakdown is Json {
  from: Time,
  to: Time,
  node_count: Int,
  total_node_seconds: Int,
  categories: Categories,
  conflicted_node_seconds: Int,
  projects: List<Share>,
}

// The project is none for jobs whose submission hasn't been posted.
pub data Share { project: Text?, used_node_seconds: Int }
pub Share is Json { writes_null = true }

// Returns none if the machine hasn't been described.
pub fn breakdown_of(history: History, period: Period) -> Breakdown? {
  claim (result is none) == (history.node_count is none)
  claim if result is some(report) and history.node_count is some(node_count) {
    report.total_node_seconds == node_count * (period.to - period.from)
      and report.categories.total() == report.total_node_seconds
      and report.projects.sum(share => share.used_node_seconds) == report.categories.running
  }

  timeline = try timeline_of(history, period)
  account = account_for(timeline)
  Breakdown {
    from: Time { second: period.from },
    to: Time { second: period.to },
    node_count: timeline.node_count,
    total_node_seconds: timeline.node_count * period.seconds(),
    categories: account.categories,
    conflicted_node_seconds: account.conflicted,
    projects: shares_of(timeline.jobs, account.used),
  }
}

// What each project used, from the most to the least.
fn shares_of(jobs: [NamedJob], used: [Int]) -> List<Share> {
  require jobs.size == used.size
  claim result.sum(share => share.used_node_seconds) == used.sum()

  var by_project = Map<Text?, Int>()
  for number, node_seconds in used {
    invariant by_project.values().sum() == used[..number].sum()

    if node_seconds != 0 {
      by_project.get_or_insert(jobs[number].job.project(), 0) += node_seconds
    }
  }

  var shares = by_project.map((project, used_node_seconds) => Share { project, used_node_seconds })
  shares.sort_by(share => (-share.used_node_seconds, share.project else ""))
  shares
}
