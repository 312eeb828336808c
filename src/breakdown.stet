// The operators' report: where all of the machine's node-seconds went.
import json { Json }
import ./facts { facts_of }
import ./history { History }
import ./measures { Measure, blame_needs_a_shortage, is_shortage, project_used }
import ./named_jobs { NamedJob }
import ./periods { Period, Time }
import ./sweep { Categories, account_for, charged_to }
import ./timeline { timeline_of }

pub data Breakdown is Json {
  from: Time,
  to: Time,
  node_count: Int,
  total_node_seconds: Int,
  categories: Categories,
  conflicted_node_seconds: Int,
  projects: List<Share>,
}

// The project is none for jobs whose submission hasn't been posted.
pub data Share { project: Text?, used_node_seconds: Int }
pub Share is Json { writes_null = true }

// Returns none if the machine hasn't been described.
pub fn breakdown_of(history: History, period: Period) -> Breakdown? {
  claim (result is none) == (history.node_count is none)
  claim if result is some(report) and history.node_count is some(node_count) {
    report.total_node_seconds == node_count * (period.to - period.from)
      and report.categories.total() == report.total_node_seconds
      and report.projects.sum(share => share.used_node_seconds) == report.categories.running
  }

  // Each number is what looking at every node in every second would give.
  spec facts = facts_of(history)
  claim if result is some(report) and facts.are_valid() {
    report.categories.are_true_to(facts, period)
      and report.conflicted_node_seconds
        == Measure.conflicted.node_seconds(facts, period.from, period.to)
      and every project: Text? {
        share_of(report.projects, project) == project_used(facts, project, period)
      }
  }

  // The harm to avoid: telling the lab to buy nodes, though it was never short of them.
  claim if result is some(report)
      and facts.are_valid()
      and report.categories.too_few_nodes_free > 0 {
    any second in period.from..period.to { is_shortage(facts, second) }
  }

  timeline = try timeline_of(history, period)
  account = account_for(timeline)
  proof blame_needs_a_shortage(facts, period.from, period.to)

  prove every project: Text? {
    if facts.are_valid() {
      charged_to(project, timeline.jobs, account.used, timeline.jobs.size)
        == project_used(facts, project, period)
    }
  } by {
    account.charges_project_truly(timeline, facts, project)
  }

  Breakdown {
    from: Time { second: period.from },
    to: Time { second: period.to },
    node_count: timeline.node_count,
    total_node_seconds: timeline.node_count * period.seconds(),
    categories: account.categories,
    conflicted_node_seconds: account.conflicted,
    projects: shares_of(timeline.jobs, account.used),
  }
}

pub spec fn share_of(shares: [Share], project: Text?) -> Int {
  shares.sum(share => if share.project == project { share.used_node_seconds } else { 0 })
}

// What each project used, from the most to the least.
fn shares_of(jobs: [NamedJob], used: [Int]) -> List<Share> {
  require jobs.size == used.size
  claim result.sum(share => share.used_node_seconds) == used.sum()
  claim every project: Text? {
    share_of(result, project) == charged_to(project, jobs, used, jobs.size)
  }

  var by_project = Map<Text?, Int>()
  for number, node_seconds in used {
    invariant by_project.values().sum() == used[..number].sum()
    invariant every project: Text? {
      by_project.entry_list().sum(entry => if entry.key == project { entry.value } else { 0 })
        == charged_to(project, jobs, used, number)
    }

    if node_seconds != 0 {
      by_project.get_or_insert(jobs[number].project(), 0) += node_seconds
    }
  }

  var shares = by_project.map((project, used_node_seconds) => Share { project, used_node_seconds })
  prove every project: Text? {
    share_of(shares, project) == charged_to(project, jobs, used, jobs.size)
  }

  spec unsorted = shares
  shares.sort_by(share => (-share.used_node_seconds, share.project else ""))
  prove every project: Text? { share_of(shares, project) == share_of(unsorted, project) }
  shares
}
