// The breakdown, rounded to whole node-hours that still add up.
import json { Json }
import ./breakdown { Breakdown, Share }
import ./hours { apportion_hours, hour, is_apportioned, is_within_an_hour, nearest, nearest_hours }
import ./periods { Time }
import ./sweep { Categories }

pub data BreakdownInHours is Json {
  from: Time,
  to: Time,
  node_count: Int,
  total_node_hours: Int,
  categories: Categories,
  conflicted_node_hours: Int,
  projects: List<ShareInHours>,
}

pub data ShareInHours { project: Text?, used_node_hours: Int }
pub ShareInHours is Json { writes_null = true }

pub fn in_hours(exact: Breakdown) -> BreakdownInHours {
  proved require (exact.to.second - exact.from.second) % 3600 == 0
  proved require exact.total_node_seconds
    == exact.node_count * (exact.to.second - exact.from.second)
  proved require exact.categories.total() == exact.total_node_seconds
  proved require exact.projects.sum(share => share.used_node_seconds) == exact.categories.running

  claim result.from == exact.from
    and result.to == exact.to
    and result.node_count == exact.node_count
  claim 3600 * result.total_node_hours == exact.total_node_seconds
  claim is_apportioned(
    figures(result.categories),
    figures(exact.categories),
    result.total_node_hours,
  )
  claim result.conflicted_node_hours == nearest(exact.conflicted_node_seconds)
  claim are_shared_out(result.projects, exact.projects, result.categories.running)

  // The harms to avoid: reporting more or less than the machine had, charging for hours that didn't
  // run, and blaming a shortage of nodes that never was.
  claim 3600 * result.categories.total() == exact.node_count * (exact.to.second - exact.from.second)
  claim result.projects.sum(share => share.used_node_hours) == result.categories.running
  claim if exact.categories.too_few_nodes_free == 0 { result.categories.too_few_nodes_free == 0 }

  total_node_hours = exact.total_node_seconds / hour
  categories = categories_in_hours(exact.categories, total_node_hours)
  BreakdownInHours {
    from: exact.from,
    to: exact.to,
    node_count: exact.node_count,
    total_node_hours,
    categories,
    conflicted_node_hours: nearest_hours(exact.conflicted_node_seconds),
    projects: shares_in_hours(exact.projects, categories.running),
  }
}

// Keep this apart from `listed`, which it checks.
spec fn figures(categories: Categories) -> [Int] {
  [
    categories.running,
    categories.down,
    categories.reserved,
    categories.no_demand,
    categories.held_for_large_job,
    categories.jobs_blocked,
    categories.too_few_nodes_free,
    categories.unexplained,
  ]
}

spec fn are_shared_out(shares: [ShareInHours], exact: [Share], running: Int) -> Bool {
  shares.map(share => share.project) == exact.map(share => share.project)
    and is_apportioned(
      shares.map(share => share.used_node_hours),
      exact.map(share => share.used_node_seconds),
      running,
    )
}

fn categories_in_hours(exact: Categories, total: Int) -> Categories {
  proved require 3600 * total == exact.total()
  claim is_apportioned(figures(result), figures(exact), total)

  hours = apportion_hours(listed(exact), total)
  Categories {
    running: hours[0],
    down: hours[1],
    reserved: hours[2],
    no_demand: hours[3],
    held_for_large_job: hours[4],
    jobs_blocked: hours[5],
    too_few_nodes_free: hours[6],
    unexplained: hours[7],
  }
}

// These are in the reply's order, which settles ties.
fn listed(categories: Categories) -> List<Int> {
  [
    categories.running,
    categories.down,
    categories.reserved,
    categories.no_demand,
    categories.held_for_large_job,
    categories.jobs_blocked,
    categories.too_few_nodes_free,
    categories.unexplained,
  ]
}

fn shares_in_hours(exact: [Share], running: Int) -> List<ShareInHours> {
  proved require is_within_an_hour(running, exact.sum(share => share.used_node_seconds))
  claim are_shared_out(result, exact, running)

  hours = apportion_hours(exact.map(share => share.used_node_seconds), running)
  List.filled_by(exact.size, index => ShareInHours {
    project: exact[index].project,
    used_node_hours: hours[index],
  })
}
