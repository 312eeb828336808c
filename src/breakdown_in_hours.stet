// The breakdown, rounded to whole node-hours that still add up.
import json { Json }
import ./breakdown { Breakdown, Share }
import ./hours { apportion_hours, hour, nearest_hours }
import ./periods { Time }
import ./sweep { Categories }

pub data BreakdownInHours is Json {
  from: Time,
  to: Time,
  node_count: Int,
  total_node_hours: Int,
  categories: Categories,
  conflicted_node_hours: Int,
  projects: List<ShareInHours>,
}

pub data ShareInHours { project: Text?, used_node_hours: Int }
pub ShareInHours is Json { writes_null = true }

// The breakdown has to be of a whole number of hours.
pub fn in_hours(exact: Breakdown) -> BreakdownInHours {
  total_node_hours = exact.total_node_seconds / hour
  categories = categories_in_hours(exact.categories, total_node_hours)
  BreakdownInHours {
    from: exact.from,
    to: exact.to,
    node_count: exact.node_count,
    total_node_hours,
    categories,
    conflicted_node_hours: nearest_hours(exact.conflicted_node_seconds),
    projects: shares_in_hours(exact.projects, categories.running),
  }
}

fn categories_in_hours(exact: Categories, total: Int) -> Categories {
  hours = apportion_hours(listed(exact), total)
  Categories {
    running: hours[0],
    down: hours[1],
    reserved: hours[2],
    no_demand: hours[3],
    held_for_large_job: hours[4],
    jobs_blocked: hours[5],
    too_few_nodes_free: hours[6],
    unexplained: hours[7],
  }
}

// These are in the reply's order, which settles ties.
fn listed(categories: Categories) -> List<Int> {
  [
    categories.running,
    categories.down,
    categories.reserved,
    categories.no_demand,
    categories.held_for_large_job,
    categories.jobs_blocked,
    categories.too_few_nodes_free,
    categories.unexplained,
  ]
}

fn shares_in_hours(exact: [Share], running: Int) -> List<ShareInHours> {
  hours = apportion_hours(exact.map(share => share.used_node_seconds), running)
  List.filled_by(exact.size, index => ShareInHours {
    project: exact[index].project,
    used_node_hours: hours[index],
  })
}
