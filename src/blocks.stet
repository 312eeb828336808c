// When a waiting job was blocked, and why.
import ./history { History }
import ./periods { Period, Second }
import ./reasons { ByReason, Reason, for_each_reason }

// Part of a wait, with the reason that it counts for. That's none while the job is ready.
pub data Spell { period: Period, reason: Reason? }

// Cuts a job's wait wherever its reason changes. The spells are in order.
pub fn spells_of(history: History, job: Str, wait: Period) -> List<Spell> {
  var spells = List<Spell>(), from = wait.from, is_on = for_each_reason(_ => false)
  for ((_, second), row) in history.block_news.all().under(job).to_list() {
    if second >= wait.to { break }
    reason = first_reason(is_on)
    is_on = for_each_reason(each => row.of(each).leaves_on(is_on.of(each)))
    if second > from and first_reason(is_on) != reason {
      spells.push(Spell { period: Period { from, to: second }, reason })
      from = second
    }
  }

  spells.push(Spell { period: Period { from, to: wait.to }, reason: first_reason(is_on) })
  spells
}

fn first_reason(is_on: ByReason<Bool>) -> Reason? {
  if is_on.dependency {
    :dependency
  } else if is_on.quota {
    :quota
  } else if is_on.user {
    :user
  } else {
    none
  }
}
