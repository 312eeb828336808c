// When a waiting job was blocked, and why.
part blocks_truth

import ./facts { Facts, facts_of }
import ./history { BlockRow, History }
import ./meaning { blocked_on, has_block }
import ./periods { Period, Second }
import ./reasons { ByReason, Reason, for_each_reason }
import ./switches { are_left, is_on_after }

// Part of a wait, with the reason that it counts for. That's none while the job is ready.
pub data Spell { period: Period, reason: Reason? }

// Cuts a job's wait wherever its reason changes. The spells are in order.
pub fn spells_of(history: History, job: Str, wait: Period) -> List<Spell> {
  spec facts = facts_of(history)
  claim are_the_spells(result, facts, job, wait)

  spec rows = history.block_news.entries().filter(row => row.0.0 == job)
  prove are_the_rows(rows, facts, job)

  var spells = List<Spell>(), from = wait.from, is_on = for_each_reason(_ => false)
  spec var done = 0
  for entry in history.block_news.all().under(job) {
    invariant are_left(_rest.rows_left(), rows, done)

    // The spells so far are those of the wait up to `from`.
    invariant wait.from <= from <= wait.to
      and are_the_spells(spells, facts, job, Period { from: wait.from, to: from })
    invariant every each: Reason { is_on.of(each) == is_blocked_after(rows, done, each) }

    // The spell that began at `from` lasts at least until the next row.
    invariant every moment in from..wait.to {
      if done == rows.size or moment < rows[done].0.1 {
        blocked_on(facts, job, moment) == first_reason(is_on)
      }
    }

    ((_, second), row) = (entry.key(), entry.value())
    prove done < rows.size and rows[done] == ((job, second), row)
    if second >= wait.to { break }
    reason = first_reason(is_on)
    is_on = for_each_reason(each => row.of(each).switch().leaves_on(is_on.of(each)))
    prove every moment in second..wait.to {
      if done + 1 == rows.size or moment < rows[done + 1].0.1 {
        blocked_on(facts, job, moment) == first_reason(is_on)
      }
    } by {
      rows_say_if_on(rows, done + 1, facts, job, moment)
    }

    if second > from and first_reason(is_on) != reason {
      spell = Spell { period: Period { from, to: second }, reason }
      proof one_more_spell(spells, spell, facts, job, wait.from)
      spells.push(spell)
      from = second
    }

    spec done += 1
  }

  last = Spell { period: Period { from, to: wait.to }, reason: first_reason(is_on) }
  proof one_more_spell(spells, last, facts, job, wait.from)
  spells.push(last)
  spells
}

pub fn seconds_on(reason: Reason, spells: [Spell]) -> Int {
  claim result == time_on(reason, spells)

  spells.sum(spell => if spell.reason == reason { spell.period.seconds() } else { 0 })
}

fn first_reason(is_on: ByReason<Bool>) -> Reason? {
  if is_on.dependency {
    :dependency
  } else if is_on.quota {
    :quota
  } else if is_on.user {
    :user
  } else {
    none
  }
}
