// What a job's spells should be, and why reading its rows in order finds them.
part of blocks

// They cover the wait, each has its seconds' reason, and no second is counted twice for a reason.
pub spec fn are_the_spells(spells: [Spell], facts: Facts, job: Text, wait: Period) -> Bool {
  (every spell in spells {
    wait.from <= spell.period.from and spell.period.to <= wait.to and spell.is_true_to(facts, job)
  })
    and (every second in wait.from..wait.to {
      any spell in spells { spell.period.has(second) }
    })
    and every reason: Reason {
      time_on(reason, spells) == range_list(wait.from, wait.to)
        .count(second => blocked_on(facts, job, second) == some(reason))
    }
}

pub spec fn Spell.is_true_to(self, facts: Facts, job: Text) -> Bool {
  every second in @period.from..@period.to { blocked_on(facts, job, second) == @reason }
}

pub spec fn time_on(reason: Reason, spells: [Spell]) -> Int {
  spells.sum(spell => if spell.reason == some(reason) {
    spell.period.to - spell.period.from
  } else {
    0
  })
}

proof fn one_more_spell(spells: [Spell], next: Spell, facts: Facts, job: Text, from: Second) {
  require from <= next.period.from, next.is_true_to(facts, job)
  require are_the_spells(spells, facts, job, Period { from, to: next.period.from })
  claim are_the_spells(spells + [next], facts, job, Period { from, to: next.period.to })

  prove every reason: Reason {
    range_list(next.period.from, next.period.to)
        .count(second => blocked_on(facts, job, second) == some(reason))
      == time_on(reason, [next])
  }
}

// A job and a second, with what happened then.
type KeyedRow = ((Text, Int), BlockRow)

spec fn are_the_rows(rows: [KeyedRow], facts: Facts, job: Text) -> Bool {
  (every row in rows { facts.block_news.get((job, row.0.1)) == some(row.1) })
    and (every second: Int {
      if facts.block_news.has((job, second)) {
        any row in rows { row.0.1 == second }
      }
    })
    and every j in 0..rows.size {
      every i in 0..j { rows[i].0.1 < rows[j].0.1 }
    }
}

// Whether the first rows leave a reason on.
spec fn is_blocked_after(rows: [KeyedRow], done: Int, reason: Reason) -> Bool {
  is_on_after(rows, done, row => row.1.of(reason).switch())
}

proof fn rows_say_if_on(rows: [KeyedRow], done: Int, facts: Facts, job: Text, second: Int) {
  require are_the_rows(rows, facts, job), 0 <= done <= rows.size
  require every index, row in rows { (row.0.1 <= second) == (index < done) }
  claim every reason: Reason {
    is_blocked_after(rows, done, reason) == has_block(facts, job, reason, second)
  }
}
