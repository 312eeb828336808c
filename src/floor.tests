fn counted_of(stakes: [Stake]) -> Stake? {
  var floor = Floor(1), counted: Stake? = none
  for stake in stakes {
    counted = floor.change(Span { first: 1, last: 1 }, stake, :begins).to
  }

  counted
}

expect counted_of([:hold(0), :reservation(1), :job(2), :failure]) == :failure
expect counted_of([:hold(0), :job(7), :reservation(1), :job(2)]) == :job(2)
expect counted_of([:hold(0), :reservation(1)]) == :reservation(1)
expect counted_of([:hold(3), :hold(1)]) == :hold(1)

expect not is_conflict([:job(0), :hold(0)]) and not is_conflict([:hold(0), :job(0)])
expect is_conflict([:job(0), :hold(0), :hold(1)])
expect is_conflict([:hold(0), :hold(1)])
expect is_conflict([:reservation(0), :failure])

test "a node with two jobs is counted once, and passes to the second when the first ends" {
  var floor = Floor(3)
  expect floor.change(Span { first: 2, last: 2 }, :job(0), :begins)
    == Handover { from: none, to: :job(0) }
  expect floor.change(Span { first: 2, last: 2 }, :job(1), :begins)
    == Handover { from: :job(0), to: :job(0) }
  expect floor.census == Census { running: 1, free: 2, conflicted: 1 }
  expect floor.change(Span { first: 2, last: 2 }, :job(0), :ends)
    == Handover { from: :job(0), to: :job(1) }
  expect floor.census == Census { running: 1, free: 2 }
  expect floor.stakes_on(2) == [Stake.job(1)]
}

test "a claim is laid on a run of nodes at once, and runs that are alike again are joined" {
  var floor = Floor(10)
  (all, middle) = (Span { first: 1, last: 10 }, Span { first: 4, last: 6 })
  expect floor.change(middle, :job(0), :begins) == Handover { from: none, to: :job(0) }
  expect floor.census == Census { running: 3, free: 7 }
  expect floor.run_from(all) == Span { first: 1, last: 3 }
  expect floor.run_from(Span { first: 5, last: 10 }) == Span { first: 5, last: 6 }
  _ = floor.change(middle, :job(0), :ends)
  expect floor.run_from(all) == all
}
