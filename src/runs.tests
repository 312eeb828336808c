import random

test "runs have the values that a plain list would, and each is as long as it can be" (seed: u64) {
  var rng = random.new(seed)
  node_count = rng.between(1, 30)
  var runs = Runs(node_count, 0), expected = List.filled(node_count, 0)
  for _ in 0..40 {
    first = rng.between(1, node_count)
    span = Span { first, last: rng.between(first, node_count) }
    run = runs.run_from(span, (a, b) => a == b)
    was = expected[first - 1]
    alike =
      expected[first - 1..span.last].find_where(value => value != was) else span.last - first + 1
    expect run == Span { first, last: first + alike - 1 }

    value = rng.below(3)
    runs.make_one_run(run)
    expect runs.replace(run, value) == was
    expected[first - 1..run.last].fill(value)
    expect List.filled_by(node_count, index => copy runs.at(index + 1)) == expected
  }
}
