test "no calls have no latencies" {
  expect Latencies.of([]) == Latencies { calls: 0, median: none, percentile_99: none, worst: none }
}

test "a percentile is one of the latencies, and never between two" {
  expect Latencies.of([40, 10, 30, 20])
    == Latencies { calls: 4, median: 20, percentile_99: 40, worst: 40 }
}

test "each figure is the smallest latency that its share of the calls don't exceed" {
  calls = each(1..=301)
  latencies = List.filled_by(calls, at => at * 7919 % 211)
  expected = [50, 99, 100].map(percent => {
    latencies.filter(limit => 100 * latencies.count(it => it <= limit) >= percent * calls).min()
  })

  expect Latencies.of(latencies)
    == Latencies { calls, median: expected[0], percentile_99: expected[1], worst: expected[2] }
}
