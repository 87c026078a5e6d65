// Sums up how long the calls of one kind took.

// The times are in nanoseconds, and are none if there were no calls.
pub data Latencies { calls: Size, median: Int?, percentile_99: Int?, worst: Int? }

internal fn Latencies.of(take latencies: List<Int>) -> Latencies {
  latencies.sort()
  Latencies {
    calls: latencies.size,
    median: percentile(latencies, 50),
    percentile_99: percentile(latencies, 99),
    worst: percentile(latencies, 100),
  }
}

// The smallest latency that at least `percent` in a hundred of them don't exceed.
fn percentile(sorted: [Int], percent: Int) -> Int? {
  if sorted.is_empty() { return none }
  sorted[(sorted.size * percent).ceil_div(100) - 1]
}
