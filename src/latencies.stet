// Sums up how long the calls of one kind took.

// The times are in nanoseconds, and are none if there were no calls.
pub data Latencies { calls: Size, median: Int?, percentile_99: Int?, worst: Int? }

internal fn Latencies.of(take latencies: List<Int>) -> Latencies {
  claim result.calls == (old latencies).size
  claim is_percentile(result.median, old latencies, 50)
  claim is_percentile(result.percentile_99, old latencies, 99)
  claim is_percentile(result.worst, old latencies, 100)

  latencies.sort()
  Latencies {
    calls: latencies.size,
    median: percentile(latencies, 50),
    percentile_99: percentile(latencies, 99),
    worst: percentile(latencies, 100),
  }
}

fn percentile(sorted: [Int], percent: Int) -> Int? {
  proved require sorted.is_sorted(), 1 <= percent <= 100
  claim is_percentile(result, sorted, percent)

  if sorted.is_empty() { return none }
  sorted[(sorted.size * percent).ceil_div(100) - 1]
}

// Whether it's the smallest latency that at least `percent` in a hundred of them don't exceed.
spec fn is_percentile(figure: Int?, latencies: [Int], percent: Int) -> Bool {
  limit = figure else return latencies.is_empty()
  100 * latencies.count(latency => latency <= limit) >= percent * latencies.size
    and 100 * latencies.count(latency => latency < limit) < percent * latencies.size
}
