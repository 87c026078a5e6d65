import ./kernel { latest_start }
import ./latencies { Latencies }
import /tests/samples { four_ways, odd_machine, on_cores }

fn on_four_sockets(text: Str) -> Summary {
  summarize(Machine.sockets(4, 8, near: 40, far: 300), Script.parse(text), 0, 0)
}

fn Summary.ways(self) -> List<Figures> { [@fitted, @direct, @big_lock, @process_locks] }

const no_calls = Latencies { calls: 0, median: none, percentile_99: none, worst: none }

test "replicas win when every core looks up one handle" {
  uses = on_cores(32, _ => "use h r", times: 10)
  expect "{on_four_sockets("0: p = spawn\n0: h = open p 7 rw\nwait\n{uses}")}" == """
    way            lookups  median  99th  worst  changes  median  99th  worst  messages  transfers  elapsed
    fitted trees       320      20    20     20        2    2340  2340   2340       248          0     4880
    direct             320      20    20     20        2    3740  3740   3740       248          0     7680
    big lock           320    5280  5280   5280        2      20    20     20         0        319    52240
    process locks      320    5280  5280   5280        2      20    20     20         0        319    52240
    Times are in nanoseconds.
    """
}

test "locks win when every core changes its own process" {
  spawns = on_cores(32, core => "p{core} = spawn")
  summary = on_four_sockets(spawns + on_cores(32, core => "open p{core} 7 rw"))
  expect summary.ways().map(way => way.elapsed) == [14_920, 14_960, 9960, 40]
  expect summary.ways().all(way => way.lookups == no_calls)
  expect "{summary}".lines()[3].words().list().join(" ")
    == "big lock 0 - - - 64 4680 5280 5280 0 63 9960"
  expect "{summary}".lines()[4].words().list().join(" ")
    == "process locks 0 - - - 64 20 20 20 0 0 40"
}

test "an empty script has no calls, and takes no time any way" {
  nothing = Figures { messages: 0, transfers: 0, elapsed: 0, lookups: no_calls, changes: no_calls }
  expect on_four_sockets("").ways() == List.filled(4, nothing)
}

test "on one core, all four ways are the same, and its one delay isn't used" {
  script = Script.parse("0: p = spawn\n0: h = open p 7 rw\n0: use h r\n0: kill p\n0: use h r")
  expected = Figures {
    messages: 0,
    transfers: 0,
    elapsed: 100,
    lookups: Latencies { calls: 2, median: 20, percentile_99: 20, worst: 20 },
    changes: Latencies { calls: 3, median: 20, percentile_99: 20, worst: 20 },
  }

  expect summarize(Machine.measured([[999]]), script, 0, 0).ways() == List.filled(4, expected)
}

test "all four runs get the same jitter and seed" (seed: u64) {
  machine = odd_machine(5, seed)
  script = Script.parse("0: p = spawn\n2: spawn\n1: open p 7 r\n3: list p\n4: kill p")
  ways = four_ways.map(way => Options { ..way, jitter: 500, seed })
  expect summarize(machine, script, 500, seed).ways()
    == ways.map(options => run(machine, script, options).figures())
}

test "a summary fails if any of its runs does" {
  expect on_four_sockets("0: spawn\n32: spawn") fails ScriptError {
    line: 2,
    problem: :rejected(:no_such_core(32)),
  }

  // Only the locks take long enough over the lookups to put the last call past the limit.
  lookups = on_cores(32, _ => "list p", times: 10)
  expect on_four_sockets(
    "0: p = spawn\n{lookups}wait\n0 +{latest_start - 10_000}: spawn"
  ) fails ScriptError { line: 323, problem: :rejected(:too_late(_)) }
}
