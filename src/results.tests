import ./kernel { Options }
import ./machine { Machine }
import ./runner { run }
import ./script { Script }
import /tests/samples { evenly_spaced }

test "a run's figures count refused calls, and leave out skipped ones" {
  (lists, percentile_99) = each((100, 20), (99, 220))
  setup = "0: p = spawn\n0: kill p\n0: h = open p 7 r\n0: use h r\nwait\n"
  script = Script.parse(setup + "1: list p\n".repeat(lists))
  machine = evenly_spaced(2)
  expect run(machine, script, Options { locking: :process_locks }).figures() == Figures {
    messages: 0,
    transfers: 1,
    elapsed: 60 + 200 + 20 * lists,
    lookups: Latencies { calls: lists, median: 20, percentile_99, worst: 220 },
    changes: Latencies { calls: 3, median: 20, percentile_99: 20, worst: 20 },
  }
}

test "a script's time stays the same when its kernel is used afterward" {
  var result = run(Machine.sockets(2, 2, near: 40, far: 300), Script.parse("0: spawn"), Options {})
  took = result.elapsed()
  _ = result.kernel.call(1, :spawn)
  expect result.elapsed() == took and result.outcomes[0]?.returned == took
}
