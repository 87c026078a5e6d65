// Calls on one copy of the tables, behind locks.

import multikernel { Costs, Kernel, Locking, Machine, Options, Script, latest_start }
import ./samples { evenly_spaced, on_cores }
import ./timelines { timeline }

fn two_sockets() -> Machine { Machine.sockets(2, 2, near: 40, far: 300) }

test "a lock is fetched from the core that last held it" {
  expect timeline(two_sockets(), Options { locking: each(Locking.all) }, """
    0: p = spawn
    0: h = open p 7 rw
    wait
    1: use h r
    wait
    2: use h r
    2: close h
    wait
    0: use h r
    """)
    == [
      "p0.0, 0 to 20",
      "p0.0/h0, 20 to 40",
      "object 7, 40 to 140, 1 transfer",
      "object 7, 140 to 760, 1 transfer",
      "done, 760 to 780",
      "no such handle, 780 to 1400, 1 transfer",
    ]
}

test "calls take a lock by age, and those that begin together go by core" {
  expect timeline(evenly_spaced(3), Options { locking: each(Locking.all) }, """
    0: p = spawn
    0: h = open p 7 rw
    wait
    2: close h
    1: close h
    0 +10: use h r
    """)[2..]
    == [
      "no such handle, 40 to 480, 1 transfer",
      "done, 40 to 260, 1 transfer",
      "no such handle, 50 to 700, 1 transfer",
    ]
}

test "4,096 spawns take turns at the big lock, and don't meet with process locks" {
  machine = Machine.sockets(256, 16, near: 40, far: 300)
  script = Script.parse(on_cores(4096, _ => "spawn"))
  big = multikernel.run(machine, script, Options { locking: :big_lock })
  expect big.elapsed() == 542_120 and big.transfers() == 4095
  fine = multikernel.run(machine, script, Options { locking: :process_locks })
  expect fine.elapsed() == 20 and fine.transfers() == 0
}

test "a call waits behind an older share, though its own lock is free" {
  expect timeline(two_sockets(), Options { locking: :process_locks }, """
    1: p = spawn
    1: h = open p 7 r
    2: q = spawn
    wait
    1: list p
    0 +5: share h q r
    2 +10: list q
    """)[3..]
    == [
      "[p1.0/h0], 40 to 60",
      "p2.0/h0, 45 to 680, 2 transfers",
      "[p2.0/h0], 50 to 1300, 1 transfer",
    ]
}

test "shares in opposite directions don't deadlock" {
  expect timeline(evenly_spaced(2), Options { locking: :process_locks }, """
    0: p = spawn
    0: a = open p 7 r
    1: q = spawn
    1: b = open q 8 r
    wait
    0: share a q r
    1: share b p r
    """)[4..]
    == ["p1.0/h1, 40 to 260, 1 transfer", "p0.0/h1, 40 to 480, 2 transfers"]
}

test "a transfer takes both directions' delays, and a slot's lock outlives its process" {
  expect timeline(
    Machine.measured([[0, 70], [500, 0]]),
    Options { locking: each(Locking.all) },
    """
      0: p = spawn
      0: h = open p 7 r
      wait
      1: kill p
      wait
      0: spawn
      0: use h r
      """,
  )[2..]
    == [
      "done, 40 to 630, 1 transfer",
      "p0.0'1, 630 to 1220, 1 transfer",
      "no such handle, 1220 to 1240",
    ]
}

test "a spawn can reuse a slot from the nanosecond when it's freed" {
  (delay, expected) =
    each((219, "p0.1, 239 to 460, 1 transfer"), (220, "p0.0'1, 240 to 460, 1 transfer"))
  script = "0: p = spawn\nwait\n0 +{delay}: spawn\n1: kill p"
  expect timeline(evenly_spaced(2), Options { locking: :big_lock }, script)[1..]
    == [expected, "done, 20 to 240, 1 transfer"]
}

test "a call that waited for a name goes before a higher core's that begins with it" {
  expect timeline(
    evenly_spaced(3),
    Options { locking: :big_lock },
    "2 +20: spawn\n1: p = spawn\n0: list p",
  ) == ["p2.0, 20 to 460, 1 transfer", "p1.0, 0 to 20", "[], 20 to 240, 1 transfer"]
}

test "calls that take no time still go by core" {
  machine = evenly_spaced(2, costs: Costs { call: 0 })
  expect timeline(machine, Options { locking: each(Locking.all) }, """
    0: p = spawn
    wait
    1: kill p
    0: spawn
    0: list p
    """)[1..]
    == ["done, 0 to 200, 1 transfer", "p0.1, 0 to 0", "[], 0 to 0"]
}

test "every core shows the one copy of the tables, and has no tree" {
  var kernel = Kernel.new(two_sockets(), Options { locking: each(Locking.all) })
  :process(pid) = kernel.call(3, :spawn).reply else panic("a spawn succeeds")
  for core in 0..4 {
    expect kernel.tables(core)?.is_alive(pid) == true and kernel.tree(core) is none
  }

  expect kernel.tables(4) is none and kernel.tables(-1) is none
}

test "a transfer has jitter in each direction, which its seed repeats" {
  machine = evenly_spaced(2, costs: Costs { call: 0 })
  latencies = [u64(1), 1, 2].map(seed => {
    var kernel = Kernel.new(machine, Options { jitter: 1, seed, locking: :big_lock })
    List.filled_by(200, turn => kernel.call(turn % 2, :spawn).latency())
  })

  expect Set.of(latencies[0][1..]) == Set.of([200, 201, 202])
  expect latencies[0] == latencies[1] and latencies[0] != latencies[2]
}

test "the slowest machine works at the latest time with locks" {
  most = u32(0xffff_ffff)
  machine = Machine.sockets(3, 3, most, most, Costs { send: most, receive: most, call: most })
  var kernel = Kernel.new(machine, Options { jitter: most, locking: :big_lock })
  kernel.submit(0, :spawn, at: latest_start)
  kernel.submit(8, :spawn, at: latest_start)
  expect kernel.drain()[1].latency() >= 4 * Int(most)
}
