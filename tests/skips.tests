// When a call is skipped, and what its `+NS` does to the calls after it.

import multikernel { Options, Routing, Run, Script, ScriptError, latest_start }
import ./samples { evenly_spaced }
import ./timelines { described, timeline }

// The open is refused, so any call that names `h` is skipped.
const refused = "0: p = spawn\n0: kill p\nwait\n0: h = open p 7 r\n"

fn with_replicas(script: Str) -> Run {
  multikernel.run(evenly_spaced(2), Script.parse(script), Options { routing: each(Routing.all) })
}

test "a core's next call keeps to a skipped call's time" {
  run = with_replicas("{refused}1 +50000: use h r\n1: spawn")
  expect run.outcomes[2..].map(described)
    == ["no such process, 1320 to 1340", "skipped", "p1.0, 51320 to 51980, 4 messages"]
}

test "it does with locks too" {
  (options, expected) = each(
    (Options { locking: :big_lock }, "p1.0, 50040 to 50260, 1 transfer"),
    (Options { locking: :process_locks }, "p1.0, 50040 to 50060"),
  )

  script = Script.parse("{refused}1 +50000: use h r\n1: spawn")
  run = multikernel.run(evenly_spaced(2), script, options)
  expect described(run.outcomes[4]) == expected
}

test "a wait doesn't wait for a skipped call's time, and ends it" {
  run = with_replicas("{refused}1 +50000: use h r\nwait\n1: spawn")
  expect described(run.outcomes[4]) == "p1.0, 1340 to 2000, 4 messages"
}

test "a skipped call's time doesn't count as elapsed" {
  expect with_replicas("{refused}1 +{each(50_000, latest_start)}: use h r").elapsed() == 1340
}

test "a call that a skipped one makes too late fails at its own line" {
  expect with_replicas("{refused}1 +{latest_start}: use h r\n1: spawn") fails ScriptError {
    line: 6,
    problem: :rejected(:too_late(1_000_000_000_000_001_320)),
  }
}

// Core 1's share is skipped, and so core 2's use is too, which lets its spawn go on.
const skips = "1: g = share h p r\n2: use g r\n2: spawn"

test "a skip doesn't wait for its core's earlier call to run" {
  script = "{refused}1 +50000: spawn\n{skips}"
  expect timeline(evenly_spaced(3), Options { routing: each(Routing.all) }, script)[2..] == [
    "no such process, 1440 to 1460",
    "p1.0, 51440 to 52160, 8 messages",
    "skipped",
    "skipped",
    "p2.0, 1460 to 2180, 8 messages",
  ]

  expect timeline(evenly_spaced(3), Options { locking: :big_lock }, script).last()
    == "p2.0, 60 to 280, 1 transfer"
  expect timeline(evenly_spaced(3), Options { locking: :process_locks }, script).last()
    == "p2.0, 60 to 80"
}

test "a skip does wait for the names of its core's earlier call" {
  script = "{refused}0 +50000: q = spawn\n1: list q\n{skips}"
  expect timeline(evenly_spaced(3), Options { routing: each(Routing.all) }, script)[2..] == [
    "no such process, 1440 to 1460",
    "p0.0'1, 51440 to 52160, 8 messages",
    "[], 52160 to 52180",
    "skipped",
    "skipped",
    "p2.0, 52160 to 52880, 8 messages",
  ]

  expect timeline(evenly_spaced(3), Options { locking: :big_lock }, script).last()
    == "p2.0, 50060 to 50500, 1 transfer"
  expect timeline(evenly_spaced(3), Options { locking: :process_locks }, script).last()
    == "p2.0, 50060 to 50080"
}
