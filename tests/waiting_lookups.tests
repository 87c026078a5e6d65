// When a lookup returns, if it has had to wait for a change.

import multikernel { Machine, Options, Run, Script }
import ./timelines { described, timeline }

const opened = "0: p = spawn\n0: h = open p 7 rw\nwait\n"

// Runs a script by direct contact, on cores that are `near` but for one link from core 0.
fn run_with_slow_link(cores: Size, near: u32, slow_to: Int, slow: u32, script: Str) -> Run {
  rows = List.filled_by(cores, from => {
    List.filled_by(cores, to => if min(from, to) == 0 and from + to == slow_to {
      slow
    } else {
      near
    })
  })

  multikernel.run(Machine.measured(rows), Script.parse(script), Options { routing: :direct })
}

// Core 31 waits for core 0's close, along with the closes that lose to it.
fn run_with_losers(losers: Size, more: Str = "") -> Run {
  closes = List.filled_by(losers, at => "{at + 2} +10: close h\n").join("")
  script = "{opened}0: close h\n31 +4000: use h r\n{closes}{more}"
  run_with_slow_link(32, near: 40, slow_to: 1, slow: 5000, script)
}

test "a lookup that a commit frees isn't charged for the losers that waited with it" {
  losers = each(0, 1, 10, 29)
  run = run_with_losers(losers)
  expect run.outcomes[2..4].map(described)
    == ["done, 40520 to 60780, 124 messages", "no such handle, 44520 to 51690"]
  expect run.messages() == 124 * (3 + losers)
}

test "the core's next call begins when the lookup returns, and finds the core still busy" {
  expect described(run_with_losers(29, "31: list p").outcomes[33]) == "[], 51690 to 52580"
}

test "a lookup that an abort frees returns before its core sends anything" {
  script = "{opened}0: open p 8 r\n1: close h\n2 +250: use h r"
  run = run_with_slow_link(3, near: 100, slow_to: 2, slow: 1000, script)
  expect run.outcomes[2..].map(described) == [
    "p0.0/h1, 8520 to 12780, 8 messages",
    "done, 8520 to 12610, 24 messages, 2 retries",
    "object 7, 8770 to 9050",
  ]
}

test "a lookup on a relay returns once the commit is passed on, and one on a leaf after `done`" {
  // Core 0 reaches core 2 through core 1.
  machine = Machine.measured([[0, 100, 1000], [100, 0, 100], [1000, 100, 0]])
  script = "{opened}0: close h\n1 +500: use h r\n2 +500: use h r"
  expect timeline(machine, Options { routing: :fitted }, script)[2..] == [
    "done, 2600 to 3900, 8 messages",
    "no such handle, 3100 to 3450",
    "no such handle, 3100 to 3610",
  ]
}
