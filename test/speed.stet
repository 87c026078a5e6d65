// Checks the simulator's real time on large machines. Each run is set beside a plainer one, so the
// computer's own speed doesn't matter.

import multikernel { Machine, Options, Routing, Script }

const opened = "0: p = spawn\n0: h = open p 7 rw\n"

data Load { machine: Machine, routing: Routing, script: Text }
data Totals { messages: Int, retries: Int, elapsed: Int }
data Timed { totals: Totals, took: Duration }

fn sockets(count: u16, cores_each: u16) -> Machine {
  Machine.sockets(count, cores_each, near: 40, far: 300)
}

// A line for each of the first `cores` cores.
fn on_cores(cores: Size, call: fn(Int) -> Text) -> Text {
  List.filled_by(cores, core => "{core}: {call(core)}\n").join("")
}

fn Load.time(self) -> Timed {
  script = Script.parse(@script)
  start = Clock.monotonic()
  run = multikernel.run(@machine, script, Options { routing: @routing })
  retries = run.outcomes.sum(outcome => outcome?.retries else 0)
  Timed {
    totals: Totals { messages: run.messages(), retries, elapsed: run.elapsed() },
    took: Clock.monotonic() - start,
  }
}

fn Timed.ns_per_message(self) -> Int { @took.micros() * 1000 / @totals.messages }

// Whether a load takes at most twice as long for each message as a plain one. Other work on the
// computer can slow either, so it has a few tries.
fn keeps_up(name: Str, load: Load, plain: Load, expected: Totals) -> Bool {
  for _ in 0..3 {
    (timed, limit) = (load.time(), 2 * plain.time().ns_per_message())
    Console.print("{name}: {timed.ns_per_message()} ns a message, of {limit} allowed")
    if timed.totals != expected {
      Console.print("{name}: expected {expected}, and got {timed.totals}")
      return false
    }

    if timed.ns_per_message() <= limit { return true }
  }

  false
}

// The cores share out the processes, and each opens a handle.
fn opens(machine: Machine, routing: Routing, processes: Size) -> Load {
  spawns = on_cores(processes, core => "p{core} = spawn")
  calls = on_cores(machine.cores, core => "open p{core % processes} 7 r")
  Load { machine, routing, script: "{spawns}wait\n{calls}" }
}

// Every core makes the same call, once `setup` is over.
fn crowd(machine: Machine, routing: Routing, setup: Str, call: Str) -> Load {
  Load { machine, routing, script: "{setup}wait\n{on_cores(machine.cores, _ => call)}" }
}

fn pairs_keep_up() -> Bool {
  machine = sockets(64, 16)
  keeps_up(
    "two cores to a process",
    opens(machine, :fitted, processes: 512),
    plain: opens(machine, :fitted, processes: 1024),
    expected: Totals { messages: 8_255_424, retries: 512, elapsed: 627_170 },
  )
}

fn racing_closes_keep_up() -> Bool {
  machine = sockets(32, 64)
  keeps_up(
    "racing closes",
    crowd(machine, :direct, opened, "close h"),
    plain: crowd(machine, :direct, opened, "spawn"),
    expected: Totals { messages: 16_785_400, retries: 2047, elapsed: 983_020 },
  )
}

fn main() -> u8 {
  results = [pairs_keep_up(), racing_closes_keep_up()]
  if results.has(false) { 1 } else { 0 }
}
