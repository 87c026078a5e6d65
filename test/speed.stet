// Checks the simulator's real time on large machines. Each run is set beside a plainer one, so the
// computer's own speed doesn't matter.

import multikernel { Call, Handle, Kernel, Machine, Options, Routing, Script }
import random
import /tests/samples { disk, on_cores }

const opened = "0: p = spawn\n0: h = open p 7 rw\n"

data Load { machine: Machine, routing: Routing, script: Text }
data Totals { messages: Int, retries: Int, elapsed: Int }
data Timed { totals: Totals, took: Duration }
data WrongTotals { expected: Totals, got: Totals }

fn sockets(count: u16, cores_each: u16) -> Machine {
  Machine.sockets(count, cores_each, near: 40, far: 300)
}

fn Load.time(self) -> Timed {
  script = Script.parse(@script)
  start = Clock.monotonic()
  run = multikernel.run(@machine, script, Options { routing: @routing })
  retries = run.outcomes.sum(outcome => outcome?.retries else 0)
  Timed {
    totals: Totals { messages: run.messages(), retries, elapsed: run.elapsed() },
    took: Clock.monotonic() - start,
  }
}

fn Timed.ns_per_message(self) -> Int { @took.micros() * 1000 / @totals.messages }

// Whether a run takes at most twice as long for each message as a plain one. Other work on the
// computer can slow either, so it has a few tries.
fn keeps_up<E>(name: Str, run: fn() -> Timed fails E, plain: fn() -> Timed fails E) -> Bool {
  for _ in 0..3 {
    (took, limit) = (run().ns_per_message(), 2 * plain().ns_per_message())
    Console.print("{name}: {took} ns a message, of {limit} allowed")
    if took <= limit { return true }
  }

  false
}

fn Timed.having(self, expected: Totals) -> Timed {
  if @totals != expected { fail WrongTotals { expected, got: @totals } }
  self
}

// The cores share out the processes, and each opens a handle.
fn opens(machine: Machine, routing: Routing, processes: Size) -> Load {
  spawns = on_cores(processes, core => "p{core} = spawn")
  calls = on_cores(machine.cores, core => "open p{core % processes} 7 r")
  Load { machine, routing, script: "{spawns}wait\n{calls}" }
}

// Every core makes the same call, once `setup` is over.
fn crowd(machine: Machine, routing: Routing, setup: Str, call: Str) -> Load {
  Load { machine, routing, script: "{setup}wait\n{on_cores(machine.cores, _ => call)}" }
}

fn pairs_keep_up() -> Bool {
  machine = sockets(64, 16)
  totals = Totals { messages: 8_255_424, retries: 512, elapsed: 627_170 }
  keeps_up(
    "two cores to a process",
    () => opens(machine, :fitted, processes: 512).time().having(totals),
    plain: () => opens(machine, :fitted, processes: 1024).time(),
  )
}

fn racing_closes_keep_up() -> Bool {
  machine = sockets(32, 64)
  totals = Totals { messages: 16_785_400, retries: 2047, elapsed: 983_020 }
  keeps_up(
    "racing closes",
    () => crowd(machine, :direct, opened, "close h").time().having(totals),
    plain: () => crowd(machine, :direct, opened, "spawn").time(),
  )
}

// Every core makes a call that's refused, once `removal` has returned.
fn refusals_keep_up(removal: Str, call: Str) -> Bool {
  machine = sockets(64, 64)
  setup = "{opened}0: {removal}\n"
  totals = Totals { messages: 49_140, retries: 0, elapsed: 15_800 }
  keeps_up(
    "a refused {call}",
    () => crowd(machine, :fitted, setup, call).time().having(totals),
    plain: () => crowd(machine, :fitted, setup, "use h r").time().having(totals),
  )
}

// Times a change on each core, on a copy of the kernel. They begin within `spread` nanoseconds.
fn time_changes(kernel: Kernel, spread: Int, change: fn(edit random.Rng, Int) -> Call) -> Timed {
  var own = copy kernel, rng = random.new(1)
  for core in 0..own.machine.cores {
    own.submit(core, change(edit rng, core), at: own.now() + rng.below(spread))
  }

  start = Clock.monotonic()
  outcomes = own.drain()
  totals = Totals {
    messages: outcomes.sum(outcome => outcome.messages),
    retries: outcomes.sum(outcome => outcome.retries),
    elapsed: own.now(),
  }

  Timed { totals, took: Clock.monotonic() - start }
}

// Gives each core a process with a handle. That also fits all the trees before anything is timed.
fn open_on_each_core(edit kernel: Kernel) -> List<Handle> {
  List.filled_by(kernel.machine.cores, core => {
    :process(pid) = kernel.call(core, :spawn).reply else panic("a spawn succeeds")
    :handle(handle) = kernel.call(core, :open(pid, disk)).reply else panic("an open succeeds")
    handle
  })
}

// A change to one or two of the handles' processes.
fn any_change(edit rng: random.Rng, handles: [Handle]) -> Call {
  (one, other) = (handles[rng.below(handles.size)], handles[rng.below(handles.size)])
  match rng.below(4) {
    0 => :kill(one.process)
    1 => :close(one)
    2 => :open(one.process, disk)
    else => :share(one, other.process, :read_only)
  }
}

// Draws changes of every kind, from all on one process to hardly any together. Conflicts put the
// cores out of step, which costs the computer's caches, so in the plain crowd they begin out of
// step.
fn drawn_conflicts_keep_up(routing: Routing) -> Bool {
  var kernel = Kernel.new(sockets(32, 16), Options { routing })
  handles = open_on_each_core(edit kernel)
  results = [(1, 5000), (16, 1), (256, 1), (512, 5000)].map(((processes, spread)) => {
    keeps_up(
      "{routing.name}, {processes} processes, over {spread} ns",
      () => time_changes(
        kernel,
        spread,
        (edit rng, _) => any_change(edit rng, handles[..processes]),
      ),
      plain: () => time_changes(kernel, 5000, (_, core) => :open(handles[core].process, disk)),
    )
  })

  not results.has(false)
}

fn main() -> u8 {
  results = [
    drawn_conflicts_keep_up(:fitted),
    drawn_conflicts_keep_up(:direct),
    pairs_keep_up(),
    racing_closes_keep_up(),
    refusals_keep_up("close h", "close h"),
    refusals_keep_up("close h", "share h p r"),
    refusals_keep_up("kill p", "kill p"),
    refusals_keep_up("kill p", "open p 7 r"),
  ]

  if results.has(false) { 1 } else { 0 }
}
