// Ways to drive a Kernel, and crowds of random calls to drive it with.

import multikernel { Call, Capability, Handle, Kernel, Options, Outcome, Pid, Rights, Routing }
import random
import ./samples { disk, odd_machine }

pub type Cores = Int where 1 <= it <= 12

pub fn odd_kernel(cores: Size, seed: u64, routing: Routing) -> Kernel {
  Kernel.new(odd_machine(cores, seed), Options {
    routing,
    jitter: [u32(0), 10, 3000][seed % 3],
    seed,
  })
}

pub fn spawn(edit kernel: Kernel, core: Int = 0) -> Pid {
  :process(pid) = kernel.call(core, :spawn).reply else panic("a spawn succeeds")
  pid
}

pub fn open(edit kernel: Kernel, pid: Pid) -> Handle {
  :handle(handle) = kernel.call(0, :open(pid, disk)).reply else panic("an open succeeds")
  handle
}

pub fn has_identical_tables(kernel: Kernel) -> Bool {
  first = kernel.tables(0) else panic("every machine has a core 0")
  every core in 0..kernel.machine.cores {
    kernel.tables(core) is some(tables) and tables == first and tables.bytes() == first.bytes()
  }
}

// Mostly picks one of the newest few, so that calls collide, and sometimes one that's long gone.
fn pick<T: Copy>(edit rng: random.Rng, ids: [T]) -> T {
  rng.choice(if rng.chance(0.9) { ids.last_items(3) } else { ids })
    else panic("there's one at least")
}

pub fn random_call(edit rng: random.Rng, pids: [Pid], handles: [Handle]) -> Call {
  pid = pick(edit rng, pids)
  handle = pick(edit rng, handles)
  rights = Rights.all[rng.below(3)]
  match rng.below(16) {
    0 => :spawn
    1 => :kill(pid)
    2..=5 => :open(pid, Capability { object: rng.next(), rights })
    6..=8 => :share(handle, pid, rights)
    9..=10 => :close(handle)
    11..=13 => :use(handle, rights)
    else => :list(pid)
  }
}

// Keeps every core of a new kernel busy with random calls, and returns them all.
pub fn run_crowd(edit kernel: Kernel, seed: u64) -> List<Outcome> {
  watch_crowd(edit kernel, seed, (_, _) => {})
}

// Does the same, and `on_return` sees each call as it returns.
pub fn watch_crowd(
  edit kernel: Kernel,
  seed: u64,
  on_return: fn(Kernel, Outcome),
) -> List<Outcome> {
  var rng = random.new(seed)
  spawned = kernel.call(0, :spawn)
  :process(first) = spawned.reply else panic("a spawn succeeds")
  opened = kernel.call(0, :open(first, disk))
  :handle(file) = opened.reply else panic("an open succeeds")
  var outcomes: List<Outcome> = [spawned, opened], pids: List<Pid> = [first]
  var handles: List<Handle> = [file], submitted = outcomes.size + kernel.machine.cores
  for core in 0..kernel.machine.cores { kernel.submit(core, random_call(edit rng, pids, handles)) }
  while kernel.next_outcome() is some(outcome) {
    on_return(kernel, outcome)
    if outcome.reply is :process(pid) { pids.push(pid) }
    if outcome.reply is :handle(handle) { handles.push(handle) }
    if submitted < 100 {
      pause = if rng.chance(0.5) { 0 } else { rng.below(2000) }
      kernel.submit(outcome.core, random_call(edit rng, pids, handles), at: kernel.now() + pause)
      submitted += 1
    }

    outcomes.push(outcome)
  }

  expect outcomes.size == submitted
  outcomes
}

// The slots of the process table that a change may have locked.
pub fn slots_of(outcome: Outcome) -> List<(u32, u32)> {
  pids: List<Pid> = match outcome.call {
    :spawn => if outcome.reply is :process(pid) { [pid] } else { [] }
    :kill(pid) | :open(pid, _) => [pid]
    :close(handle) => [handle.process]
    :share(handle, pid, _) => [handle.process, pid]
    :use(_, _) | :list(_) => []
  }

  pids.map(pid => (pid.home, pid.slot))
}
