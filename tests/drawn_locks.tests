// Random crowds on one copy of the tables behind locks, on random machines.

import multikernel { Call, Handle, Kernel, Locking, Options, Outcome, Pid }
import random
import ./kernels { Cores, odd_kernel, open, random_call, run_crowd, slots_of, spawn }
import ./samples { odd_machine }
import /src/model { Model, accepts }

fn odd_jitter(seed: u64) -> u32 { [u32(0), 0, 10, 3000][seed % 4] }

fn odd_locked_kernel(cores: Size, seed: u64, locking: Locking) -> Kernel {
  Kernel.new(odd_machine(cores, seed), Options { jitter: odd_jitter(seed), seed, locking })
}

// The locks that a call needs, each just once.
fn locks_of(outcome: Outcome, locking: Locking) -> List<(u32, u32)> {
  if locking is :big_lock { return [(0, 0)] }
  var slots = slots_of(outcome)
  if outcome.call is :use(handle, _) { slots.push((handle.process.home, handle.process.slot)) }
  if outcome.call is :list(pid) { slots.push((pid.home, pid.slot)) }
  slots.dedup()
  slots
}

fn oldest_first(outcomes: [Outcome]) -> List<Outcome> {
  outcomes.sorted_by(outcome => (outcome.began, outcome.core, outcome.id))
}

// This is a slow model of the timing, which has no queues. If calls never overlap on a lock and are
// never passed, each gets its locks when the last older call that needs one of them returns.
test "each lock is held by one call at a time, oldest first, for as long as it should be" (
  cores: Cores,
  seed: u64,
  locking: Locking,
) {
  var kernel = odd_locked_kernel(cores, seed, locking), last_holders = Map<(u32, u32), Outcome>()
  machine = copy kernel.machine
  for outcome in oldest_first(run_crowd(edit kernel, seed)) {
    var granted = outcome.began, fetch = 0, transfers = 0
    for lock in locks_of(outcome, locking) {
      last = last_holders.put(lock, outcome) else continue
      granted = max(granted, last.returned)
      if last.core == outcome.core { continue }
      there = machine.delay(outcome.core, last.core)
      fetch = max(fetch, there + machine.delay(last.core, outcome.core))
      transfers += 1
    }

    jitter = outcome.returned - (granted + fetch + machine.costs.call)
    expect 0 <= jitter <= if transfers == 0 { 0 } else { 2 * Int(odd_jitter(seed)) }
    expect outcome.transfers == transfers
    expect outcome.messages == 0 and outcome.caller_messages == 0 and outcome.retries == 0
  }
}

// With the test above, this is also the order in which calls that share a lock ran.
test "with locks, calls get the answers of one table that takes them by age" (
  cores: Cores,
  seed: u64,
  locking: Locking,
) {
  var kernel = odd_locked_kernel(cores, seed, locking), model = Model {}
  for outcome in oldest_first(run_crowd(edit kernel, seed)) {
    expect accepts(edit model, outcome.call, outcome.reply)
  }
}

test "calls that don't race give the same ids and tables with locks as with replicas" (
  cores: Cores,
  seed: u64,
  locking: Locking,
) {
  var locked = odd_locked_kernel(cores, seed, locking), replicas = odd_kernel(cores, seed, :direct)
  var rng = random.new(seed), pids: List<Pid> = [spawn(edit locked)]
  var handles: List<Handle> = [open(edit locked, pids[0])]
  expect open(edit replicas, spawn(edit replicas)) == handles[0]
  for _ in 0..100 {
    core = rng.below(min(cores, 3))
    call: Call = match rng.below(8) {
      0 => :spawn
      1 => :kill(pids[rng.below(pids.size)])
      else => random_call(edit rng, pids, handles)
    }

    expected = replicas.call(core, call)
    expect locked.call(core, call).reply == expected.reply and expected.transfers == 0
    if expected.reply is :process(pid) { pids.push(pid) }
    if expected.reply is :handle(handle) { handles.push(handle) }
  }

  expect locked.tables(cores - 1)?.bytes() == replicas.tables(0)?.bytes()
}

test "with locks, calls begin when they're due, whichever core's were submitted first" (
  cores: Cores,
  seed: u64,
  locking: Locking,
) {
  var upward = odd_locked_kernel(cores, seed, locking), rng = random.new(seed)
  pid = spawn(edit upward)
  handle = open(edit upward, pid)
  start = upward.now()
  var downward = copy upward
  plans = List.filled_by(cores, _ => {
    List.filled_by(5, _ => (random_call(edit rng, [pid], [handle]), start + 50 * rng.below(3)))
  })

  for core in 0..cores {
    for (call, at) in plans[core] { upward.submit(core, call, at) }
    for (call, at) in plans[cores - 1 - core] { downward.submit(cores - 1 - core, call, at) }
  }

  outcomes = upward.drain()
  expect outcomes.map(it => Outcome { ..it, id: 0 })
    == downward.drain().map(it => Outcome { ..it, id: 0 })
  for core in 0..cores {
    own = outcomes.filter(outcome => outcome.core == core)
    expect own.size == 5
    for index, (call, at) in plans[core] {
      expect own[index].call == call
      expect own[index].began == if index == 0 { at } else { max(at, own[index - 1].returned) }
    }
  }
}
