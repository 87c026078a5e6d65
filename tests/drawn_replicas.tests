// Random crowds on replicas, on random machines.

import multikernel { Costs, Handle, Kernel, Machine, Options, Pid, Routing }
import random
import ./kernels {
  Cores, has_identical_tables, odd_kernel, open, random_call, run_crowd, slots_of, spawn,
  watch_crowd,
}
import ./samples { odd_machine }
import /src/model { Model, Observed, is_linearizable }

test "once messages drain, the tables are identical" (cores: Cores, seed: u64, routing: Routing) {
  var kernel = odd_kernel(cores, seed, routing)
  _ = run_crowd(edit kernel, seed)
  expect has_identical_tables(kernel)
}

test "calls get the answers of one shared table" (cores: Cores, seed: u64, routing: Routing) {
  var kernel = odd_kernel(cores, seed, routing), by_core = List.filled(cores, List<Observed>())
  for it in run_crowd(edit kernel, seed) {
    by_core[it.core].push(Observed {
      call: it.call,
      reply: it.reply,
      began: it.began,
      returned: it.returned,
    })

    if it.call.is_lookup() { expect it.messages == 0 }
  }

  expect is_linearizable(Model {}, by_core)
}

test "when a removal returns, no core has the handle" (cores: Cores, seed: u64, routing: Routing) {
  var kernel = odd_kernel(cores, seed, routing), closed = List<Handle>(), killed = List<Pid>()
  _ = watch_crowd(edit kernel, seed, (now, outcome) => {
    if outcome.reply is :done and outcome.call is :close(handle) { closed.push(handle) }
    if outcome.reply is :done and outcome.call is :kill(pid) { killed.push(pid) }
    for core in 0..cores {
      tables = now.tables(core) else panic("that core exists")
      expect closed.all(handle => tables.capability(handle) is none)
      expect killed.all(pid => tables.handles(pid) is none)
    }
  })
}

// Messages cost the cores nothing here, so none is ever busy as its call begins.
test "a call on a handle whose removal has returned takes just the cost of a call" (
  cores: Cores,
  seed: u64,
  routing: Routing,
) {
  odd = odd_machine(cores, seed)
  rows = List.filled_by(cores, from => List.filled_by(cores, to => u32(odd.delay(from, to))))
  machine = Machine.measured(rows, Costs { send: 0, receive: 0, call: 20 })
  var kernel = Kernel.new(machine, Options { routing, jitter: 10, seed })
  outcomes = run_crowd(edit kernel, seed)
  removals = outcomes.filter(outcome => outcome.reply is :done)
  for late in outcomes {
    :use(handle, _) | :close(handle) | :share(handle, _, _) = late.call else continue
    if removals.any(removal => {
      removal.returned <= late.began
        and (removal.call == :close(handle) or removal.call == :kill(handle.process))
    }) {
      expect late.reply is :no_such_handle and late.latency() == 20
      expect late.messages == 0 and late.retries == 0
    }
  }
}

test "only an older, conflicting call causes a retry" (cores: Cores, seed: u64, routing: Routing) {
  var kernel = odd_kernel(cores, seed, routing)
  outcomes = run_crowd(edit kernel, seed)
  for loser in outcomes.filter(outcome => outcome.retries > 0) {
    expect outcomes.any(winner => {
      (winner.began, winner.core) < (loser.began, loser.core)
        and winner.returned >= loser.began
        and slots_of(winner).any(slot => slots_of(loser).has(slot))
    })
  }
}

test "a call begins once it's due and first on its core" (
  cores: Cores,
  seed: u64,
  routing: Routing,
) {
  var kernel = odd_kernel(cores, seed, routing), rng = random.new(seed)
  pid = spawn(edit kernel)
  handle = open(edit kernel, pid)
  start = kernel.now()

  // They're due while the cores are busy with each other's changes.
  due = List.filled_by(5 * cores, _ => start + rng.below(3 * start + 1))
  var due_by_id = Map<Size, Int>()
  for at in due {
    id = kernel.submit(rng.below(cores), random_call(edit rng, [pid], [handle]), at)
    due_by_id[id] = at
  }

  var last_return = List.filled(cores, start)
  for outcome in kernel.drain() {
    expect outcome.began == max(due_by_id[outcome.id], last_return[outcome.core])
    last_return[outcome.core] = outcome.returned
  }
}

test "the same seed gives the same run" (seed: u64) {
  var one = odd_kernel(4, seed, :fitted), other = odd_kernel(4, seed, :fitted)
  expect run_crowd(edit one, seed) == run_crowd(edit other, seed)
}
