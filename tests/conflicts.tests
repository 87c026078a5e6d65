// Who wins when changes conflict on replicas, and how often the losers retry.

import multikernel { Call, Kernel, Machine, Options, Routing, Script }
import ./kernels { has_identical_tables, open, spawn }
import ./samples { disk, evenly_spaced, on_cores }

test "when every core closes one handle at once, only the oldest succeeds" {
  machine = Machine.sockets(4, 8, near: 40, far: 300)
  var kernel = Kernel.new(machine, Options { routing: each(Routing.all) })
  handle = open(edit kernel, spawn(edit kernel))
  for core in reverse 0..32 { kernel.submit(core, :close(handle)) }
  for outcome in kernel.drain() {
    expect outcome.reply == if outcome.core == 0 { :done } else { :no_such_handle }
  }

  expect has_identical_tables(kernel)
}

test "a distant core isn't starved by two close ones that never stop" {
  machine = Machine.measured([[0, 10, 5000], [10, 0, 5000], [5000, 5000, 0]])
  var kernel = Kernel.new(machine, Options { routing: each(Routing.all) })
  pid = spawn(edit kernel)
  handle = open(edit kernel, pid)
  for _ in 0..50 {
    for core in 0..2 { kernel.submit(core, :open(pid, disk)) }
  }

  distant = kernel.submit(2, each(Call.close(handle), :list(pid)), at: kernel.now() + 100_000)
  outcomes = kernel.drain()
  mine = outcomes.first_where(outcome => outcome.id == distant) else panic("every call returns")

  // Only the two calls that were under way when it began are older.
  expect outcomes.count(other => mine.began < other.returned < mine.returned) <= 2
}

test "waiting behind an older change on the call's own core isn't a retry" {
  var kernel = Kernel.new(evenly_spaced(2, delay: 1000))
  pid = spawn(edit kernel)
  kernel.submit(0, :open(pid, disk))

  // By then core 1 has prepared the first, and not yet committed it.
  kernel.submit(1, :open(pid, disk), at: kernel.now() + 1500)
  expect kernel.drain().map(outcome => (outcome.retries, outcome.messages)) == [(0, 4), (0, 4)]
}

test "on uneven links, a crowd can make more retries than it has pairs of cores" {
  machine = Machine.measured([
    [0, 900, 900, 300, 300],
    [900, 0, 40, 100, 100],
    [900, 40, 0, 300, 900],
    [300, 100, 300, 0, 300],
    [300, 100, 900, 300, 0],
  ])

  opens = on_cores(5, _ => "open p 7 r")
  run = multikernel.run(machine, Script.parse("0: p = spawn\nwait\n{opens}"))
  expect run.outcomes[1..].filter_map(outcome => outcome?.retries) == [0, 1, 3, 3, 4]
}
