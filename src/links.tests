// What the links do to a kernel's calls. replica_simulator.tests follows single messages.

import ./kernel { Kernel, Options }
import ./machine { Costs }
import /tests/kernels { open, spawn }
import /tests/samples { evenly_spaced }

test "the two directions of a link take their own delays" {
  machine = Machine.measured([[0, 100], [900, 0]], Costs { send: 0, receive: 0, call: 0 })
  var kernel = Kernel.new(machine)
  handle = open(edit kernel, spawn(edit kernel))
  start = kernel.now()
  kernel.submit(0, :close(handle))

  // The prepare reaches core 1 between these two, and the commit a round trip later.
  for delay in [99, 101] {
    kernel.submit(1, :use(handle, :read_only), at: start + delay)
  }

  expect kernel.drain().map(outcome => (outcome.reply, outcome.returned - start))
    == [(:object(7), 99), (:no_such_handle, 1100), (:done, 2000)]
}

test "jitter adds anything from nothing to what was asked for, and no more" {
  machine = evenly_spaced(2, costs: Costs { send: 0, receive: 0, call: 0 })
  var kernel = Kernel.new(machine, Options { jitter: 1 })

  // A change is four messages, one after another.
  latencies = List.filled_by(200, _ => kernel.call(0, :spawn).latency())
  expect Set.of(latencies) == Set.of([400, 401, 402, 403, 404])
}
