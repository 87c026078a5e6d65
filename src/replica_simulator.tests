import ./calls { Call }
import ./core { Body }
import ./kernel { Kernel, Options, Outcome, replica_simulator }
import ./machine { Costs }
import ./routes { has_built }
import ./tables { Pid }
import /tests/kernels { Cores, odd_kernel, open, spawn, watch_crowd }
import /tests/samples { disk, odd_machine }

test "a change between two cores takes two round trips" {
  machine = Machine.measured([[0, 100], [200, 0]], Costs { send: 3, receive: 5, call: 7 })
  var kernel = Kernel.new(machine)
  kernel.submit(0, :spawn, at: 1000)
  expect kernel.drain() == [
    Outcome {
      id: 0,
      core: 0,
      call: :spawn,
      reply: :process(Pid { home: 0, slot: 0, generation: 0 }),
      began: 1000,
      returned: 1000 + 7 + 2 * ((3 + 100 + 5) + (3 + 200 + 5)),
      retries: 0,
      messages: 4,
      caller_messages: 4,
    },
  ]
}

test "a lone change costs just what its tree predicts" (cores: Cores, seed: u64, routing: Routing) {
  machine = odd_machine(cores, seed)
  var kernel = Kernel.new(machine, Options { routing })
  for core in 0..cores {
    outcome = kernel.call(core, :spawn)
    tree = kernel.tree(core) else panic("that core exists")
    expect outcome.latency() == machine.costs.call + 2 * tree.round_trip
    expect outcome.messages == 4 * (cores - 1)
    expect outcome.caller_messages == 4 * tree.children(core).size
  }
}

test "a lookup costs one call and no messages" {
  var kernel = Kernel.new(Machine.sockets(2, 4, near: 40, far: 300))
  handle = open(edit kernel, spawn(edit kernel))
  outcome = kernel.call(7, :use(handle, :read_only))
  expect outcome.reply == :object(7) and outcome.messages == 0 and outcome.latency() == 20
}

test "a change that's refused at its first check sends nothing" {
  var kernel = Kernel.new(Machine.sockets(2, 4, near: 40, far: 300))
  handle = open(edit kernel, spawn(edit kernel))
  expect kernel.call(0, :kill(handle.process)).reply == :done
  pid = handle.process
  outcome = kernel.call(
    7,
    each(Call.close(handle), :kill(pid), :open(pid, disk), :share(handle, pid, :read_only)),
  )
  expect outcome.reply is :no_such_handle | :no_such_process and outcome.messages == 0
}

// Fitting a tree costs more real time than all the messages of a change. A call needs none if it's
// refused before it proposes anything, whether that's as it begins or after it has waited.
test "a core's tree is only built once it sends along it" (
  cores: Cores,
  seed: u64,
  routing: Routing,
) {
  var kernel = odd_kernel(cores, seed, routing), senders = Set<Int>()
  _ = watch_crowd(edit kernel, seed, (now, outcome) => {
    if outcome.messages > 0 { senders.add(outcome.core) }

    // Core 0 has made the crowd's first process.
    replicas = replica_simulator(now) else panic("the kernel has replicas")
    for core in 1..cores {
      has_sent = senders.has(core) or replicas.processors[core].messages > 0
      expect has_built(replicas.routes, core) == has_sent
    }
  })
}

// Has a core send two messages to each of the others in one step, and returns each with the time at
// which it arrives.
fn ReplicaSimulator.send_to_all(edit self, machine: Machine, from: u32) -> List<(Message, Int)> {
  for body in [Body.abort, :done] {
    for to in 0..u32(machine.cores) {
      if to != from {
        @outbox.messages.push(Message { from, to, coordinator: from, body })
      }
    }
  }

  sent = copy @outbox.messages
  @account_for_step(machine, from, machine.costs.call)
  var arrivals = Map<Message, Int>()
  while @agenda.advance() is some(:arrives(message)) {
    expect message.body is :abort or arrivals.has(Message { ..message, body: :abort })
    expect arrivals.put(message, @now()) is none
  }

  expect arrivals.size == sent.size
  sent.map(message => (message, arrivals[message]))
}

test "a message arrives once, in order and after its link's delay" (cores: Cores, seed: u64) {
  machine = odd_machine(cores, seed)
  jitter = each(u32(0), 10, 3000)
  var replicas = ReplicaSimulator.new(machine, :fitted, Jitter.new(jitter, seed))
  for earlier, (message, arrival) in replicas.send_to_all(machine, u32(seed % u64(cores))) {
    sent_at = machine.costs.call + (earlier + 1) * machine.costs.send
    expect 0 <= arrival - sent_at - machine.delay(message.from, message.to) <= jitter
  }
}

test "a busy core's later step can't overtake its earlier one" (seed: u64) {
  machine = odd_machine(2, seed)
  var replicas = ReplicaSimulator.new(machine, :fitted, Jitter.new(each(u32(0), 3000), seed))
  sent = List.filled_by(20, at => Message {
    from: 0,
    to: 1,
    coordinator: u32(at % 2),
    body: if at % 3 == 0 { :yes } else { :no },
  })

  for at, message in sent {
    replicas.outbox.messages.push(message)
    replicas.account_for_step(machine, 0, cost: u32(20 - at))
  }

  for message in sent { expect replicas.agenda.advance() == :arrives(message) }
  expect replicas.agenda.advance() is none
}
