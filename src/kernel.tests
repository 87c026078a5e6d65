import ./core { Body }
import ./machine { Costs }
import ./routes { has_built }
import ./tables { Pid }
import /tests/kernels { Cores, odd_kernel, open, spawn, watch_crowd }
import /tests/samples { disk, evenly_spaced, odd_machine }

test "a change between two cores takes two round trips" {
  machine = Machine.measured([[0, 100], [200, 0]], Costs { send: 3, receive: 5, call: 7 })
  var kernel = Kernel.new(machine)
  kernel.submit(0, :spawn, at: 1000)
  expect kernel.drain() == [
    Outcome {
      id: 0,
      core: 0,
      call: :spawn,
      reply: :process(Pid { home: 0, slot: 0, generation: 0 }),
      began: 1000,
      returned: 1000 + 7 + 2 * ((3 + 100 + 5) + (3 + 200 + 5)),
      retries: 0,
      messages: 4,
      caller_messages: 4,
    },
  ]
}

test "a lone change costs just what its tree predicts" (cores: Cores, seed: u64, routing: Routing) {
  machine = odd_machine(cores, seed)
  var kernel = Kernel.new(machine, Options { routing })
  for core in 0..cores {
    outcome = kernel.call(core, :spawn)
    tree = kernel.tree(core) else panic("that core exists")
    expect outcome.latency() == machine.costs.call + 2 * tree.round_trip
    expect outcome.messages == 4 * (cores - 1)
    expect outcome.caller_messages == 4 * tree.children(core).size
  }
}

test "a lookup costs one call and no messages" {
  var kernel = Kernel.new(Machine.sockets(2, 4, near: 40, far: 300))
  handle = open(edit kernel, spawn(edit kernel))
  outcome = kernel.call(7, :use(handle, :read_only))
  expect outcome.reply == :object(7) and outcome.messages == 0 and outcome.latency() == 20
}

test "a change that's refused at its first check sends nothing" {
  var kernel = Kernel.new(Machine.sockets(2, 4, near: 40, far: 300))
  handle = open(edit kernel, spawn(edit kernel))
  expect kernel.call(0, :kill(handle.process)).reply == :done
  pid = handle.process
  outcome = kernel.call(
    7,
    each(Call.close(handle), :kill(pid), :open(pid, disk), :share(handle, pid, :read_only)),
  )
  expect outcome.reply is :no_such_handle | :no_such_process and outcome.messages == 0
}

test "a core's calls run in order, and none is lost while `call` waits" {
  var kernel = Kernel.new(evenly_spaced(2, delay: 40))
  pid = spawn(edit kernel)
  late = kernel.submit(1, :kill(pid), at: 50_000)
  early = kernel.submit(0, :list(pid), at: -5)
  expect kernel.call(1, :list(pid)).reply == :no_such_process
  expect kernel.drain().map(outcome => (outcome.id, outcome.reply))
    == [(early, :handles([])), (late, :done)]
}

test "a killed process's slot goes to the next one that its home spawns" {
  var kernel = Kernel.new(evenly_spaced(3, delay: 40))
  killed = spawn(edit kernel, core: 1)
  stale = open(edit kernel, killed)
  expect kernel.call(each(0..3), :kill(killed)).reply == :done
  expect spawn(edit kernel, core: 2) == Pid { home: 2, slot: 0, generation: 0 }
  heir = spawn(edit kernel, core: 1)
  expect heir == Pid { ..killed, generation: 1 }
  expect spawn(edit kernel, core: 1) == Pid { home: 1, slot: 1, generation: 0 }
  expect open(edit kernel, heir).slot == stale.slot
  for core in 0..3 {
    expect kernel.call(core, :use(stale, :read_only)).reply == :no_such_handle
  }
}

test "the slot that was freed last is reused first" {
  var kernel = Kernel.new(evenly_spaced(2, delay: 40))
  pids = List.filled_by(3, _ => spawn(edit kernel))
  for at in [2, 0, 1] { expect kernel.call(1, :kill(pids[at])).reply == :done }
  expect List.filled_by(4, _ => spawn(edit kernel).slot) == [1, 0, 2, 3]
}

test "a call that can't be made is refused, and nothing is queued" {
  var kernel = Kernel.new(evenly_spaced(2, delay: 40))
  expect kernel.submit(2, :spawn) fails :no_such_core(2)
  expect kernel.call(-1, :spawn) fails :no_such_core(-1)
  expect kernel.submit(0, :spawn, at: latest_start + 1) fails :too_late(_)
  expect kernel.next_outcome() is none and kernel.tables(2) is none and kernel.tree(-1) is none
}

test "the slowest machine works at the latest time" {
  most = u32(0xffff_ffff)
  machine = Machine.sockets(3, 3, most, most, Costs { send: most, receive: most, call: most })
  var kernel = Kernel.new(machine, Options { jitter: most })
  kernel.submit(8, :spawn, at: latest_start)
  expect kernel.call(8, :spawn).began > latest_start
}

// Fitting a tree costs more real time than all the messages of a change. A call needs none if it's
// refused before it proposes anything, whether that's as it begins or after it has waited.
test "a core's tree is only built once it sends along it" (
  cores: Cores,
  seed: u64,
  routing: Routing,
) {
  var kernel = odd_kernel(cores, seed, routing), senders = Set<Int>()
  _ = watch_crowd(edit kernel, seed, (now, outcome) => {
    if outcome.messages > 0 { senders.add(outcome.core) }

    // Core 0 has made the crowd's first process.
    for core in 1..cores {
      processor = now.processors[core]
      has_sent = senders.has(core) or (processor.outcome?.messages else processor.messages) > 0
      expect has_built(now.memory.as_replicas().routes, core) == has_sent
    }
  })
}

// Has a core send two messages to each of the others in one step, and returns each with the time at
// which it arrives.
fn Kernel.send_to_all(edit self, from: u32) -> List<(Message, Int)> {
  for body in [Body.abort, :done] {
    for to in 0..u32(@machine.cores) {
      if to != from {
        @outbox.messages.push(Message { from, to, coordinator: from, body })
      }
    }
  }

  sent = copy @outbox.messages
  @account_for_step(from, @machine.costs.call)
  var arrivals = Map<Message, Int>()
  while @agenda.advance() is some(:arrives(message)) {
    expect message.body is :abort or arrivals.has(Message { ..message, body: :abort })
    expect arrivals.put(message, @now()) is none
  }

  expect arrivals.size == sent.size
  sent.map(message => (message, arrivals[message]))
}

test "a message arrives once, in order and after its link's delay" (cores: Cores, seed: u64) {
  machine = odd_machine(cores, seed)
  jitter = each(u32(0), 10, 3000)
  var kernel = Kernel.new(machine, Options { jitter, seed })
  for earlier, (message, arrival) in kernel.send_to_all(u32(seed % u64(cores))) {
    sent_at = machine.costs.call + (earlier + 1) * machine.costs.send
    expect 0 <= arrival - sent_at - machine.delay(message.from, message.to) <= jitter
  }
}

test "a busy core's later step can't overtake its earlier one" (seed: u64) {
  var kernel = Kernel.new(odd_machine(2, seed), Options { jitter: each(u32(0), 3000), seed })
  sent = List.filled_by(20, at => Message {
    from: 0,
    to: 1,
    coordinator: u32(at % 2),
    body: if at % 3 == 0 { :yes } else { :no },
  })

  for at, message in sent {
    kernel.outbox.messages.push(message)
    kernel.account_for_step(0, cost: u32(20 - at))
  }

  for message in sent { expect kernel.agenda.advance() == :arrives(message) }
  expect kernel.agenda.advance() is none
}

test "the two directions of a link take their own delays" {
  machine = Machine.measured([[0, 100], [900, 0]], Costs { send: 0, receive: 0, call: 0 })
  var kernel = Kernel.new(machine)
  handle = open(edit kernel, spawn(edit kernel))
  start = kernel.now()
  kernel.submit(0, :close(handle))

  // The prepare reaches core 1 between these two, and the commit a round trip later.
  for delay in [99, 101] {
    kernel.submit(1, :use(handle, :read_only), at: start + delay)
  }

  expect kernel.drain().map(outcome => (outcome.reply, outcome.returned - start))
    == [(:object(7), 99), (:no_such_handle, 1100), (:done, 2000)]
}

test "jitter adds anything from nothing to what was asked for, and no more" {
  machine = evenly_spaced(2, costs: Costs { send: 0, receive: 0, call: 0 })
  var kernel = Kernel.new(machine, Options { jitter: 1 })

  // A change is four messages, one after another.
  latencies = List.filled_by(200, _ => kernel.call(0, :spawn).latency())
  expect Set.of(latencies) == Set.of([400, 401, 402, 403, 404])
}

test "with locks, jitter needs no record of each link's last message" {
  kernel = Kernel.new(evenly_spaced(2), Options { jitter: 1, locking: :big_lock })
  expect kernel.last_arrivals.is_empty()
}
