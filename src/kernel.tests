import ./core { Body, Finished }
import ./machine { Costs }
import ./model { Model, accepts }
import ./routes { has_built }
import ./tables { Handle, Pid }
import /tests/kernels {
  Cores, has_identical_tables, odd_kernel, open, random_call, run_crowd, slots_of, spawn,
  watch_crowd,
}
import /tests/samples { disk, evenly_spaced, odd_machine }

test "a change between two cores takes two round trips" {
  machine = Machine.measured([[0, 100], [200, 0]], Costs { send: 3, receive: 5, call: 7 })
  var kernel = Kernel.new(machine)
  kernel.submit(0, :spawn, at: 1000)
  expect kernel.drain() == [
    Outcome {
      id: 0,
      core: 0,
      call: :spawn,
      reply: :process(Pid { home: 0, slot: 0, generation: 0 }),
      began: 1000,
      returned: 1000 + 7 + 2 * ((3 + 100 + 5) + (3 + 200 + 5)),
      retries: 0,
      messages: 4,
      caller_messages: 4,
    },
  ]
}

test "a lone change costs just what its tree predicts" (cores: Cores, seed: u64, routing: Routing) {
  machine = odd_machine(cores, seed)
  var kernel = Kernel.new(machine, Options { routing })
  for core in 0..cores {
    outcome = kernel.call(core, :spawn)
    tree = kernel.tree(core) else panic("that core exists")
    expect outcome.latency() == machine.costs.call + 2 * tree.round_trip
    expect outcome.messages == 4 * (cores - 1)
    expect outcome.caller_messages == 4 * tree.children(core).size
  }
}

test "a lookup costs one call and no messages" {
  var kernel = Kernel.new(Machine.sockets(2, 4, near: 40, far: 300))
  handle = open(edit kernel, spawn(edit kernel))
  outcome = kernel.call(7, :use(handle, :read_only))
  expect outcome.reply == :object(7) and outcome.messages == 0 and outcome.latency() == 20
}

test "a change that's refused at its first check sends nothing" {
  var kernel = Kernel.new(Machine.sockets(2, 4, near: 40, far: 300))
  handle = open(edit kernel, spawn(edit kernel))
  expect kernel.call(0, :kill(handle.process)).reply == :done
  pid = handle.process
  outcome = kernel.call(
    7,
    each(Call.close(handle), :kill(pid), :open(pid, disk), :share(handle, pid, :read_only)),
  )
  expect outcome.reply is :no_such_handle | :no_such_process and outcome.messages == 0
}

test "waiting behind an older change on the call's own core isn't a retry" {
  var kernel = Kernel.new(evenly_spaced(2, delay: 1000))
  pid = spawn(edit kernel)
  kernel.submit(0, :open(pid, disk))

  // By then core 1 has prepared the first, and not yet committed it.
  kernel.submit(1, :open(pid, disk), at: kernel.now() + 1500)
  expect kernel.drain().map(outcome => (outcome.retries, outcome.messages)) == [(0, 4), (0, 4)]
}

test "a core's calls run in order, and none is lost while `call` waits" {
  var kernel = Kernel.new(evenly_spaced(2, delay: 40))
  pid = spawn(edit kernel)
  late = kernel.submit(1, :kill(pid), at: 50_000)
  early = kernel.submit(0, :list(pid), at: -5)
  expect kernel.call(1, :list(pid)).reply == :no_such_process
  expect kernel.drain().map(outcome => (outcome.id, outcome.reply))
    == [(early, :handles([])), (late, :done)]
}

test "a killed process's slot goes to the next one that its home spawns" {
  var kernel = Kernel.new(evenly_spaced(3, delay: 40))
  killed = spawn(edit kernel, core: 1)
  stale = open(edit kernel, killed)
  expect kernel.call(each(0..3), :kill(killed)).reply == :done
  expect spawn(edit kernel, core: 2) == Pid { home: 2, slot: 0, generation: 0 }
  heir = spawn(edit kernel, core: 1)
  expect heir == Pid { ..killed, generation: 1 }
  expect spawn(edit kernel, core: 1) == Pid { home: 1, slot: 1, generation: 0 }
  expect open(edit kernel, heir).slot == stale.slot
  for core in 0..3 {
    expect kernel.call(core, :use(stale, :read_only)).reply == :no_such_handle
  }
}

test "the slot that was freed last is reused first" {
  var kernel = Kernel.new(evenly_spaced(2, delay: 40))
  pids = List.filled_by(3, _ => spawn(edit kernel))
  for at in [2, 0, 1] { expect kernel.call(1, :kill(pids[at])).reply == :done }
  expect List.filled_by(4, _ => spawn(edit kernel).slot) == [1, 0, 2, 3]
}

test "a call that can't be made is refused, and nothing is queued" {
  var kernel = Kernel.new(evenly_spaced(2, delay: 40))
  expect kernel.submit(2, :spawn) fails :no_such_core(2)
  expect kernel.call(-1, :spawn) fails :no_such_core(-1)
  expect kernel.submit(0, :spawn, at: latest_start + 1) fails :too_late(_)
  expect kernel.next_outcome() is none and kernel.tables(2) is none and kernel.tree(-1) is none
}

test "the slowest machine works at the latest time" {
  most = u32(0xffff_ffff)
  machine = Machine.sockets(3, 3, most, most, Costs { send: most, receive: most, call: most })
  var kernel = Kernel.new(machine, Options { jitter: most })
  kernel.submit(8, :spawn, at: latest_start)
  expect kernel.call(8, :spawn).began > latest_start
}

// Fitting a tree costs more real time than all the messages of a change. A call needs none if it's
// refused before it proposes anything, whether that's as it begins or after it has waited.
test "a core's tree is only built once it sends along it" (
  cores: Cores,
  seed: u64,
  routing: Routing,
) {
  var kernel = odd_kernel(cores, seed, routing), senders = Set<Int>()
  _ = watch_crowd(edit kernel, seed, (now, outcome) => {
    if outcome.messages > 0 { senders.add(outcome.core) }

    // Core 0 has made the crowd's first process.
    for core in 1..cores {
      processor = now.processors[core]
      has_sent = senders.has(core) or (processor.outcome?.messages else processor.messages) > 0
      expect has_built(now.memory.as_replicas().routes, core) == has_sent
    }
  })
}

// A model of the clock, written from README.md. It takes over an idle kernel's cores and agenda,
// and runs the calls that have been submitted. It has no jitter.
fn modeled_returns(take kernel: Kernel) -> List<(Int, Reply, Int, Int)> {
  costs = kernel.machine.costs
  var returns = List<(Int, Reply, Int, Int)>()
  var endings = List<Finished?>.filled_by(kernel.machine.cores, _ => none)
  edit replicas = kernel.memory.as_replicas()
  while kernel.agenda.advance() is some(event) {
    now = kernel.agenda.now
    core = match event {
      :begins(id) | :returns(id) => id
      :arrives(message) => message.to
    }

    edit processor = kernel.processors[core]
    var out = Outbox {}, start = max(now, processor.free_at)
    match event {
      :begins(_) => {
        replicas.cores[core].begin(processor.calls[0].call, now, edit replicas.routes, edit out)
        start += costs.call
      }
      :arrives(message) => {
        replicas.cores[core].receive(message, edit replicas.routes, edit out)
        start += costs.receive
      }
      :returns(_) => {
        ending = endings[core].take() else panic("a call ends before it returns")
        returns.push((core, ending.reply, ending.age.time, now))
        _ = processor.calls.pop_front()
        if processor.calls.first() is some(next) {
          kernel.agenda.add(max(now, next.at), :begins(core))
        }

        continue
      }
    }

    for earlier, message in out.messages {
      sent_at = start + (earlier + 1) * costs.send
      kernel.agenda.add(sent_at + kernel.machine.delay(core, message.to), :arrives(message))
    }

    processor.free_at = start + out.messages.size * costs.send
    if out.finished is none { continue }
    var sends = out.messages.size
    if event is :arrives(freeing) and processor.calls[0].call.is_lookup() {
      expect freeing.body is :commit | :abort
      children = replicas.routes.tree(freeing.coordinator).children(core).size
      sends = if children == 0 and freeing.body is :commit { 1 } else { children }
    }

    endings[core] = out.finished
    kernel.agenda.add(start + sends * costs.send, :returns(core))
  }

  returns
}

test "a waiting lookup returns once what freed it is passed on, and a change after its step" (
  cores: Cores,
  seed: u64,
  routing: Routing,
) {
  var kernel = Kernel.new(odd_machine(cores, seed), Options { routing }), rng = random.new(seed)
  pids = [spawn(edit kernel), spawn(edit kernel)]
  handles = pids.map(pid => open(edit kernel, pid))
  start = kernel.now()
  for _ in 0..8 * cores {
    call = random_call(edit rng, pids, handles)
    kernel.submit(rng.below(cores), call, at: start + rng.below(start + 1))
  }

  expected = modeled_returns(kernel)
  expect kernel.drain().map(it => (Int(it.core), it.reply, it.began, it.returned)) == expected
}

test "a distant core isn't starved by two close ones that never stop" {
  machine = Machine.measured([[0, 10, 5000], [10, 0, 5000], [5000, 5000, 0]])
  var kernel = Kernel.new(machine, Options { routing: each(Routing.all) })
  pid = spawn(edit kernel)
  handle = open(edit kernel, pid)
  for _ in 0..50 {
    for core in 0..2 { kernel.submit(core, :open(pid, disk)) }
  }

  distant = kernel.submit(2, each(Call.close(handle), :list(pid)), at: kernel.now() + 100_000)
  outcomes = kernel.drain()
  mine = outcomes.first_where(outcome => outcome.id == distant) else panic("every call returns")

  // Only the two calls that were under way when it began are older.
  expect outcomes.count(other => mine.began < other.returned < mine.returned) <= 2
}

test "when every core closes one handle at once, only the oldest succeeds" {
  machine = Machine.sockets(4, 8, near: 40, far: 300)
  var kernel = Kernel.new(machine, Options { routing: each(Routing.all) })
  handle = open(edit kernel, spawn(edit kernel))
  for core in reverse 0..32 { kernel.submit(core, :close(handle)) }
  for outcome in kernel.drain() {
    expect outcome.reply == if outcome.core == 0 { :done } else { :no_such_handle }
  }

  expect has_identical_tables(kernel)
}

// Has a core send two messages to each of the others in one step, and returns each with the time at
// which it arrives.
fn Kernel.send_to_all(edit self, from: u32) -> List<(Message, Int)> {
  for body in [Body.abort, :done] {
    for to in 0..u32(@machine.cores) {
      if to != from {
        @outbox.messages.push(Message { from, to, coordinator: from, body })
      }
    }
  }

  sent = copy @outbox.messages
  @account_for_step(from, @machine.costs.call)
  var arrivals = Map<Message, Int>()
  while @agenda.advance() is some(:arrives(message)) {
    expect message.body is :abort or arrivals.has(Message { ..message, body: :abort })
    expect arrivals.put(message, @now()) is none
  }

  expect arrivals.size == sent.size
  sent.map(message => (message, arrivals[message]))
}

test "a message arrives once, in order and after its link's delay" (cores: Cores, seed: u64) {
  machine = odd_machine(cores, seed)
  jitter = each(u32(0), 10, 3000)
  var kernel = Kernel.new(machine, Options { jitter, seed })
  for earlier, (message, arrival) in kernel.send_to_all(u32(seed % u64(cores))) {
    sent_at = machine.costs.call + (earlier + 1) * machine.costs.send
    expect 0 <= arrival - sent_at - machine.delay(message.from, message.to) <= jitter
  }
}

test "a busy core's later step can't overtake its earlier one" (seed: u64) {
  var kernel = Kernel.new(odd_machine(2, seed), Options { jitter: each(u32(0), 3000), seed })
  sent = List.filled_by(20, at => Message {
    from: 0,
    to: 1,
    coordinator: u32(at % 2),
    body: if at % 3 == 0 { :yes } else { :no },
  })

  for at, message in sent {
    kernel.outbox.messages.push(message)
    kernel.account_for_step(0, cost: u32(20 - at))
  }

  for message in sent { expect kernel.agenda.advance() == :arrives(message) }
  expect kernel.agenda.advance() is none
}

test "the two directions of a link take their own delays" {
  machine = Machine.measured([[0, 100], [900, 0]], Costs { send: 0, receive: 0, call: 0 })
  var kernel = Kernel.new(machine)
  handle = open(edit kernel, spawn(edit kernel))
  start = kernel.now()
  kernel.submit(0, :close(handle))

  // The prepare reaches core 1 between these two, and the commit a round trip later.
  for delay in [99, 101] {
    kernel.submit(1, :use(handle, :read_only), at: start + delay)
  }

  expect kernel.drain().map(outcome => (outcome.reply, outcome.returned - start))
    == [(:object(7), 99), (:no_such_handle, 1100), (:done, 2000)]
}

test "jitter adds anything from nothing to what was asked for, and no more" {
  machine = evenly_spaced(2, costs: Costs { send: 0, receive: 0, call: 0 })
  var kernel = Kernel.new(machine, Options { jitter: 1 })

  // A change is four messages, one after another.
  latencies = List.filled_by(200, _ => kernel.call(0, :spawn).latency())
  expect Set.of(latencies) == Set.of([400, 401, 402, 403, 404])
}

fn odd_jitter(seed: u64) -> u32 { [u32(0), 0, 10, 3000][seed % 4] }

fn odd_locked_kernel(cores: Size, seed: u64, locking: Locking) -> Kernel {
  Kernel.new(odd_machine(cores, seed), Options { jitter: odd_jitter(seed), seed, locking })
}

// The locks that a call needs, each just once.
fn locks_of(outcome: Outcome, locking: Locking) -> List<(u32, u32)> {
  if locking is :big_lock { return [(0, 0)] }
  var slots = slots_of(outcome)
  if outcome.call is :use(handle, _) { slots.push((handle.process.home, handle.process.slot)) }
  if outcome.call is :list(pid) { slots.push((pid.home, pid.slot)) }
  slots.dedup()
  slots
}

fn oldest_first(outcomes: [Outcome]) -> List<Outcome> {
  outcomes.sorted_by(outcome => (outcome.began, outcome.core, outcome.id))
}

// This is a slow model of the timing, which has no queues. If calls never overlap on a lock and are
// never passed, each gets its locks when the last older call that needs one of them returns.
test "each lock is held by one call at a time, oldest first, for as long as it should be" (
  cores: Cores,
  seed: u64,
  locking: Locking,
) {
  var kernel = odd_locked_kernel(cores, seed, locking), last_holders = Map<(u32, u32), Outcome>()
  machine = copy kernel.machine
  for outcome in oldest_first(run_crowd(edit kernel, seed)) {
    var granted = outcome.began, fetch = 0, transfers = 0
    for lock in locks_of(outcome, locking) {
      last = last_holders.put(lock, outcome) else continue
      granted = max(granted, last.returned)
      if last.core == outcome.core { continue }
      there = machine.delay(outcome.core, last.core)
      fetch = max(fetch, there + machine.delay(last.core, outcome.core))
      transfers += 1
    }

    jitter = outcome.returned - (granted + fetch + machine.costs.call)
    expect 0 <= jitter <= if transfers == 0 { 0 } else { 2 * Int(odd_jitter(seed)) }
    expect outcome.transfers == transfers
    expect outcome.messages == 0 and outcome.caller_messages == 0 and outcome.retries == 0
  }
}

// With the test above, this is also the order in which calls that share a lock ran.
test "with locks, calls get the answers of one table that takes them by age" (
  cores: Cores,
  seed: u64,
  locking: Locking,
) {
  var kernel = odd_locked_kernel(cores, seed, locking), model = Model {}
  for outcome in oldest_first(run_crowd(edit kernel, seed)) {
    expect accepts(edit model, outcome.call, outcome.reply)
  }
}

test "calls that don't race give the same ids and tables with locks as with replicas" (
  cores: Cores,
  seed: u64,
  locking: Locking,
) {
  var locked = odd_locked_kernel(cores, seed, locking), replicas = odd_kernel(cores, seed, :direct)
  var rng = random.new(seed), pids: List<Pid> = [spawn(edit locked)]
  var handles: List<Handle> = [open(edit locked, pids[0])]
  expect open(edit replicas, spawn(edit replicas)) == handles[0]
  for _ in 0..100 {
    core = rng.below(min(cores, 3))
    call: Call = match rng.below(8) {
      0 => :spawn
      1 => :kill(pids[rng.below(pids.size)])
      else => random_call(edit rng, pids, handles)
    }

    expected = replicas.call(core, call)
    expect locked.call(core, call).reply == expected.reply and expected.transfers == 0
    if expected.reply is :process(pid) { pids.push(pid) }
    if expected.reply is :handle(handle) { handles.push(handle) }
  }

  expect locked.tables(cores - 1)?.bytes() == replicas.tables(0)?.bytes()
}

test "with locks, calls begin when they're due, whichever core's were submitted first" (
  cores: Cores,
  seed: u64,
  locking: Locking,
) {
  var upward = odd_locked_kernel(cores, seed, locking), rng = random.new(seed)
  pid = spawn(edit upward)
  handle = open(edit upward, pid)
  start = upward.now()
  var downward = copy upward
  plans = List.filled_by(cores, _ => {
    List.filled_by(5, _ => (random_call(edit rng, [pid], [handle]), start + 50 * rng.below(3)))
  })

  for core in 0..cores {
    for (call, at) in plans[core] { upward.submit(core, call, at) }
    for (call, at) in plans[cores - 1 - core] { downward.submit(cores - 1 - core, call, at) }
  }

  outcomes = upward.drain()
  expect outcomes.map(it => Outcome { ..it, id: 0 })
    == downward.drain().map(it => Outcome { ..it, id: 0 })
  for core in 0..cores {
    own = outcomes.filter(outcome => outcome.core == core)
    expect own.size == 5
    for index, (call, at) in plans[core] {
      expect own[index].call == call
      expect own[index].began == if index == 0 { at } else { max(at, own[index - 1].returned) }
    }
  }
}

test "a transfer has jitter in each direction, which its seed repeats" {
  machine = evenly_spaced(2, costs: Costs { call: 0 })
  latencies = [u64(1), 1, 2].map(seed => {
    var kernel = Kernel.new(machine, Options { jitter: 1, seed, locking: :big_lock })
    expect kernel.last_arrivals.is_empty()
    List.filled_by(200, turn => kernel.call(turn % 2, :spawn).latency())
  })

  expect Set.of(latencies[0][1..]) == Set.of([200, 201, 202])
  expect latencies[0] == latencies[1] and latencies[0] != latencies[2]
}

test "the slowest machine works at the latest time with locks" {
  most = u32(0xffff_ffff)
  machine = Machine.sockets(3, 3, most, most, Costs { send: most, receive: most, call: most })
  var kernel = Kernel.new(machine, Options { jitter: most, locking: :big_lock })
  kernel.submit(0, :spawn, at: latest_start)
  kernel.submit(8, :spawn, at: latest_start)
  expect kernel.drain()[1].latency() >= 4 * Int(most)
}
