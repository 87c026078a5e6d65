import ./machine { Costs }
import ./samples { odd_machine }
import ./tables { Capability, Handle, Pid }

const disk = Capability { object: 7, rights: :read_write }

type Cores = Int where 1 <= it <= 12

fn Kernel.spawn(edit self, core: Int = 0) -> Pid {
  :process(pid) = @call(core, :spawn).reply else panic("a spawn succeeds")
  pid
}

fn Kernel.open(edit self, pid: Pid) -> Handle {
  :handle(handle) = @call(0, :open(pid, disk)).reply else panic("an open succeeds")
  handle
}

test "a change between two cores takes two round trips" {
  machine = Machine.measured([[0, 100], [200, 0]], Costs { send: 3, receive: 5, call: 7 })
  var kernel = Kernel.new(machine)
  kernel.submit(0, :spawn, at: 1000)
  expect kernel.drain() == [
    Outcome {
      id: 0,
      core: 0,
      call: :spawn,
      reply: :process(Pid { home: 0, slot: 0, generation: 0 }),
      began: 1000,
      returned: 1000 + 7 + 2 * ((3 + 100 + 5) + (3 + 200 + 5)),
      retries: 0,
      messages: 4,
      caller_messages: 4,
    },
  ]
}

test "a lone change costs just what its tree predicts" (cores: Cores, seed: u64, routing: Routing) {
  machine = odd_machine(cores, seed)
  var kernel = Kernel.new(machine, Options { routing })
  for core in 0..cores {
    outcome = kernel.call(core, :spawn)
    tree = kernel.tree(core) else panic("that core exists")
    expect outcome.latency() == machine.costs.call + 2 * tree.round_trip
    expect outcome.messages == 4 * (cores - 1)
    expect outcome.caller_messages == 4 * tree.children(core).size
  }
}

test "a lookup costs one call and no messages" {
  var kernel = Kernel.new(Machine.sockets(2, 4, near: 40, far: 300))
  handle = kernel.open(kernel.spawn())
  outcome = kernel.call(7, :use(handle, :read_only))
  expect outcome.reply == :object(7) and outcome.messages == 0 and outcome.latency() == 20
}

test "a core's calls run in order, and none is lost while `call` waits" {
  var kernel = Kernel.new(Machine.sockets(1, 2, near: 40, far: 40))
  pid = kernel.spawn()
  late = kernel.submit(1, :kill(pid), at: 50_000)
  early = kernel.submit(0, :list(pid), at: -5)
  expect kernel.call(1, :list(pid)).reply == :no_such_process
  expect kernel.drain().map(outcome => (outcome.id, outcome.reply))
    == [(early, :handles([])), (late, :done)]
}

test "a call that can't be made is refused, and nothing is queued" {
  var kernel = Kernel.new(Machine.sockets(1, 2, near: 40, far: 40))
  expect kernel.submit(2, :spawn) fails :no_such_core(2)
  expect kernel.call(-1, :spawn) fails :no_such_core(-1)
  expect kernel.submit(0, :spawn, at: latest_start + 1) fails :too_late(_)
  expect kernel.next_outcome() is none and kernel.tables(2) is none and kernel.tree(-1) is none
}

test "the slowest machine works at the latest time" {
  most = u32(0xffff_ffff)
  machine = Machine.sockets(3, 3, most, most, Costs { send: most, receive: most, call: most })
  var kernel = Kernel.new(machine, Options { jitter: most })
  kernel.submit(8, :spawn, at: latest_start)
  expect kernel.call(8, :spawn).began > latest_start
}
