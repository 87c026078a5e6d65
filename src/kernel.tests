import ./machine { Costs }
import ./tables { Pid }
import /tests/kernels { open, spawn }
import /tests/samples { evenly_spaced }

test "a core's calls run in order, and none is lost while `call` waits" {
  var kernel = Kernel.new(evenly_spaced(2, delay: 40))
  pid = spawn(edit kernel)
  late = kernel.submit(1, :kill(pid), at: 50_000)
  early = kernel.submit(0, :list(pid), at: -5)
  expect kernel.call(1, :list(pid)).reply == :no_such_process
  expect kernel.drain().map(outcome => (outcome.id, outcome.reply))
    == [(early, :handles([])), (late, :done)]
}

test "a killed process's slot goes to the next one that its home spawns" {
  var kernel = Kernel.new(evenly_spaced(3, delay: 40))
  killed = spawn(edit kernel, core: 1)
  stale = open(edit kernel, killed)
  expect kernel.call(each(0..3), :kill(killed)).reply == :done
  expect spawn(edit kernel, core: 2) == Pid { home: 2, slot: 0, generation: 0 }
  heir = spawn(edit kernel, core: 1)
  expect heir == Pid { ..killed, generation: 1 }
  expect spawn(edit kernel, core: 1) == Pid { home: 1, slot: 1, generation: 0 }
  expect open(edit kernel, heir).slot == stale.slot
  for core in 0..3 {
    expect kernel.call(core, :use(stale, :read_only)).reply == :no_such_handle
  }
}

test "the slot that was freed last is reused first" {
  var kernel = Kernel.new(evenly_spaced(2, delay: 40))
  pids = List.filled_by(3, _ => spawn(edit kernel))
  for at in [2, 0, 1] { expect kernel.call(1, :kill(pids[at])).reply == :done }
  expect List.filled_by(4, _ => spawn(edit kernel).slot) == [1, 0, 2, 3]
}

test "a call that can't be made is refused, and nothing is queued" {
  var kernel = Kernel.new(evenly_spaced(2, delay: 40))
  expect kernel.submit(2, :spawn) fails :no_such_core(2)
  expect kernel.call(-1, :spawn) fails :no_such_core(-1)
  expect kernel.submit(0, :spawn, at: latest_start + 1) fails :too_late(_)
  expect kernel.next_outcome() is none and kernel.tables(2) is none and kernel.tree(-1) is none
}

test "the slowest machine works at the latest time" {
  most = u32(0xffff_ffff)
  machine = Machine.sockets(3, 3, most, most, Costs { send: most, receive: most, call: most })
  var kernel = Kernel.new(machine, Options { jitter: most })
  kernel.submit(8, :spawn, at: latest_start)
  expect kernel.call(8, :spawn).began > latest_start
}
