// What fitted trees cost when every core makes a change at once.

import multikernel { Kernel, Machine, Script }

// The nanoseconds that all the cores take to spawn, by fitted trees and by direct contact.
fn crowd_times(machine: Machine) -> (Int, Int) {
  script = Script.parse(List.filled_by(machine.cores, core => "{core}: spawn").join("\n"))
  comparison = multikernel.compare(machine, script)
  (comparison.fitted.elapsed(), comparison.direct.elapsed())
}

test "on sockets, a crowd takes at most 15% longer by trees, and a lone spawn is still quick" {
  (sockets, cores_each, expected_direct, lone) = each(
    (1, 64, 15_180, 1620),
    (4, 8, 7500, 2340),
    (6, 12, 17_060, 2640),
    (16, 16, 61_220, 3480),
    (32, 8, 61_260, 4100),
  )

  machine = Machine.sockets(u16(sockets), u16(cores_each), near: 40, far: 300)
  (fitted, direct) = crowd_times(machine)
  expect direct == expected_direct
  expect fitted * 100 <= direct * 115

  var kernel = Kernel.new(machine)
  for core in 0..machine.cores { expect kernel.call(core, :spawn).latency() <= lone }
}

test "a core's tree doesn't depend on which were asked for first" {
  machine = Machine.sockets(4, 8, near: 40, far: 300)
  var upward = Kernel.new(machine), downward = Kernel.new(machine)
  trees = List.filled_by(32, core => "{upward.tree(core) else panic("that core exists")}")
  for core in reverse 0..32 {
    expect "{downward.tree(core) else panic("that core exists")}" == trees[core]
  }
}
