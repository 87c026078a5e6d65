// What fitted trees cost when every core makes a change at once.

import multikernel { Kernel, Machine, Script }
import random
import ./samples { on_cores }

// The nanoseconds that all the cores take to spawn, by fitted trees and by direct contact.
fn crowd_times(machine: Machine) -> (Int, Int) {
  script = Script.parse(on_cores(machine.cores, _ => "spawn"))
  comparison = multikernel.compare(machine, script)
  (comparison.fitted.elapsed(), comparison.direct.elapsed())
}

test "on sockets, a crowd takes at most 15% longer by trees, and a lone spawn is still quick" {
  (sockets, cores_each, expected_direct, lone) = each(
    (1, 64, 15_180, 1620),
    (4, 8, 7500, 2340),
    (6, 12, 17_060, 2640),
    (16, 16, 61_220, 3480),
    (32, 8, 61_260, 4100),
  )

  machine = Machine.sockets(u16(sockets), u16(cores_each), near: 40, far: 300)
  (fitted, direct) = crowd_times(machine)
  expect direct == expected_direct
  expect fitted * 100 <= direct * 115

  var kernel = Kernel.new(machine)
  for core in 0..machine.cores { expect kernel.call(core, :spawn).latency() <= lone }
}

test "a core's tree doesn't depend on which were asked for first" {
  machine = Machine.sockets(4, 8, near: 40, far: 300)
  var upward = Kernel.new(machine), downward = Kernel.new(machine)
  trees = List.filled_by(32, core => "{upward.tree(core) else panic("that core exists")}")
  for core in reverse 0..32 {
    expect "{downward.tree(core) else panic("that core exists")}" == trees[core]
  }
}

// A machine whose cores are numbered in a shuffled order.
fn shuffled(cores: Size, delay: fn(Int, Int) -> Int) -> Machine {
  var rng = random.new(1), places = List.filled_by(cores, place => place)
  rng.shuffle(edit places)
  Machine.measured(places.map(from => places.map(to => u32(delay(from, to)))))
}

fn steps_round_a_ring(size: Int, a: Int, b: Int) -> Int { min((a - b).abs(), size - (a - b).abs()) }

test "trees share the relaying on machines that aren't just equal sockets" {
  machine = each(
    // Sockets of 1, 3, 5 and so on up to 15 cores.
    shuffled(64, (a, b) => if a.isqrt() == b.isqrt() { 40 } else { 300 }),
    // Sixteen sockets of four pairs.
    shuffled(128, (a, b) => if a / 2 == b / 2 { 10 } else if a / 8 == b / 8 { 40 } else { 300 }),
    // Six sockets in a ring.
    shuffled(48, (a, b) => 40 + 200 * steps_round_a_ring(6, a / 8, b / 8)),
    // Eight sockets that each have a ring inside, so that no two cores have the same delays.
    shuffled(128, (a, b) => if a / 16 == b / 16 { 30 + steps_round_a_ring(16, a, b) } else { 300 }),
  )

  (fitted, direct) = crowd_times(machine)
  expect fitted * 100 <= direct * 115
}
