// Inputs that the tests share. It isn't a .tests file, so that test/speed.stet and the benchmark
// can import it too.

import multikernel { Capability, Costs, Machine, Options }
import random

pub const disk = Capability { object: 7, rights: :read_write }

// In the order of a summary's rows.
pub const four_ways = [
  Options { routing: :fitted },
  Options { routing: :direct },
  Options { locking: :big_lock },
  Options { locking: :process_locks },
]

// A machine whose cores are all the same number of nanoseconds apart.
pub fn evenly_spaced(cores: u16, delay: u32 = 100, costs: Costs = Costs {}) -> Machine {
  Machine.sockets(1, cores, near: delay, far: delay, costs)
}

// The lines of a script in which each of the first `cores` cores makes a call, `times` over.
pub fn on_cores(cores: Size, call: fn(Int) -> Text, times: Size = 1) -> Text {
  List.filled_by(cores, core => "{core}: {call(core)}\n".repeat(times)).join("")
}

// A machine with unrelated delays on every link, and costs that may be zero. Its scale varies, so
// that some machines have many ties and others have links that are far slower than the rest.
pub fn odd_machine(cores: Size, seed: u64) -> Machine {
  var rng = random.new(seed)
  scale = [1, 4, 100, 5000][rng.below(4)]
  rows = List.filled_by(cores, _ => {
    List.filled_by(cores, _ => u32(rng.below(if rng.chance(0.8) { scale } else { 20 * scale })))
  })

  costs = Costs {
    send: small_cost(edit rng),
    receive: small_cost(edit rng),
    call: small_cost(edit rng),
  }

  Machine.measured(rows, costs)
}

fn small_cost(edit rng: random.Rng) -> u32 {
  if rng.chance(0.2) { 0 } else { u32(rng.below(60)) }
}
