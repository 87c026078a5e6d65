// Inputs that several modules' tests share.

import random
import ./machine { Costs, Machine }

// A machine with unrelated delays on every link, and costs that may be zero. Its scale varies, so
// that some machines have many ties and others have links that are far slower than the rest.
pub fn odd_machine(cores: Size, seed: u64) -> Machine {
  var rng = random.new(seed)
  scale = [1, 4, 100, 5000][rng.below(4)]
  rows = List.filled_by(cores, _ => {
    List.filled_by(cores, _ => u32(rng.below(if rng.chance(0.8) { scale } else { 20 * scale })))
  })

  costs = Costs {
    send: small_cost(edit rng),
    receive: small_cost(edit rng),
    call: small_cost(edit rng),
  }

  Machine.measured(rows, costs)
}

fn small_cost(edit rng: random.Rng) -> u32 {
  if rng.chance(0.2) { 0 } else { u32(rng.below(60)) }
}
