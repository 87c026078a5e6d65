// The random part of the time that anything takes to cross a link.

import random

internal type Jitter { internal readonly most: u32, rng: random.Rng }

internal fn Jitter.new(most: u32, seed: u64) -> Jitter { Jitter { most, rng: random.new(seed) } }

// The extra nanoseconds for one crossing, from 0 to `most`.
internal fn Jitter.draw(edit self) -> Int { @rng.between(0, @most) }
