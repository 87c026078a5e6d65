import random
import ./locks_model { CheckedLocks }

// The order decides which message a core sends first, and so every time in a run.
test "losers go on as soon as they can, in the order that they came" (seed: u64) {
  var rng = random.new(seed), checked = CheckedLocks.new(), standby = Standby.new()
  var losers = List<Request>()
  for core in 0..300 {
    effects = checked.random_step(edit rng, core)
    for gone in effects.gone { standby.wake(gone, checked.locks) }
    for loser in effects.losers { standby.add(loser) }
    losers.extend(effects.losers)

    if rng.chance(0.3) { continue }
    checked.grant_all()
    while losers.find_where(loser => not checked.is_outranked(loser)) is some(at) {
      expect standby.take_next(checked.locks) == losers.remove(at)
    }

    expect standby.take_next(checked.locks) is none
  }
}
