import random
import ./requests { asking }

test "a request waits behind an older one, even though its own lock is free" {
  (holder, pair, single) = (asking(0, 1, 1), asking(1, 1, 2, core: 1), asking(2, 2, 2, core: 2))
  var locks = FairLocks.new()
  for request in [single, pair, holder] { locks.request(request) }
  for request in [holder, pair, single] {
    expect locks.grant_next() == request and locks.grant_next() is none
    locks.release(request)
  }

  expect locks.grant_next() is none
}

fn overlap(one: Request, other: Request) -> Bool {
  [one.first, one.second].any(key => key == other.first or key == other.second)
}

test "it agrees with a list that's searched from the oldest" (seed: u64) {
  var rng = random.new(seed), locks = FairLocks.new()
  var waiting = List<Request>(), holding = List<Request>()
  slots = rng.between(1, 6)
  for step in 0..400 {
    core = rng.below(8)
    if holding.find_where(request => request.age.core == core) is some(at) {
      locks.release(holding.remove(at))
    } else if not waiting.any(request => request.age.core == core) {
      request = asking(step / 10, rng.below(slots), rng.below(slots), core)
      locks.request(request)
      waiting.push(request)
      waiting.sort_by(it => (it.age.time, it.age.core))
    }

    while rng.chance(0.5) {
      turn = List.filled_by(waiting.size, at => at).first_where(at => {
        not (holding + waiting[..at]).any(other => overlap(other, waiting[at]))
      })

      expect locks.grant_next() == turn.map(at => waiting[at])
      if turn is some(at) { holding.push(waiting.remove(at)) }
    }
  }
}
