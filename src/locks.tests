import random
import ./locks_model { CheckedLocks }
import ./requests { asking }

// For a request that shouldn't displace any other.
fn Locks.ask(edit self, request: Request) -> Verdict {
  var displaced = List<Request>()
  verdict = @request(request, edit displaced)
  expect displaced.is_empty()
  verdict
}

test "an older request waits, a younger one is refused, and an unrelated one goes ahead" {
  var locks = Locks.new()
  expect locks.ask(asking(5, 1, 2)) == :granted
  expect locks.ask(asking(6, 3, 2)) == :refused
  expect locks.ask(asking(7, 3, 3)) == :granted
  expect locks.ask(asking(4, 2, 2)) == :waiting
  expect locks.grant_next() is none
  locks.release(asking(5, 1, 2))
  expect locks.grant_next() == asking(4, 2, 2)
  expect locks.grant_next() is none
}

test "a tie goes to the lower core" {
  var locks = Locks.new()
  expect locks.ask(asking(5, 1, 1, core: 3)) == :granted
  expect locks.ask(asking(5, 1, 1, core: 4)) == :refused
  expect locks.ask(asking(5, 1, 1, core: 2)) == :waiting
}

test "a free lock is kept for an older request that's waiting for another" {
  var locks = Locks.new()
  expect locks.ask(asking(5, 1, 1)) == :granted
  expect locks.ask(asking(2, 1, 2)) == :waiting
  expect locks.ask(asking(6, 2, 2)) == :refused
  locks.release(asking(2, 1, 2))
  expect locks.ask(asking(6, 2, 2)) == :granted
}

test "an older request displaces the waiters that it conflicts with" {
  var locks = Locks.new(), displaced = List<Request>()
  for key in [u32(1), 2, 3] {
    expect locks.ask(asking(10 + key, key, key)) == :granted
    expect locks.ask(asking(5 + key, key, key)) == :waiting
  }

  expect locks.request(asking(1, 1, 2), edit displaced) == :waiting
  expect displaced == [asking(6, 1, 1), asking(7, 2, 2)]
}

// The order decides which message a core sends first, and so every time in a run.
test "waiters go on as soon as they can, in the order that they came" (seed: u64) {
  var rng = random.new(seed), checked = CheckedLocks.new()
  for core in 0..300 {
    checked.random_step(edit rng, core)
    if rng.chance(0.7) { checked.grant_all() }
  }
}
