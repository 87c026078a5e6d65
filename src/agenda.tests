import random

test "it agrees with a list that's searched from the start" (seed: u64) {
  var rng = random.new(seed), agenda = Agenda<Int>.new(), plain = List<(Int, Int)>(), now = 0
  for event in 0..400 {
    expect agenda.has_event_now() == plain.any(((time, _)) => time == now)
    if rng.chance(0.55) {
      // Round delays make ties, including between events that were added long apart.
      step = [1, 64, 1024, 1 << 40][rng.below(4)]
      time = (now + rng.below(20) * step).round_up(step)
      agenda.add(time, event)
      plain.push((time, event))
    } else if plain.find_min_by(it => it) is some(at) {
      (time, due) = plain.remove(at)
      now = time
      expect agenda.advance() == due and agenda.now == now
    } else {
      expect agenda.advance() is none and agenda.now == now
    }
  }
}

test "events on either side of every power of two come out in order" {
  var times: List<Int> = [Int.max_value()], agenda = Agenda<Int>.new()
  for bit in reverse 0..63 { times.extend([1 << bit, (1 << bit) - 1]) }
  for time in times { agenda.add(time, time) }
  for time in times.sorted() { expect agenda.advance() == time and agenda.now == time }
  expect agenda.advance() is none
}
