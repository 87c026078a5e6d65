// When messages arrive. A link adds jitter to its measured delay, but still delivers in order.

import ./jitter { Jitter }
import ./machine { Machine }

internal type Links {
  jitter: Jitter,
  // When the last message on each link arrives. It's empty without jitter, since messages then
  // keep their order by themselves.
  last_arrivals: List<Int>,
}

internal fn Links.new(cores: Size, jitter: Jitter) -> Links {
  Links { jitter, last_arrivals: List.filled(if jitter.most > 0 { cores * cores } else { 0 }, 0) }
}

// Puts a message on its link, and returns when it will arrive.
internal fn Links.carry(edit self, machine: Machine, from: u32, to: u32, sent_at: Int) -> Int {
  earliest = sent_at + machine.delay(from, to)
  if @jitter.most == 0 { return earliest }
  edit last = @last_arrivals[Int(from) * machine.cores + to]
  last = max(last, earliest + @jitter.draw())
  last
}
