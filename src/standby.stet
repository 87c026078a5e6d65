// The losers on one core that are standing by until no older request is in their way. There can be
// one for every other core, so each is only looked at when the lock that stopped it changes hands.

import ./locks { Locks }
import ./requests { Key, Request }

// Tickets number the losers in the order that they came.
data Loser { request: Request, ticket: Int }

internal type Standby {
  // The losers that were outranked at each lock, oldest first.
  behind: Map<Key, Heap<Loser>>,
  // The rest, whose way may be clear, in the order that they came.
  candidates: Heap<Loser>,
  next_ticket: Int,
}

internal fn Standby.new() -> Standby {
  claim every core: u32 { result.count_from(core) == 0 }

  Standby { behind: Map(), candidates: Heap(), next_ticket: 0 }
}

internal fn Standby.add(edit self, request: Request) {
  claim every core: u32 {
    @count_from(core) == (old self).count_from(core) + Int(core == request.age.core)
  }

  @candidates.push(Loser { request, ticket: @next_ticket }, came_first)
  @next_ticket += 1
}

// Call this whenever a request has given up its locks, or its place among the waiters.
internal fn Standby.wake(edit self, gone: Request, locks: Locks) {
  claim every core: u32 { @count_from(core) == (old self).count_from(core) }

  if @behind.is_empty() { return }
  @wake_at(gone.first, locks)
  if gone.second != gone.first { @wake_at(gone.second, locks) }
}

fn Standby.wake_at(edit self, key: Key, locks: Locks) {
  claim every core: u32 { @count_from(core) == (old self).count_from(core) }

  edit losers = @behind.get(key) else return
  while losers.peek() is some(oldest) and not locks.is_outranked_at(oldest.request, key) {
    @candidates.push(losers.pop(is_older) else panic("it was just seen"), came_first)
  }

  if losers.is_empty() { @behind.swap_remove(key) }
}

// Removes the first to have come of the losers that are no longer outranked, if there is one.
internal fn Standby.take_next(edit self, locks: Locks) -> Request? {
  claim every core: u32 {
    @count_from(core) == (old self).count_from(core) - Int(result?.age.core == core)
  }

  loop {
    loser = try @candidates.pop(came_first)
    key = locks.outranked_at(loser.request) else return loser.request
    @behind.get_or_insert(key, Heap()).push(loser, is_older)
  }
}

fn came_first(a: Loser, b: Loser) -> Bool { a.ticket < b.ticket }

fn is_older(a: Loser, b: Loser) -> Bool { a.request.age.is_older_than(b.request.age) }

// How many of a core's requests are standing by.
internal spec fn Standby.count_from(self, core: u32) -> Int {
  claim result >= 0

  count_in(@candidates, core) + @behind.values().sum(losers => count_in(losers, core))
}

spec fn count_in(losers: Heap<Loser>, core: u32) -> Int {
  losers.items().count(loser => loser.request.age.core == core)
}
