// The locks on tables that all the cores share.
//
// A request gets all of its locks together, once they're free and no older request is waiting for
// any of them. A waiter holds nothing, and only stands behind older ones, so there's no deadlock.
// Nothing is ever refused, as it can be in locks.stet.

import ./requests { Key, Request }

// The requests that are waiting for each lock.
type Queues = Map<Key, Heap<Request>>

internal type FairLocks {
  holders: Map<Key, Request>,
  queues: Queues,
  // Those whose turn may have come, so that a grant needn't look at every waiter.
  candidates: Heap<Request>,
}
  // A request holds all of its locks or none, so two that conflict never both hold theirs.
  claim every key, holder in @holders {
    holder.needs(key)
      and @holders.get(holder.first) == holder
      and @holders.get(holder.second) == holder
  }

  // A waiter is in the queue of each lock that it needs, just once, and in no other.
  claim every key: Key {
    every request: Request {
      queue(@queues, key).count_of(request) == Int(request.needs(key) and @is_waiting(request))
    }
  }

  claim every key: Key { is_heap(queue(@queues, key), is_older) }

  // A core waits for one request at a time, so no two waiters are the same age.
  claim every one: Request {
    every other: Request {
      if @is_waiting(one) and @is_waiting(other) and one.age.core == other.age.core { one == other }
    }
  }

  // No turn is overlooked.
  claim every request: Request {
    if is_turn_of(request, @holders, @queues) { @candidates.items().has(request) }
  }

internal fn FairLocks.new() -> FairLocks {
  claim every request: Request { not result.is_waiting(request) and not result.holds(request) }

  FairLocks { holders: Map(), queues: Map(), candidates: Heap() }
}

// Queues a request, even if its locks are free, since an older one may yet come in the same
// nanosecond.
internal fn FairLocks.request(edit self, request: Request) {
  proved require every other: Request {
    if @is_waiting(other) { other.age.core != request.age.core }
  }

  claim identical(@holders, old @holders)
  claim every other: Request {
    @is_waiting(other) == ((old self).is_waiting(other) or other == request)
  }

  join(edit @queues, request.first, request)
  if request.second != request.first { join(edit @queues, request.second, request) }
  @candidates.push(request, is_older)
}

// Gives the oldest request whose turn has come all of its locks, if there is one.
internal fn FairLocks.grant_next(edit self) -> Request? {
  // Only a waiter is granted, and never past a holder or an older waiter that needs one of its
  // locks.
  claim if result is some(granted) {
    (old self).is_waiting(granted) and every other: Request {
      if other.conflicts_with(granted) {
        not (old self).holds(other)
          and not ((old self).is_waiting(other) and other.age.is_older_than(granted.age))
      }
    }
  }

  // Nobody is kept waiting with nothing in the way, so the oldest only ever waits for a holder.
  claim every waiter: Request {
    if (old self).is_waiting(waiter) and (old self).is_clear_for(waiter) { result is not none }
  }

  claim every other: Request {
    @holds(other) == ((old self).holds(other) or result == other)
  }

  claim every other: Request {
    @is_waiting(other) == ((old self).is_waiting(other) and result != other)
  }

  while @candidates.pop(is_older) is some(request) {
    if not is_turn_of(request, @holders, @queues) { continue }
    leave(edit @queues, request.first)
    if request.second != request.first { leave(edit @queues, request.second) }
    @holders[request.first] = request
    @holders[request.second] = request
    return request
  }

  none
}

// Frees the locks that a request holds. Call `grant_next` afterward.
internal fn FairLocks.release(edit self, request: Request) {
  require @holders.get(request.first) == request
  claim every other: Request {
    @holds(other) == ((old self).holds(other) and other != request)
  }

  claim every other: Request { @is_waiting(other) == (old self).is_waiting(other) }

  _ = @holders.swap_remove(request.first)
  _ = @holders.swap_remove(request.second)

  // A turn can only have come for the oldest waiter at one of those two locks.
  prove every other: Request {
    if is_turn_of(other, @holders, @queues) {
      is_turn_of(other, old @holders, @queues)
        or oldest(@queues, request.first) == other
        or oldest(@queues, request.second) == other
    }
  }

  wake(edit @candidates, oldest(@queues, request.first))
  wake(edit @candidates, oldest(@queues, request.second))
}

fn wake(edit candidates: Heap<Request>, waiter: Request?) {
  claim every other: Request {
    if (old candidates).items().has(other) or waiter == other { candidates.items().has(other) }
  }

  if waiter is some(request) { candidates.push(request, is_older) }
}

fn is_turn_of(request: Request, holders: Map<Key, Request>, queues: Queues) -> Bool {
  not holders.has(request.first)
    and not holders.has(request.second)
    and oldest(queues, request.first) == request
    and oldest(queues, request.second) == request
}

fn is_older(one: Request, other: Request) -> Bool { one.age.is_older_than(other.age) }

fn join(edit queues: Queues, key: Key, request: Request) {
  claim every other: Key {
    other == key or queue(queues, other) == queue(old queues, other)
  }

  claim if is_heap(queue(old queues, key), is_older) { is_heap(queue(queues, key), is_older) }
  claim every other: Request {
    queue(queues, key).count_of(other)
      == queue(old queues, key).count_of(other) + Int(other == request)
  }

  queues.get_or_insert(key, Heap()).push(request, is_older)
}

fn oldest(queues: Queues, key: Key) -> Request? {
  claim result == queue(queues, key).first()
  claim if result is some(first) { queue(queues, key).count_of(first) > 0 }
  claim if is_heap(queue(queues, key), is_older) {
    every other: Request {
      if queue(queues, key).count_of(other) > 0 {
        result is some(first) and not is_older(other, first)
      }
    }
  }

  try (try queues.get(key)).peek()
}

// Takes the oldest request out of a lock's queue.
fn leave(edit queues: Queues, key: Key) {
  claim every other: Key {
    other == key or queue(queues, other) == queue(old queues, other)
  }

  claim if is_heap(queue(old queues, key), is_older) { is_heap(queue(queues, key), is_older) }
  claim every other: Request {
    queue(queues, key).count_of(other)
      == queue(old queues, key).count_of(other) - Int(oldest(old queues, key) == other)
  }

  queues[key].pop(is_older)
}

spec fn queue(queues: Queues, key: Key) -> [Request] {
  if queues.get(key) is some(waiters) { waiters.items() } else { [] }
}

internal spec fn FairLocks.holds(self, request: Request) -> Bool {
  @holders.get(request.first) == request
}

internal spec fn FairLocks.is_waiting(self, request: Request) -> Bool {
  queue(@queues, request.first).count_of(request) > 0
}

// Whether none of a request's locks is held, and all others that are waiting for them are younger.
internal spec fn FairLocks.is_clear_for(self, request: Request) -> Bool {
  every other: Request {
    if other.conflicts_with(request) {
      not @holds(other)
        and if @is_waiting(other) and other != request { request.age.is_older_than(other.age) }
    }
  }
}
