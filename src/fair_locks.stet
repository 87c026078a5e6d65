// The locks on tables that all the cores share.
//
// A request gets all of its locks together, once they're free and no older request is waiting for
// any of them. A waiter holds nothing, and only stands behind older ones, so there's no deadlock.
// Nothing is ever refused, as it can be in locks.stet.

import ./locks { Key, Request }

internal type FairLocks {
  holders: Map<Key, Request>,
  // The requests that are waiting for each lock.
  queues: Map<Key, Heap<Request>>,
  // Those whose turn may have come, so that a grant needn't look at every waiter.
  candidates: Heap<Request>,
}

internal fn FairLocks.new() -> FairLocks {
  FairLocks { holders: Map(), queues: Map(), candidates: Heap() }
}

// Queues a request, even if its locks are free, since an older one may yet come in the same
// nanosecond.
internal fn FairLocks.request(edit self, request: Request) {
  join(edit @queues, request.first, request)
  if request.second != request.first { join(edit @queues, request.second, request) }
  @candidates.push(request, is_older)
}

// Gives the oldest request whose turn has come all of its locks, if there is one.
internal fn FairLocks.grant_next(edit self) -> Request? {
  while @candidates.pop(is_older) is some(request) {
    if not @is_turn_of(request) { continue }
    leave(edit @queues, request.first)
    if request.second != request.first { leave(edit @queues, request.second) }
    @holders[request.first] = request
    @holders[request.second] = request
    return request
  }

  none
}

// Frees the locks that a request holds. Call `grant_next` afterward.
internal fn FairLocks.release(edit self, request: Request) {
  require @holders.get(request.first) == request

  _ = @holders.swap_remove(request.first)
  _ = @holders.swap_remove(request.second)
  if oldest(@queues, request.first) is some(next) { @candidates.push(next, is_older) }
  if oldest(@queues, request.second) is some(next) { @candidates.push(next, is_older) }
}

fn FairLocks.is_turn_of(self, request: Request) -> Bool {
  not @holders.has(request.first)
    and not @holders.has(request.second)
    and oldest(@queues, request.first) == request
    and oldest(@queues, request.second) == request
}

fn is_older(one: Request, other: Request) -> Bool { one.age.is_older_than(other.age) }

fn join(edit queues: Map<Key, Heap<Request>>, key: Key, request: Request) {
  queues.get_or_insert(key, Heap()).push(request, is_older)
}

fn oldest(queues: Map<Key, Heap<Request>>, key: Key) -> Request? {
  try (try queues.get(key)).peek()
}

// Takes the oldest request out of a lock's queue.
fn leave(edit queues: Map<Key, Heap<Request>>, key: Key) { queues[key].pop(is_older) }
