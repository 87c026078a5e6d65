// How one core settles conflicts between the changes that it's asked to prepare.
//
// This is wait-die locking. A change waits for younger ones, and is refused if it meets an older
// one. Waits only run from old to young, so they can't form a cycle across cores, and nothing
// refuses the oldest change.

import ./requests { Key, Request }

internal type Verdict = granted | waiting | refused

// Tickets number the waiters in the order that they came.
data Waiter { request: Request, ticket: Int }

internal type Locks {
  holders: Map<Key, Request>,
  waiters: Map<Key, Waiter>,
  // The locks that have been given up while they had a waiter, so that a grant needn't look at the
  // other waiters.
  released: List<Key>,
  next_ticket: Int,
}
  // A request holds all of its locks or none, so two that conflict never both hold theirs.
  claim every key, holder in @holders {
    holder.needs(key)
      and @holders.get(holder.first) == holder
      and @holders.get(holder.second) == holder
  }

  // Likewise, it waits for all of them or none, and no two that are waiting conflict.
  claim every key, waiter in @waiters {
    waiter.request.needs(key)
      and @waiters.get(waiter.request.first) == waiter
      and @waiters.get(waiter.request.second) == waiter
  }

  // A request only ever waits for younger ones.
  claim every key, waiter in @waiters {
    if @holders.get(key) is some(holder) { waiter.request.age.is_older_than(holder.age) }
  }

  // No waiter is overlooked.
  claim every _, waiter in @waiters {
    if @is_free(waiter.request) {
      @released.has(waiter.request.first) or @released.has(waiter.request.second)
    }
  }

internal fn Locks.new() -> Locks {
  claim every request: Request { not result.is_waiting(request) }

  Locks { holders: Map(), waiters: Map(), released: [], next_ticket: 0 }
}

internal fn Locks.holder(self, key: Key) -> Request? { try @holders.get(key) }

// Mostly there are no waiters at all, and then this saves hashing the key.
inline fn Locks.waiter(self, key: Key) -> Waiter? {
  if @waiters.is_empty() { none } else { try @waiters.get(key) }
}

// A lock at which an older request is in the way, if there is one.
internal fn Locks.outranked_at(self, request: Request) -> Key? {
  if @is_outranked_at(request, request.first) { return request.first }
  if request.second != request.first and @is_outranked_at(request, request.second) {
    return request.second
  }

  none
}

// Waiters count, or a stream of young requests could keep an old one waiting forever.
internal fn Locks.is_outranked_at(self, request: Request, key: Key) -> Bool {
  (@holder(key) is some(holder) and not request.age.is_older_than(holder.age))
    or (@waiter(key) is some(waiter) and not request.age.is_older_than(waiter.request.age))
}

// Decides a request. Unless it's refused, any younger waiters that it conflicts with lose their
// places and are added to `displaced`, since they'd now be waiting for an older request.
internal fn Locks.request(edit self, request: Request, edit displaced: List<Request>) -> Verdict {
  // Nobody's lock is taken away.
  claim every key, holder in old @holders { @holder(key) == holder }
  claim (result is :granted)
    == ((old self).outranked_at(request) is none and (old self).is_free(request))
  claim if result is :granted {
    @holder(request.first) == request and @holder(request.second) == request
  }

  // A request that's older than all the rest is never refused.
  claim if (old self).is_oldest(request) { result is not :refused }

  // A waiter only loses its place to an older request, and the caller is told.
  claim every waiter: Request {
    if (old self).is_waiting(waiter) {
      @is_waiting(waiter) or (request.age.is_older_than(waiter.age) and displaced.has(waiter))
    }
  }

  claim every other: Request {
    @holds(other) == ((old self).holds(other) or (other == request and result is :granted))
  }

  claim every other: Request {
    if @is_waiting(other) {
      (old self).is_waiting(other) or (other == request and result is :waiting)
    }
  }

  claim if result is :waiting { not @holds(request) }
  claim every loser in displaced {
    (old displaced).has(loser) or ((old self).is_waiting(loser) and not @is_waiting(loser))
  }

  if @outranked_at(request) is not none { return :refused }

  // Each of the two locks may have a waiter.
  if @displace(request) is some(loser) {
    displaced.push(loser)
    if @displace(request) is some(other) { displaced.push(other) }
  }

  if not @is_free(request) {
    occupy(edit @waiters, request, Waiter { request, ticket: @next_ticket })
    @next_ticket += 1
    return :waiting
  }

  occupy(edit @holders, request, request)
  :granted
}

// Removes the first to have come of the waiters that conflict with a request, if there is one.
fn Locks.displace(edit self, request: Request) -> Request? {
  claim if result is some(loser) {
    (old @waiters).get(request.first)?.request == loser
      or (old @waiters).get(request.second)?.request == loser
  } else {
    not @waiters.has(request.first) and not @waiters.has(request.second)
  }

  claim every key: Key {
    @waiters.get(key)
      == if result is some(loser) and loser.needs(key) { none } else { (old @waiters).get(key) }
  }

  claim every other: Request {
    @is_waiting(other) == ((old self).is_waiting(other) and result != other)
  }

  loser = (try earlier(@waiter(request.first), @waiter(request.second))).request
  vacate(edit @waiters, loser)
  loser
}

// Gives up a request's locks, or its place among the waiters. Call `grant_next` afterward.
internal fn Locks.release(edit self, request: Request) {
  claim every key, holder in old @holders {
    if holder == request { @holder(key) is none } else { @holder(key) == holder }
  }

  claim every other: Request {
    @holds(other) == ((old self).holds(other) and other != request)
  }

  claim every other: Request {
    @is_waiting(other) == ((old self).is_waiting(other) and other != request)
  }

  if @holder(request.first) == request {
    if @waiter(request.first) is not none { @released.push(request.first) }
    if @waiter(request.second) is not none { @released.push(request.second) }
    vacate(edit @holders, request)
  } else if @waiter(request.first)?.request == request {
    vacate(edit @waiters, request)
  }
}

// Grants the first to have come of the waiters whose locks are all free, if there is one.
internal fn Locks.grant_next(edit self) -> Request? {
  claim every key, holder in old @holders { @holder(key) == holder }
  claim (result is none)
    == every _, waiter in old @waiters { not (old self).is_free(waiter.request) }
  claim if result is some(granted) {
    (old self).is_waiting(granted) and not (old self).holds(granted)
  }

  claim every other: Request {
    @holds(other) == ((old self).holds(other) or result == other)
  }

  claim every other: Request {
    @is_waiting(other) == ((old self).is_waiting(other) and result != other)
  }

  request = @first_free()?.request else {
    @released.clear()
    return none
  }

  vacate(edit @waiters, request)
  occupy(edit @holders, request, request)
  request
}

fn Locks.first_free(self) -> Waiter? {
  claim if result is some(first) {
    @waiters.get(first.request.first) == first and @is_free(first.request)
  } else {
    every _, waiter in @waiters { not @is_free(waiter.request) }
  }

  var first: Waiter? = none
  for at, key in @released {
    invariant if first is some(found) {
      @waiters.get(found.request.first) == found and @is_free(found.request)
    } else {
      every seen in @released[..at] {
        if @waiters.get(seen) is some(waiter) { not @is_free(waiter.request) }
      }
    }

    if @waiter(key) is some(waiter) and @is_free(waiter.request) { first = earlier(first, waiter) }
  }

  first
}

fn Locks.is_free(self, request: Request) -> Bool {
  not @holders.has(request.first)
    and (request.second == request.first or not @holders.has(request.second))
}

fn earlier(one: Waiter?, other: Waiter?) -> Waiter? {
  if one is some(a) and other is some(b) and b.ticket < a.ticket { other } else { one else other }
}

// Puts an entry under each of a request's locks.
fn occupy<T: Plain>(edit entries: Map<Key, T>, request: Request, entry: T) {
  entries[request.first] = entry
  if request.second != request.first { entries[request.second] = entry }
}

fn vacate<T: Plain>(edit entries: Map<Key, T>, request: Request) {
  _ = entries.swap_remove(request.first)
  if request.second != request.first { _ = entries.swap_remove(request.second) }
}

internal spec fn Locks.holds(self, request: Request) -> Bool {
  claim if result {
    @holder(request.first) == request and @holder(request.second) == request
  }

  claim if result { not @is_waiting(request) }

  @holders.get(request.first) == request
}

internal spec fn Locks.is_waiting(self, request: Request) -> Bool {
  @waiters.get(request.first)?.request == request
}

spec fn Locks.is_oldest(self, request: Request) -> Bool {
  (every _, holder in @holders { request.age.is_older_than(holder.age) })
    and every _, waiter in @waiters { request.age.is_older_than(waiter.request.age) }
}
