// How one core settles conflicts between the changes that it's asked to prepare.
//
// This is wait-die locking. A change waits for younger ones, and is refused if it meets an older
// one. Waits only run from old to young, so they can't form a cycle across cores, and nothing
// refuses the oldest change.

import cost
import ./tables { Pid }

// When a call began, and where. A smaller age is older, so of two calls that began in the same
// nanosecond, the one on the lower core is the older.
pub data Age { time: Int, core: u32 }

internal fn Age.is_older_than(self, other: Age) -> Bool {
  claim result == ((@time, @core) < (other.time, other.core))

  @time < other.time or (@time == other.time and @core < other.core)
}

// A slot of the process table. Its lock also covers the handles of the process that's there.
internal data Key { home: u32, slot: u32 }

internal fn key_of(pid: Pid) -> Key { Key { home: pid.home, slot: pid.slot } }

// Asks for two locks together. A change that needs only one names it twice.
internal data Request { age: Age, first: Key, second: Key }

internal fn Request.needs(self, key: Key) -> Bool { @first == key or @second == key }

internal fn Request.conflicts_with(self, other: Request) -> Bool {
  @needs(other.first) or @needs(other.second)
}

internal type Verdict = granted | waiting | refused

internal type Locks { holders: Map<Key, Request>, waiters: List<Request> }
  // A request holds all of its locks or none, so two that conflict never both hold theirs.
  claim every key, holder in @holders {
    holder.needs(key)
      and @holders.get(holder.first) == holder
      and @holders.get(holder.second) == holder
  }

  // A request only ever waits for younger ones.
  claim every waiter in @waiters {
    every key, holder in @holders {
      if waiter.needs(key) { waiter.age.is_older_than(holder.age) }
    }
  }

  claim every i in 0..@waiters.size {
    every j in 0..i { not @waiters[i].conflicts_with(@waiters[j]) }
  }

internal fn Locks.new() -> Locks {
  claim every request: Request { not result.is_waiting(request) }

  Locks { holders: Map(), waiters: [] }
}

internal fn Locks.holder(self, key: Key) -> Request? { try @holders.get(key) }

// Whether an older request is in the way. Waiters count, or a stream of young requests could keep
// an old one waiting forever.
internal fn Locks.is_outranked(self, request: Request) -> Bool {
  @is_held_against(request, request.first)
    or (request.second != request.first and @is_held_against(request, request.second))
    or @waiters.any(waiter => {
      waiter.conflicts_with(request) and not request.age.is_older_than(waiter.age)
    })
}

fn Locks.is_held_against(self, request: Request, key: Key) -> Bool {
  @holder(key) is some(holder) and not request.age.is_older_than(holder.age)
}

// Decides a request. Unless it's refused, any younger waiters that it conflicts with lose their
// places and are added to `displaced`, since they'd now be waiting for an older request.
internal fn Locks.request(edit self, request: Request, edit displaced: List<Request>) -> Verdict {
  // Its work doesn't grow with the number of other requests.
  claim cost.steps() <= 200

  // Nobody's lock is taken away.
  claim every key, holder in old @holders { @holder(key) == holder }
  claim (result is :granted)
    == (not (old self).is_outranked(request) and (old self).is_free(request))
  claim if result is :granted {
    @holder(request.first) == request and @holder(request.second) == request
  }

  // A request that's older than all the rest is never refused.
  claim if (old self).is_oldest(request) { result is not :refused }

  // A waiter only loses its place to an older request, and the caller is told.
  claim every waiter in old @waiters {
    @waiters.has(waiter) or (request.age.is_older_than(waiter.age) and displaced.has(waiter))
  }

  claim every other: Request {
    @holds(other) == ((old self).holds(other) or (other == request and result is :granted))
  }

  claim every other: Request {
    if @is_waiting(other) {
      (old self).is_waiting(other) or (other == request and result is :waiting)
    }
  }

  claim if result is :waiting { not @holds(request) }
  claim every loser in displaced {
    (old displaced).has(loser) or ((old self).is_waiting(loser) and not @is_waiting(loser))
  }

  if @is_outranked(request) { return :refused }
  if not @waiters.is_empty() {
    displaced.append(@waiters.filter(waiter => waiter.conflicts_with(request)))
    @waiters.retain(waiter => not waiter.conflicts_with(request))
  }

  if not @is_free(request) {
    @waiters.push(request)
    return :waiting
  }

  hold(edit @holders, request)
  :granted
}

// Gives up a request's locks, or its place among the waiters. Call `grant_next` afterward.
internal fn Locks.release(edit self, request: Request) {
  claim cost.steps() <= 200
  claim every key, holder in old @holders {
    if holder == request { @holder(key) is none } else { @holder(key) == holder }
  }

  claim every other: Request {
    @holds(other) == ((old self).holds(other) and other != request)
  }

  claim every other: Request {
    @is_waiting(other) == ((old self).is_waiting(other) and other != request)
  }

  if @holder(request.first) == request {
    _ = @holders.swap_remove(request.first)
    if request.second != request.first { _ = @holders.swap_remove(request.second) }
  } else {
    @waiters.retain(waiter => waiter != request)
  }
}

// Grants one waiter whose locks have all come free, if there is one.
internal fn Locks.grant_next(edit self) -> Request? {
  claim every key, holder in old @holders { @holder(key) == holder }
  claim (result is none) == every waiter in old @waiters { not (old self).is_free(waiter) }
  claim if result is some(granted) {
    (old self).is_waiting(granted) and not (old self).holds(granted)
  }

  claim every other: Request {
    @holds(other) == ((old self).holds(other) or result == other)
  }

  claim every other: Request {
    @is_waiting(other) == ((old self).is_waiting(other) and result != other)
  }

  at = try @waiters.find_where(waiter => @is_free(waiter))
  request = @waiters[at]
  @waiters.remove(at)
  hold(edit @holders, request)
  request
}

fn Locks.is_free(self, request: Request) -> Bool {
  not @holders.has(request.first)
    and (request.second == request.first or not @holders.has(request.second))
}

fn hold(edit holders: Map<Key, Request>, request: Request) {
  holders[request.first] = request
  if request.second != request.first { holders[request.second] = request }
}

internal spec fn Locks.holds(self, request: Request) -> Bool {
  claim if result {
    @holder(request.first) == request and @holder(request.second) == request
  }

  claim if result { not @is_waiting(request) }

  @holders.get(request.first) == request
}

internal spec fn Locks.is_waiting(self, request: Request) -> Bool { @waiters.has(request) }

spec fn Locks.is_oldest(self, request: Request) -> Bool {
  (every _, holder in @holders { request.age.is_older_than(holder.age) })
    and every waiter in @waiters { request.age.is_older_than(waiter.age) }
}
