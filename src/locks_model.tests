// One core's locks beside a slow model of them. Each step is taken in both, and they have to agree.

import random
import ./locks { Locks, Verdict }
import ./requests { Request, asking }

// One core's locks as plain lists, in the order that they came, searched from the start.
data Lists { holders: List<Request> = [], waiters: List<Request> = [] }

fn Lists.is_outranked(self, request: Request) -> Bool {
  (@holders + @waiters).any(it => it.conflicts_with(request) and it.age.is_older_than(request.age))
}

fn Lists.is_free(self, request: Request) -> Bool {
  not @holders.any(holder => holder.conflicts_with(request))
}

// Returns the verdict, and the waiters that were displaced.
fn Lists.request(edit self, request: Request) -> (Verdict, List<Request>) {
  if @is_outranked(request) { return (:refused, []) }
  displaced = @waiters.filter(waiter => waiter.conflicts_with(request))
  @waiters.retain(waiter => not displaced.has(waiter))
  is_free = @is_free(request)
  if is_free { @holders.push(request) } else { @waiters.push(request) }
  (if is_free { :granted } else { :waiting }, displaced)
}

fn Lists.grant_next(edit self) -> Request? {
  granted = @waiters.remove(try @waiters.find_where(waiter => @is_free(waiter)))
  @holders.push(granted)
  granted
}

pub type CheckedLocks { pub readonly locks: Locks, lists: Lists }

// `gone` has the requests that gave up their locks or their places. `losers` has those that were
// refused or displaced.
pub data Effects { gone: List<Request>, losers: List<Request> }

pub fn CheckedLocks.new() -> CheckedLocks { CheckedLocks { locks: Locks.new(), lists: Lists {} } }

// Releases a request, or makes one from a core that hasn't yet. Later cores' tend to be older.
pub fn CheckedLocks.random_step(edit self, edit rng: random.Rng, core: Int) -> ignorable Effects {
  if rng.chance(0.3) and rng.choice(@lists.holders + @lists.waiters) is some(gone) {
    @lists.holders.retain(holder => holder != gone)
    @lists.waiters.retain(waiter => waiter != gone)
    @locks.release(gone)
    return Effects { gone: [gone], losers: [] }
  }

  request = asking(rng.below(40) - core / 4, rng.below(6), rng.below(6), core)
  var displaced = List<Request>()
  verdict = @locks.request(request, edit displaced)
  expect (verdict, displaced) == @lists.request(request)
  Effects { gone: displaced, losers: if verdict is :refused { [request] } else { displaced } }
}

pub fn CheckedLocks.grant_all(edit self) {
  while @lists.grant_next() is some(granted) { expect @locks.grant_next() == granted }
  expect @locks.grant_next() is none
}

// Whether an older request is in the way, going by the model alone.
pub fn CheckedLocks.is_outranked(self, request: Request) -> Bool { @lists.is_outranked(request) }
