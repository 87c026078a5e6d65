import random
import ./locks { Verdict }
import ./requests { asking }

// One core's locks and losers as plain lists, in the order that they came, searched from the start.
data Lists { holders: List<Request> = [], waiters: List<Request> = [], losers: List<Request> = [] }

fn Lists.is_outranked(self, request: Request) -> Bool {
  (@holders + @waiters).any(it => it.conflicts_with(request) and it.age.is_older_than(request.age))
}

fn Lists.is_free(self, request: Request) -> Bool {
  not @holders.any(holder => holder.conflicts_with(request))
}

// Returns the verdict, and the waiters that were displaced.
fn Lists.request(edit self, request: Request) -> (Verdict, List<Request>) {
  if @is_outranked(request) { return (:refused, []) }
  displaced = @waiters.filter(waiter => waiter.conflicts_with(request))
  @waiters.retain(waiter => not displaced.has(waiter))
  is_free = @is_free(request)
  if is_free { @holders.push(request) } else { @waiters.push(request) }
  (if is_free { :granted } else { :waiting }, displaced)
}

fn Lists.grant_next(edit self) -> Request? {
  granted = @waiters.remove(try @waiters.find_where(waiter => @is_free(waiter)))
  @holders.push(granted)
  granted
}

fn Lists.next_loser(edit self) -> Request? {
  @losers.remove(try @losers.find_where(loser => not @is_outranked(loser)))
}

// The order decides which message a core sends first, and so every time in a run.
test "waiters and losers go on as soon as they can, in the order that they came" (seed: u64) {
  var rng = random.new(seed), lists = Lists {}, locks = Locks.new(), standby = Standby.new()
  for core in 0..300 {
    if rng.chance(0.3) and rng.choice(lists.holders + lists.waiters) is some(gone) {
      lists.holders.retain(holder => holder != gone)
      lists.waiters.retain(waiter => waiter != gone)
      locks.release(gone)
      standby.wake(gone, locks)
    } else {
      request = asking(rng.below(40) - core / 4, rng.below(6), rng.below(6), core)
      var displaced = List<Request>()
      verdict = locks.request(request, edit displaced)
      expect (verdict, displaced) == lists.request(request)
      for gone in displaced { standby.wake(gone, locks) }
      for loser in if verdict is :refused { [request] } else { displaced } {
        lists.losers.push(loser)
        standby.add(loser)
      }
    }

    if rng.chance(0.3) { continue }
    while lists.grant_next() is some(granted) { expect locks.grant_next() == granted }
    while lists.next_loser() is some(loser) { expect standby.take_next(locks) == loser }
    expect locks.grant_next() is none and standby.take_next(locks) is none
  }
}
