// The locks as plain lists, for a test that has to tell whether it has seen a state before.
internal fn contents(locks: Locks) -> (List<Request>, List<Request>) {
  waiters = locks.waiters.values().sorted_by(waiter => waiter.ticket).map(waiter => waiter.request)
  (locks.holders.values().sorted_by(holder => holder.age.core), waiters)
}
