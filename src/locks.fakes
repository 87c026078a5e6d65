// The locks as plain lists, for a test that has to tell whether it has seen a state before.
internal fn contents(locks: Locks) -> (List<Request>, List<Request>) {
  (locks.holders.values().sorted_by(holder => holder.age.core), locks.waiters)
}
