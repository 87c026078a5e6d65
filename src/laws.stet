// Two rules that compare the tables before and after a change. Nothing calls these functions, and
// they exist only for their claims.
//
// They aren't lemmas, since a claim can't call the real `Tables.apply`, which edits the tables. So
// each makes the calls on a copy, returns whether its rule held, and claims that it always does.

import ./calls { Call, could_alter, plan }
import ./tables { Change, Tables, same_entries_give_same_bytes }

// A lookup that doesn't wait for a change gets the same answer before it and after it.
internal fn answer_stands(tables: Tables, change: Change, lookup: Call) -> Bool {
  require tables.accepts(change), lookup.is_lookup(), not could_alter(change, lookup, tables)
  claim result

  subject = lookup.subject() else return false
  var after = copy tables
  _ = after.apply(change)
  plan(after, lookup, subject) == plan(tables, lookup, subject)
}

// Changes to different processes can be made in either order, and give the same tables.
internal fn changes_commute(start: Tables, a: Change, b: Change) -> Bool {
  require start.accepts(a), start.accepts(b), a.target() != b.target()
  claim result

  var one = copy start, other = copy start
  _ = one.apply(a)
  _ = other.apply(b)
  if not one.accepts(b) or not other.accepts(a) { return false }
  _ = one.apply(b)
  _ = other.apply(a)
  proof same_entries_give_same_bytes(one, other)
  one == other
}
