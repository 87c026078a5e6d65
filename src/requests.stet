// What a call asks of the locks. A core's own locks, in locks.stet, and those on shared tables, in
// fair_locks.stet, take the same requests and both go by their ages.

import ./tables { Pid }

// When a call began, and where. A smaller age is older, so of two calls that began in the same
// nanosecond, the one on the lower core is the older.
pub data Age { time: Int, core: u32 }

internal fn Age.is_older_than(self, other: Age) -> Bool {
  claim result == ((@time, @core) < (other.time, other.core))

  @time < other.time or (@time == other.time and @core < other.core)
}

// A slot of the process table. Its lock also covers the handles of the process that's there.
internal data Key { home: u32, slot: u32 }

internal fn key_of(pid: Pid) -> Key { Key { home: pid.home, slot: pid.slot } }

// Asks for two locks together. A call that needs only one names it twice.
internal data Request { age: Age, first: Key, second: Key }

internal fn Request.needs(self, key: Key) -> Bool { @first == key or @second == key }

internal fn Request.conflicts_with(self, other: Request) -> Bool {
  @needs(other.first) or @needs(other.second)
}
