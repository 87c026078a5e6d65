// A request for two of core 0's slots, which may be the same.
internal fn asking(time: Int, first: Int, second: Int, core: Int = 0) -> Request {
  Request {
    age: Age { time, core: u32(core) },
    first: Key { home: 0, slot: u32(first) },
    second: Key { home: 0, slot: u32(second) },
  }
}
