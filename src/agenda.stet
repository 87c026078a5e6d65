// The simulation's future events. They come out in order of time, and those that are due together
// in the order that they were added, which keeps links in order and runs repeatable.

data Entry<T: Plain> { time: Int, order: Int, event: T }

internal type Agenda<T: Plain> { internal readonly now: Int, added: Int, entries: Heap<Entry<T>> }

internal fn Agenda.new() -> Agenda<T> { Agenda { now: 0, added: 0, entries: Heap() } }

internal fn Agenda.add(edit self, time: Int, event: T) {
  require time >= @now

  @entries.push(Entry { time, order: @added, event }, is_sooner)
  @added += 1
}

// Removes the next event, and moves `now` to its time.
internal fn Agenda.advance(edit self) -> T? {
  entry = try @entries.pop(is_sooner)
  @now = entry.time
  entry.event
}

fn is_sooner<T: Plain>(a: Entry<T>, b: Entry<T>) -> Bool {
  a.time < b.time or (a.time == b.time and a.order < b.order)
}
