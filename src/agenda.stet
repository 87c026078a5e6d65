// The simulation's future events. They come out in order of time, and those that are due together
// in the order that they were added, which keeps links in order and runs repeatable.
//
// It's a hierarchical timing wheel, since a heap took half of a large run's time. Read a time as
// seven digits of nine bits. An event's level is the highest digit in which its time differs from
// `now`, and its bucket there is that digit. So the first bucket that isn't empty has the next
// event, and a bucket of level 0 holds a single time. When a higher bucket comes first, `now` moves
// to its start and its events are filed again, lower down and still in order.

const digit_bits = 9
const buckets_per_level = 1 << digit_bits
const bucket_count = 7 * buckets_per_level

// A bucket is a linked list, so that all of them draw on one pool of entries.
data Bucket { first: u32 = 0, last: u32 = 0 }
data Link { time: Int, next: u32 }

internal type Agenda<T: Plain> {
  internal readonly now: Int,
  buckets: List<Bucket>,
  // A bit for each bucket that has events, and a bit for each word of those that isn't zero.
  occupied: [u64; bucket_count / 64],
  occupied_words: u64,
  // An entry has the same index in both. Filing it again doesn't touch its event, which is larger.
  links: List<Link>,
  events: List<T>,
  vacant: List<u32>,
}

internal fn Agenda.new() -> Agenda<T> {
  Agenda {
    now: 0,
    buckets: List.filled(bucket_count, Bucket {}),
    occupied: [0; bucket_count / 64],
    occupied_words: 0,
    links: [],
    events: [],
    vacant: [],
  }
}

internal fn Agenda.add(edit self, time: Int, event: T) {
  require time >= @now

  if @vacant.pop() is some(entry) {
    @links[entry].time = time
    @events[entry] = event
    @file(entry)
  } else {
    @links.push(Link { time, next: 0 })
    @events.push(event)
    @file(u32(@links.size - 1))
  }
}

// Whether an event is due at `now` itself.
internal fn Agenda.has_event_now(self) -> Bool {
  at = @now & (buckets_per_level - 1)
  (@occupied[at / 64] & (u64(1) << (at % 64))) != 0
}

// Removes the next event, and moves `now` to its time.
internal fn Agenda.advance(edit self) -> T? {
  while @occupied_words != 0 {
    word = Int(@occupied_words.trailing_zeros())
    at = word * 64 + Int(@occupied[word].trailing_zeros())
    if at >= buckets_per_level {
      @spread(at)
      continue
    }

    entry = @buckets[at].first
    if entry == @buckets[at].last {
      @mark_empty(at)
    } else {
      @buckets[at].first = @links[entry].next
    }

    @now = @links[entry].time
    @vacant.push(entry)
    return @events[entry]
  }

  none
}

// Puts an entry at the end of the bucket for its time.
fn Agenda.file(edit self, entry: u32) {
  time = @links[entry].time
  level = (Int(u64((time ^ @now) | 1).bit_width()) - 1) / digit_bits
  at = level * buckets_per_level + ((time >> (level * digit_bits)) & (buckets_per_level - 1))
  bit = u64(1) << (at % 64)
  if (@occupied[at / 64] & bit) == 0 {
    @occupied[at / 64] |= bit
    @occupied_words |= u64(1) << (at / 64)
    @buckets[at].first = entry
  } else {
    @links[@buckets[at].last].next = entry
  }

  @buckets[at].last = entry
}

fn Agenda.spread(edit self, at: Int) {
  bucket = @buckets[at]
  lower_bits = at / buckets_per_level * digit_bits
  @now = (@links[bucket.first].time >> lower_bits) << lower_bits
  @mark_empty(at)
  var entry = bucket.first
  loop {
    next = @links[entry].next
    @file(entry)
    if entry == bucket.last { return }
    entry = next
  }
}

fn Agenda.mark_empty(edit self, at: Int) {
  @occupied[at / 64] &= ~(u64(1) << (at % 64))
  if @occupied[at / 64] == 0 { @occupied_words &= ~(u64(1) << (at / 64)) }
}
