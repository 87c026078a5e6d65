import cursor
import random
import /tests/samples { disk }

const screen = Capability { object: 8, rights: :write_only }

fn Tables.spawn(edit self, home: u32, vacant: u32? = none) -> Pid {
  pid = @next_pid(home, vacant)
  _ = @apply(:create(pid))
  pid
}

fn Tables.open(edit self, pid: Pid, capability: Capability) -> Handle {
  @apply(:insert(pid, capability)) else panic("an insert returns a handle")
}

test Rights.allows {
  :read_write, :read_only  => true
  :read_only, :read_only   => true
  :read_only, :write_only  => false
  :write_only, :read_write => false
}

test "a closed handle isn't mistaken for the one that takes its slot" {
  var tables = Tables.new(1)
  pid = tables.spawn(0)
  closed = tables.open(pid, disk)
  _ = tables.apply(:remove(closed))
  opened = tables.open(pid, screen)
  expect opened.slot == closed.slot
  expect tables.capability(opened) == screen and tables.capability(closed) is none
  expect tables.handles(pid) is some(open) and open == [opened]
  expect not tables.accepts(:remove(closed))
}

test "a killed process's handles don't pass to the one that takes its slot" {
  var tables = Tables.new(1)
  killed = tables.spawn(0)
  stale = tables.open(killed, disk)
  _ = tables.apply(:destroy(killed))
  expect not tables.accepts(:create(killed))
  heir = tables.spawn(0, vacant: killed.slot)
  _ = tables.open(heir, screen)
  expect tables.is_alive(heir) and not tables.is_alive(killed)
  expect tables.capability(stale) is none and tables.handles(killed) is none
}

test "a made-up handle finds nothing" (handle: Handle) {
  expect Tables.new(2).capability(handle) is none
}

test "changes to different processes give the same bytes in either order" {
  var one = Tables.new(2), other = Tables.new(2)
  a = one.next_pid(0, none)
  b = one.next_pid(1, none)
  for change in [Change.create(a), :insert(a, disk), :create(b), :insert(b, screen), :destroy(a)] {
    _ = one.apply(change)
  }

  for change in [Change.create(b), :create(a), :insert(b, screen), :insert(a, disk), :destroy(a)] {
    _ = other.apply(change)
  }

  expect one.bytes() == other.bytes()
}

test "the bytes show every difference, even in the order of vacant slots" {
  var start = Tables.new(1)
  pid = start.spawn(0)
  a = start.open(pid, disk)
  b = start.open(pid, disk)
  histories: List<List<Change>> = [
    [],
    [:remove(a), :remove(b)],
    [:remove(b), :remove(a)],
    [:remove(a), :insert(pid, disk)],
    [:remove(a), :insert(pid, Capability { ..disk, object: 9 })],
    [:remove(a), :insert(pid, Capability { ..disk, rights: :read_only })],
    [:destroy(pid)],
    [:destroy(pid), :create(Pid { ..pid, generation: 1 })],
  ]

  images = histories.map(history => {
    var tables = copy start
    for change in history { _ = tables.apply(change) }
    tables.bytes()
  })

  expect Set.of(images).size == histories.size
}

// Reads what `bytes` wrote. If that always gives the same tables back, no two share their bytes.
fn read_tables(bytes: [u8]) -> Tables {
  var input = cursor.new(bytes), homes = List<List<ProcessSlot>>()
  while not input.is_at_end() {
    homes.push(List.filled_by(Size(input.le64()), _ => read_process(edit input)))
  }

  Tables { homes }
}

fn read_process(edit input: cursor.Cursor) -> ProcessSlot {
  generation = Int(input.le64())
  is_alive = input.u8() == 1
  handles = List.filled_by(Size(input.le64()), _ => read_handle(edit input))
  vacant = List.filled_by(Size(input.le64()), _ => input.le32())
  ProcessSlot { generation, is_alive, handles, vacant }
}

fn read_handle(edit input: cursor.Cursor) -> HandleSlot {
  generation = Int(input.le64())
  rights = Rights.all.get(Int(input.u8()) - 1)
    else return HandleSlot { generation, capability: none }
  HandleSlot { generation, capability: Capability { object: input.le64(), rights } }
}

// A change to one of the first two slots of a home, so that slots are often reused.
fn Tables.random_change(self, edit rng: random.Rng) -> Change {
  home = u32(rng.below(@homes.size))
  slot = u32(rng.below(2))
  pid = @next_pid(home, if slot < @homes[home].size { slot } else { none })
  open = @handles(pid) else return :create(pid)
  if rng.chance(0.1) { return :destroy(pid) }
  if rng.chance(0.4) and rng.choice(open) is some(handle) { return :remove(handle) }
  :insert(pid, Capability { object: rng.next(), rights: Rights.all[rng.below(3)] })
}

test "the tables can be read back from their bytes" (seed: u64) {
  var rng = random.new(seed), tables = Tables.new(3)
  for _ in 0..100 {
    _ = tables.apply(tables.random_change(edit rng))
    expect read_tables(tables.bytes()) == tables
  }
}

test "the tables foresee just the handle that a change gives out" (seed: u64) {
  var rng = random.new(seed), tables = Tables.new(2), given = List<Handle>()
  for _ in 0..100 {
    change = tables.random_change(edit rng)
    before = copy tables
    opened = tables.apply(change)
    expect not given.any(handle => before.would_open(change, handle))
    handle = opened else continue
    expect before.would_open(change, handle)
    expect not before.would_open(change, Handle { ..handle, slot: handle.slot + 1 })
    expect not before.would_open(change, Handle { ..handle, generation: handle.generation + 1 })
    given.push(handle)
  }
}

test "an insert that comes after its process was killed would open nothing" {
  var tables = Tables.new(1)
  pid = tables.spawn(0)
  handle = Handle { process: pid, slot: 0, generation: 0 }
  expect tables.would_open(:insert(pid, disk), handle)
  _ = tables.apply(:destroy(pid))
  expect not tables.would_open(:insert(pid, disk), handle)
}
