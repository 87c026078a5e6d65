const disk = Capability { object: 7, rights: :read_write }
const screen = Capability { object: 8, rights: :write_only }

fn Tables.spawn(edit self, home: u32, freed: u32? = none) -> Pid {
  pid = @next_pid(home, freed)
  _ = @apply(:create(pid))
  pid
}

fn Tables.open(edit self, pid: Pid, capability: Capability) -> Handle {
  @apply(:insert(pid, capability)) else panic("an insert returns a handle")
}

test Rights.allows {
  :read_write, :read_only  => true
  :read_only, :read_only   => true
  :read_only, :write_only  => false
  :write_only, :read_write => false
}

test "a closed handle isn't mistaken for the one that takes its slot" {
  var tables = Tables.new(1)
  pid = tables.spawn(0)
  closed = tables.open(pid, disk)
  _ = tables.apply(:remove(closed))
  opened = tables.open(pid, screen)
  expect opened.slot == closed.slot
  expect tables.capability(opened) == screen and tables.capability(closed) is none
  expect tables.handles(pid) is some(open) and open == [opened]
  expect not tables.accepts(:remove(closed))
}

test "a killed process's handles don't pass to the one that takes its slot" {
  var tables = Tables.new(1)
  killed = tables.spawn(0)
  stale = tables.open(killed, disk)
  _ = tables.apply(:destroy(killed))
  expect not tables.accepts(:create(killed))
  heir = tables.spawn(0, freed: killed.slot)
  _ = tables.open(heir, screen)
  expect tables.is_alive(heir) and not tables.is_alive(killed)
  expect tables.capability(stale) is none and tables.handles(killed) is none
}

test "a made-up handle finds nothing" (handle: Handle) {
  expect Tables.new(2).capability(handle) is none
}

test "changes to different processes give the same bytes in either order" {
  var one = Tables.new(2), other = Tables.new(2)
  a = one.next_pid(0, none)
  b = one.next_pid(1, none)
  for change in [Change.create(a), :insert(a, disk), :create(b), :insert(b, screen), :destroy(a)] {
    _ = one.apply(change)
  }

  for change in [Change.create(b), :create(a), :insert(b, screen), :insert(a, disk), :destroy(a)] {
    _ = other.apply(change)
  }

  expect one.bytes() == other.bytes()
}

test "the bytes show every difference, even in the order of vacant slots" {
  var start = Tables.new(1)
  pid = start.spawn(0)
  a = start.open(pid, disk)
  b = start.open(pid, disk)
  histories: List<List<Change>> = [
    [],
    [:remove(a), :remove(b)],
    [:remove(b), :remove(a)],
    [:remove(a), :insert(pid, disk)],
    [:remove(a), :insert(pid, Capability { ..disk, object: 9 })],
    [:remove(a), :insert(pid, Capability { ..disk, rights: :read_only })],
    [:destroy(pid)],
    [:destroy(pid), :create(Pid { ..pid, generation: 1 })],
  ]

  images = histories.map(history => {
    var tables = copy start
    for change in history { _ = tables.apply(change) }
    tables.bytes()
  })

  expect Set.of(images).size == histories.size
}
