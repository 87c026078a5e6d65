// One core's copy of the process and handle tables.
//
// Changes to different processes reach the cores in different orders, so where anything is stored
// mustn't depend on that order. Each core therefore has a part of the process table for the
// processes that it spawns, and each process has its own handle table.

part proofs/tables

// Names a process. `home` is the core that spawned it, and the generation counts the processes that
// had its slot before, so the id of a killed process never names another.
pub data Pid { home: u32, slot: u32, generation: Int }

// Names an entry in a process's handle table. Like a Pid, it's never given out twice.
pub data Handle { process: Pid, slot: u32, generation: Int }

// Process 1 of core 3 is `p3.1`, and `p3.1'2` once two others have had its slot.
pub Pid is Shown {
  fn text(self) -> Text { "p{@home}.{@slot}{generation_mark(@generation)}" }
}

pub Handle is Shown {
  fn text(self) -> Text { "{@process}/h{@slot}{generation_mark(@generation)}" }
}

fn generation_mark(generation: Int) -> Text {
  if generation == 0 { "" } else { "'{generation}" }
}

pub type Rights = read_only | write_only | read_write

pub fn Rights.allows(self, wanted: Rights) -> Bool { self == :read_write or self == wanted }

// What a handle lets its process do. What the object's number stands for is up to the caller.
pub data Capability { object: u64, rights: Rights }

internal type Change = create(Pid) | destroy(Pid) | insert(Pid, Capability) | remove(Handle)

// The only process whose entry the change writes.
internal fn Change.target(self) -> Pid {
  match self {
    :create(pid) | :destroy(pid) | :insert(pid, _) => pid
    :remove(handle) => handle.process
  }
}

internal fn Change.removes(self, handle: Handle) -> Bool {
  match self {
    :destroy(pid) => handle.process == pid
    :remove(removed) => handle == removed
    :create(_) | :insert(_, _) => false
  }
}

type HandleSlot { generation: Int, capability: Capability? }

internal type ProcessSlot {
  generation: Int,
  is_alive: Bool,
  handles: List<HandleSlot>,
  vacant: List<u32>,
}
  claim every slot in @vacant { slot < @handles.size and @handles[slot].capability is none }
  claim every i in 0..@vacant.size {
    every j in 0..i { @vacant[i] != @vacant[j] }
  }

pub type Tables { homes: List<List<ProcessSlot>> }

internal fn Tables.new(cores: Size) -> Tables {
  claim result.is_blank(cores)

  Tables { homes: List.filled(cores, List<ProcessSlot>()) }
}

fn Tables.process(self, pid: Pid) -> read ProcessSlot? {
  process = try (try @homes.get(pid.home)).get(pid.slot)
  if process.is_alive and process.generation == pid.generation { process } else { none }
}

pub fn Tables.is_alive(self, pid: Pid) -> Bool { @process(pid) is not none }

pub fn Tables.capability(self, handle: Handle) -> Capability? {
  entry = try (try @process(handle.process)).handles.get(handle.slot)
  if entry.generation == handle.generation { entry.capability } else { none }
}

// A process's open handles in the order of their slots, or none if it isn't alive.
pub fn Tables.handles(self, pid: Pid) -> List<Handle>? {
  claim (result is not none) == @is_alive(pid)
  claim if result is some(open) {
    every handle: Handle {
      open.has(handle) == (handle.process == pid and @capability(handle) is not none)
    }
  }

  (try @process(pid)).open_handles(pid)
}

fn ProcessSlot.open_handles(self, pid: Pid) -> List<Handle> {
  var open = List<Handle>()
  for slot, entry in @handles {
    invariant every handle: Handle {
      open.has(handle)
        == (handle.process == pid
          and handle.slot < slot
          and @handles[handle.slot].generation == handle.generation
          and @handles[handle.slot].capability is not none)
    }

    if entry.capability is not none {
      open.push(Handle { process: pid, slot: u32(slot), generation: entry.generation })
    }
  }

  open
}

// The id that a new process would get in a vacant slot, or else in a new one.
internal fn Tables.next_pid(self, home: u32, vacant: u32?) -> Pid {
  slots = @homes[home]
  slot = vacant else return Pid { home, slot: u32(slots.size), generation: 0 }
  Pid { home, slot, generation: slots[slot].generation }
}

// Whether the change makes sense here. If cores agree, it does on all of them or on none.
internal fn Tables.accepts(self, change: Change) -> Bool {
  match change {
    :create(pid) => {
      slots = @homes.get(pid.home) else return false
      process = slots.get(pid.slot) else return pid.slot == slots.size and pid.generation == 0
      not process.is_alive and process.generation == pid.generation
    }
    :destroy(pid) | :insert(pid, _) => @is_alive(pid)
    :remove(handle) => @capability(handle) is not none
  }
}

// Whether the change would give out this very handle, if it were made next.
internal fn Tables.would_open(self, change: Change, handle: Handle) -> Bool {
  claim if result {
    handle.process == change.target() and not @has_expired(handle)
  }

  :insert(pid, _) = change else return false
  process = @process(pid) else return false
  slot = process.vacant.last() else u32(process.handles.size)
  handle == Handle { process: pid, slot, generation: process.handles.get(slot)?.generation else 0 }
}

// Makes a change, and returns the new handle if it's an insert.
internal fn Tables.apply(edit self, change: Change) -> Handle? {
  require @accepts(change)

  // A removed handle expires, and nothing brings it back.
  claim every handle: Handle {
    if change.removes(handle) { @has_expired(handle) }
  }

  claim every handle: Handle {
    if (old self).has_expired(handle) { @has_expired(handle) }
  }

  // An insert gives a handle that wasn't in use, and every other handle means what it did.
  claim if change is :insert(pid, capability) {
    result is some(new)
      and new.process == pid
      and @capability(new) == capability
      and (old self).capability(new) is none
  } else {
    result is none
  }

  claim every handle: Handle {
    change.removes(handle)
      or result == handle
      or @capability(handle) == (old self).capability(handle)
  }

  claim every handle: Handle { (result == handle) == (old self).would_open(change, handle) }

  claim every pid: Pid {
    pid == change.target() or @process(pid) == (old self).process(pid)
  }

  // It writes one entry, and what it writes depends on no other.
  claim @follows(old self, change)

  pid = change.target()
  edit slots = @homes[pid.home]
  if pid.slot == slots.size { slots.push(ProcessSlot.vacated(0)) }
  slots[pid.slot].apply(change)
}

fn ProcessSlot.apply(edit self, change: Change) -> Handle? {
  proved require if change is :remove(handle) { not @vacant.has(handle.slot) }

  match change {
    :create(pid) => self = ProcessSlot { ..ProcessSlot.vacated(pid.generation), is_alive: true }
    :destroy(pid) => self = ProcessSlot.vacated(pid.generation + 1)
    :insert(pid, capability) => {
      slot = @insert(capability)
      return Handle { process: pid, slot, generation: @handles[slot].generation }
    }
    :remove(handle) => {
      @handles[handle.slot] = HandleSlot { generation: handle.generation + 1, capability: none }
      @vacant.push(handle.slot)
    }
  }

  none
}

fn ProcessSlot.vacated(generation: Int) -> ProcessSlot {
  ProcessSlot { generation, is_alive: false, handles: [], vacant: [] }
}

fn ProcessSlot.insert(edit self, capability: Capability) -> u32 {
  if @vacant.pop() is some(slot) {
    @handles[slot].capability = capability
    return slot
  }

  @handles.push(HandleSlot { generation: 0, capability })
  u32(@handles.size - 1)
}

// Everything that the tables store, including vacant slots and the order in which they'll be
// reused.
pub fn Tables.bytes(self) -> List<u8> {
  var out = List<u8>()
  for slots in @homes {
    out.put_le64(u64(slots.size))
    for process in slots {
      out.put_le64(u64(process.generation))
      out.push(if process.is_alive { 1 } else { 0 })
      out.put_le64(u64(process.handles.size))
      for entry in process.handles { entry.write(edit out) }
      out.put_le64(u64(process.vacant.size))
      for slot in process.vacant { out.put_le32(slot) }
    }
  }

  out
}

fn HandleSlot.write(self, edit out: List<u8>) {
  out.put_le64(u64(@generation))
  if @capability is some(capability) {
    out.push(u8(1 + Int(capability.rights)))
    out.put_le64(capability.object)
  } else {
    out.push(0)
  }
}

// Whether the handle's slot, or its process's, has moved on to a later generation.
internal spec fn Tables.has_expired(self, handle: Handle) -> Bool {
  claim if result { @capability(handle) is none }

  pid = handle.process
  slots = @homes.get(pid.home) else return false
  process = slots.get(pid.slot) else return false
  if process.generation != pid.generation { return process.generation > pid.generation }
  entry = process.handles.get(handle.slot) else return false
  process.is_alive and entry.generation > handle.generation
}

internal spec fn Tables.home_count(self) -> Int { @homes.size }

// All that's stored in one slot of the process table, or none if that slot has never been used.
internal spec fn Tables.entry(self, home: Int, slot: Int) -> ProcessSlot? {
  try (try @homes.get(home)).get(slot)
}

internal spec fn Tables.is_blank(self, cores: Int) -> Bool {
  @home_count() == cores and every home: Int {
    every slot: Int { @entry(home, slot) is none }
  }
}

internal spec fn Change.writes(self, home: Int, slot: Int) -> Bool {
  @target().home == home and @target().slot == slot
}

// Whether a handle is open in the entry for its process's slot.
internal spec fn is_open_in(entry: ProcessSlot?, handle: Handle) -> Bool {
  process = entry else return false
  held = process.handles.get(handle.slot) else return false
  process.is_alive
    and process.generation == handle.process.generation
    and held.generation == handle.generation
    and held.capability is not none
}

// What a change makes of the entry that it writes.
internal fn changed(entry: ProcessSlot?, change: Change) -> ProcessSlot? {
  var process = copy entry else ProcessSlot.vacated(0)
  if change is :remove(handle) and process.vacant.has(handle.slot) { return none }
  if change is :insert(pid, _) and pid.generation != process.generation { return none }
  _ = process.apply(change)
  process
}

// Whether these are the earlier tables with one change made to one entry.
internal spec fn Tables.follows(self, earlier: Tables, change: Change) -> Bool {
  @home_count() == earlier.home_count() and every home: Int {
    every slot: Int {
      was = earlier.entry(home, slot)
      @entry(home, slot) == if change.writes(home, slot) { changed(was, change) } else { was }
    }
  }
}

// All that a proof about several cores needs to know of `apply`.
internal spec fn Tables.results_from(self, earlier: Tables, change: Change) -> Bool {
  opaque

  @follows(earlier, change)
    and (every handle: Handle {
      if change.removes(handle) or earlier.has_expired(handle) { @has_expired(handle) }
    })
    and every handle: Handle {
      handle.process == change.target() or @capability(handle) == earlier.capability(handle)
    }
}
