import ./tables { Capability, Handle, Pid }
import /tests/samples { disk }

// Makes a call while no other is running. Returns its reply, and where its locks came from.
fn LockedTables.make(edit self, core: u32, call: Call) -> (Reply, List<u32>) {
  @begin(core, call, 0)
  grant = @grant_next() else panic("nothing is in its way")
  expect grant.core == core and @grant_next() is none
  (@finish(core).0, grant.sources)
}

const first = Pid { home: 0, slot: 0, generation: 0 }
const second = Pid { home: 1, slot: 0, generation: 0 }
const file = Handle { process: first, slot: 0, generation: 0 }
const read_only_disk = Capability { ..disk, rights: :read_only }

test "a lock stays with the core that last held it, even for a lookup or a refused call" {
  var locked = LockedTables.new(3, each(Locking.all))
  expect locked.make(0, :spawn) == (:process(first), [])
  expect locked.make(0, :open(first, read_only_disk)) == (:handle(file), [])
  expect locked.make(1, :use(file, :read_only)) == (:object(7), [0])
  expect locked.make(2, :use(file, :write_only)) == (:not_allowed, [1])
  expect locked.make(1, :kill(first)) == (:done, [2])
  expect locked.make(0, :spawn) == (:process(Pid { ..first, generation: 1 }), [1])
  expect locked.make(2, :list(first)) == (:no_such_process, [0])
}

test "a share fetches a lock for each slot that it names, or else the big lock" {
  (locking, sources): (Locking, List<u32>) = each((:big_lock, [1]), (:process_locks, [1, 0]))
  var locked = LockedTables.new(3, locking)
  _ = locked.make(0, :spawn)
  _ = locked.make(0, :open(first, read_only_disk))
  _ = locked.make(1, :spawn)
  expect locked.make(2, :share(file, second, :read_only))
    == (:handle(Handle { ..file, process: second }), sources)
  expect locked.make(1, :share(file, first, :read_only)).1 == [2]
  expect locked.make(0, :share(file, Pid { ..first, generation: 5 }, :read_only))
    == (:no_such_process, [1])
}

test "an id that was never given out has a lock like any other" {
  var locked = LockedTables.new(2, each(Locking.all))
  forged = Pid { home: 0xffff_ffff, slot: 0xffff_ffff, generation: -1 }
  expect locked.make(0, :kill(forged)) == (:no_such_process, [])
  expect locked.make(1, :list(forged)) == (:no_such_process, [0])
}
