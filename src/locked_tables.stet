// One copy of the tables that all the cores share, behind locks. Like a Core, it has no clock.
//
// A call begins and joins the queue for its locks. Once it's granted them, lock_simulator.stet
// lets the time pass that it takes to fetch them and make the call, and then has it finish.

import ./calls { Call, Reply, carry_out, plan }
import ./fair_locks { FairLocks }
import ./jobs { Job, VacantSlots }
import ./requests { Age, Key, Request, key_of }
import ./tables { Handle, Pid, Tables }

// `big_lock` covers everything. With `process_locks`, each slot of the process table has a lock,
// which covers its handles too.
pub type Locking = big_lock | process_locks

// A core's call has its locks. `sources` has a core for each one that has to be fetched.
internal data Grant { core: u32, sources: List<u32> }

internal type LockedTables {
  internal readonly tables: Tables,
  locking: Locking,
  locks: FairLocks,
  // The core that last held each lock.
  last_holders: Map<Key, u32>,
  // The call that each core is making.
  jobs: List<Job?>,
  // The vacant slots in each core's part of the process table.
  vacant: List<VacantSlots>,
}
  // Whatever waits for a lock or holds one is a call that's under way.
  claim every request: Request {
    if @locks.is_waiting(request) or @locks.holds(request) {
      @job(request.age.core)?.request == request
    }
  }

  claim every request: Request { not (@locks.is_waiting(request) and @locks.holds(request)) }
  claim every core, job in @jobs {
    if job is some(made) { made.request.age.core == core and @locking.covers(made) }
  }

internal fn LockedTables.new(cores: Size, locking: Locking) -> LockedTables {
  LockedTables {
    tables: Tables.new(cores),
    locking,
    locks: FairLocks.new(),
    last_holders: Map(),
    jobs: List.filled_by(cores, _ => none),
    vacant: List.filled_by(cores, home => VacantSlots.new(u32(home))),
  }
}

// Begins a call, whose age is `now`.
internal fn LockedTables.begin(edit self, core: u32, call: Call, now: Int) {
  require @jobs[core] is none
  claim @tables == old @tables
  claim @job(core) is some(job)
    and job.call == call
    and job.request.age.time == now
    and @locks.is_waiting(job.request)

  age = Age { time: now, core }
  job = Job.new(call, age, @tables, edit @vacant[core], pid => @locking.lock_for(pid))
  @locks.request(job.request)
  @jobs[core] = job
}

// Gives the oldest call whose turn has come its locks, if there is one.
internal fn LockedTables.grant_next(edit self) -> Grant? {
  claim @tables == old @tables and @jobs == old @jobs
  claim if result is some(grant) { @has_locks(grant.core) }

  request = try @locks.grant_next()
  core = request.age.core
  var sources = List<u32>()

  // A lock that's named twice is already here the second time.
  for key in [request.first, request.second] {
    if @last_holders.put(key, core) is some(last) and last != core { sources.push(last) }
  }

  Grant { core, sources }
}

// Has a call that holds its locks take effect and free them. Returns its reply and when it began.
internal fn LockedTables.finish(edit self, core: u32) -> (Reply, Int) {
  spec call = (old self).job(core)?.call

  // It had its locks, and no longer does.
  claim (old self).has_locks(core) and @job(core) is none

  // A use or a share needs its handle and its rights. A lookup or a refused call changes nothing.
  claim call is some(made)
    and if result.0.reports_change() {
      made.refusal(old @tables) is none
    } else {
      @tables == old @tables and made.may_answer(result.0, @tables)
    }

  // A removed handle is gone for good, and can't be used or shared.
  claim every handle: Handle {
    is_removed = result.0 is :done and call is some(made) and made.removes(handle)
    if is_removed or (old @tables).has_expired(handle) { @tables.has_expired(handle) }
  }

  claim if call is some(:use(handle, _) | :share(handle, _, _))
      and (old @tables).has_expired(handle) {
    result.0 is :no_such_handle
  }

  job = @jobs[core].take() else panic("only a call that began can finish")
  @locks.release(job.request)
  reply = match plan(@tables, job.call, job.subject) {
    :answer(answer) => answer
    :propose(change) => {
      @vacant[change.target().home].note(change)
      carry_out(edit @tables, change)
    }
  }

  (reply, job.request.age.time)
}

fn Locking.lock_for(self, pid: Pid) -> Key {
  match self {
    :big_lock => Key { home: 0, slot: 0 }
    :process_locks => key_of(pid)
  }
}

spec fn LockedTables.job(self, core: Int) -> Job? { @jobs.get(core) else none }

spec fn LockedTables.has_locks(self, core: Int) -> Bool {
  @job(core) is some(job) and @locks.holds(job.request)
}

// Whether a call asks for the locks that it needs, and for no others.
spec fn Locking.covers(self, job: Job) -> Bool {
  every key: Key {
    job.request.needs(key) == match self {
      :big_lock => key.home == 0 and key.slot == 0
      :process_locks => job.touches(key.home, key.slot)
    }
  }
}

// Two calls never have their locks at once under the big lock, or if they touch the same slot.
pub proof fn calls_take_turns(locked: LockedTables, one: u32, other: u32, home: u32, slot: u32) {
  require one != other, locked.has_locks(one), locked.has_locks(other)
  claim locked.locking is :process_locks
  claim locked.job(one) is some(first)
    and locked.job(other) is some(second)
    and not (first.touches(home, slot) and second.touches(home, slot))
}
