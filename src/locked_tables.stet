// One copy of the tables that all the cores share, behind locks. Like a Core, it has no clock.
//
// A call begins and joins the queue for its locks. Once it's granted them, the kernel lets the time
// pass that it takes to fetch them and make the call, and then has it finish.

import ./calls { Call, Reply, carry_out, plan }
import ./fair_locks { FairLocks }
import ./locks { Age, Key, Request, key_of }
import ./tables { Pid, Tables }

// `big_lock` covers everything. With `process_locks`, each slot of the process table has a lock,
// which covers its handles too.
pub type Locking = big_lock | process_locks

// A core's call has its locks. `sources` has a core for each one that has to be fetched.
internal data Grant { core: u32, sources: List<u32> }

data Job { call: Call, subject: Pid, request: Request }

internal type LockedTables {
  internal readonly tables: Tables,
  locking: Locking,
  locks: FairLocks,
  // The core that last held each lock.
  last_holders: Map<Key, u32>,
  // The call that each core is making.
  jobs: List<Job?>,
  // The vacant slots in each core's part of the process table.
  freed: List<List<u32>>,
}

internal fn LockedTables.new(cores: Size, locking: Locking) -> LockedTables {
  LockedTables {
    tables: Tables.new(cores),
    locking,
    locks: FairLocks.new(),
    last_holders: Map(),
    jobs: List.filled_by(cores, _ => none),
    freed: List.filled(cores, List<u32>()),
  }
}

// Begins a call, whose age is `now`.
internal fn LockedTables.begin(edit self, core: u32, call: Call, now: Int) {
  require @jobs[core] is none

  subject = call.subject() else @tables.next_pid(core, @freed[core].pop())
  source = if call is :share(handle, _, _) { handle.process } else { subject }
  request = Request {
    age: Age { time: now, core },
    first: @locking.lock_for(subject),
    second: @locking.lock_for(source),
  }

  @jobs[core] = Job { call, subject, request }
  @locks.request(request)
}

// Gives the oldest call whose turn has come its locks, if there is one.
internal fn LockedTables.grant_next(edit self) -> Grant? {
  request = try @locks.grant_next()
  core = request.age.core
  var sources = List<u32>()

  // A lock that's named twice is already here the second time.
  for key in [request.first, request.second] {
    if @last_holders.put(key, core) is some(last) and last != core { sources.push(last) }
  }

  Grant { core, sources }
}

// Has a call that holds its locks take effect and free them. Returns its reply and when it began.
internal fn LockedTables.finish(edit self, core: u32) -> (Reply, Int) {
  job = @jobs[core].take() else panic("only a call that began can finish")
  @locks.release(job.request)
  reply = match plan(@tables, job.call, job.subject) {
    :answer(answer) => answer
    :propose(change) => {
      if change is :destroy(pid) { @freed[pid.home].push(pid.slot) }
      carry_out(edit @tables, change)
    }
  }

  (reply, job.request.age.time)
}

fn Locking.lock_for(self, pid: Pid) -> Key {
  match self {
    :big_lock => Key { home: 0, slot: 0 }
    :process_locks => key_of(pid)
  }
}
