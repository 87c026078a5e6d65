// What's settled as a call begins, in the same way with replicas and with locked tables. That's why
// calls that don't race get the same ids from both.

import ./calls { Call }
import ./requests { Age, Key, Request }
import ./tables { Change, Pid, Tables }

// A call that's under way. `subject` is the process that it changes or looks at.
internal data Job { call: Call, subject: Pid, request: Request }

// Makes a job that asks for the lock of each process that the call names, as `lock_for` gives it. A
// spawn takes its slot from `vacant`, which has to be the calling core's.
internal fn Job.new(
  call: Call,
  age: Age,
  tables: Tables,
  edit vacant: VacantSlots,
  lock_for: fn(Pid) -> Key,
) -> Job {
  subject = call.subject() else vacant.take_pid(tables)

  // A share locks its source too, or it could copy a handle whose removal had already returned.
  source = if call is :share(handle, _, _) { handle.process } else { subject }
  Job {
    call,
    subject,
    request: Request { age, first: lock_for(subject), second: lock_for(source) },
  }
}

// The vacant slots in one core's part of the process table. Kills reach replicas in different
// orders, so this list can't be part of the tables.
internal type VacantSlots { home: u32, slots: List<u32> }

internal fn VacantSlots.new(home: u32) -> VacantSlots { VacantSlots { home, slots: [] } }

// Call this as a change is made, in case it vacates one of this core's slots.
internal fn VacantSlots.note(edit self, change: Change) {
  if change is :destroy(pid) and pid.home == @home { @slots.push(pid.slot) }
}

// The id for a new process, in the slot that was vacated last, or else in a new one.
fn VacantSlots.take_pid(edit self, tables: Tables) -> Pid { tables.next_pid(@home, @slots.pop()) }

// Whether a call names a process that has had this slot, or is a spawn that has picked it.
internal spec fn Job.touches(self, home: u32, slot: u32) -> Bool {
  pids: [Pid] = match @call {
    :spawn => [@subject]
    :kill(pid) | :open(pid, _) | :list(pid) => [pid]
    :close(handle) | :use(handle, _) => [handle.process]
    :share(handle, pid, _) => [handle.process, pid]
  }

  any pid in pids { pid.home == home and pid.slot == slot }
}
