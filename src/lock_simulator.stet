// Keeps the time for cores that share one copy of the tables behind locks. It queues calls as they
// come due, and has each hold its locks for as long as it takes to fetch them and make the call.

import ./agenda { Agenda }
import ./call_queues { CallQueues }
import ./ending { Ending }
import ./jitter { Jitter }
import ./locked_tables { Grant, LockedTables, Locking }
import ./machine { Machine }
import ./tables { Tables }

data Returning { core: u32, transfers: Size }

type Event = begins(u32) | returns(Returning)

internal type LockSimulator {
  locked: LockedTables,
  jitter: Jitter,
  agenda: Agenda<Event>,
  // The cores whose calls begin in this nanosecond, and have yet to ask for their locks.
  beginning: List<u32> = [],
}

internal fn LockSimulator.new(cores: Size, locking: Locking, jitter: Jitter) -> LockSimulator {
  LockSimulator { locked: LockedTables.new(cores, locking), jitter, agenda: Agenda<Event>.new() }
}

internal fn LockSimulator.now(self) -> Int { @agenda.now }

internal fn LockSimulator.tables(self) -> read Tables { @locked.tables }

// Sets the time for the first call in a core's queue. Its last one has to have returned.
internal fn LockSimulator.schedule(edit self, core: u32, at: Int) { @agenda.add(at, :begins(core)) }

// Runs until a call returns. It gives none if nothing is left to happen.
internal fn LockSimulator.run_to_return(
  edit self,
  machine: Machine,
  queues: CallQueues,
) -> Ending? {
  loop {
    // This waits for all else in the nanosecond, including the calls that are submitted when one
    // returns, so that it doesn't matter in what order they came.
    if not @agenda.has_event_now() { @hand_out_locks(machine, queues) }
    match try @agenda.advance() {
      :begins(core) => @beginning.push(core)
      :returns(Returning { core, transfers }) => {
        (reply, began) = @locked.finish(core)
        return Ending { core, reply, began, transfers }
      }
    }
  }
}

// Queues the calls that begin now, and schedules the return of each call whose turn has come.
fn LockSimulator.hand_out_locks(edit self, machine: Machine, queues: CallQueues) {
  for core in @beginning { @locked.begin(core, queues[core][0].call, @agenda.now) }
  @beginning.clear()

  // A call that takes no time returns before the next grant, since its core's next call may be
  // older than the others that are waiting.
  while not @agenda.has_event_now() and @locked.grant_next() is some(grant) {
    held_for = @fetch(machine, grant) + machine.costs.call
    returning = Returning { core: grant.core, transfers: grant.sources.size }
    @agenda.add(@agenda.now + held_for, :returns(returning))
  }
}

// The nanoseconds that it takes to fetch a call's locks, side by side.
fn LockSimulator.fetch(edit self, machine: Machine, grant: Grant) -> Int {
  var slowest = 0
  for source in grant.sources {
    jitter = @jitter.draw() + @jitter.draw()
    slowest = max(slowest, machine.there_and_back(grant.core, source) + jitter)
  }

  slowest
}
