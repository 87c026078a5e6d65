// The kernel that a user drives. It queues each core's calls and reports their outcomes, and leaves
// what happens in between to one of two simulators. All times are in nanoseconds since it started.

import ./call_queues { CallQueues, Submitted }
import ./calls { Call, Reply }
import ./jitter { Jitter }
import ./lock_simulator { LockSimulator }
import ./locked_tables { Locking }
import ./machine { Machine }
import ./replica_simulator { ReplicaSimulator }
import ./tables { Tables }
import ./tree { Routing, Tree }

// The latest time that a call can be set for, about 31 years. It leaves the clock room to run on.
pub const latest_start = 1_000_000_000_000_000_000

// Each message is up to `jitter` nanoseconds later than its link's measured delay, though it never
// overtakes another on that link. The same seed gives the same run.
//
// With `locking`, the cores share one copy of the tables in place of replicas. Then `routing` has
// no effect, and the jitter is on each direction of a lock's transfer.
pub data Options {
  routing: Routing = :fitted,
  jitter: u32 = 0,
  seed: u64 = 0,
  locking: Locking? = none,
}

pub type SubmitError = no_such_core(Int) | too_late(Int)

SubmitError is Shown {
  fn text(self) -> Text {
    match self {
      :no_such_core(core) => "the machine has no core {core}"
      :too_late(time) => "a call can't begin at {time} ns, which is after {latest_start} ns"
    }
  }
}

// A call that has returned.
pub data Outcome {
  id: Size,  // What `submit` returned. Calls are numbered from 0.
  core: Size,
  call: Call,
  reply: Reply,
  began: Int,  // This is also the call's age.
  returned: Int,
  retries: Int,          // How many of its proposals were aborted.
  messages: Int,         // All that any core sent for this call, over every attempt.
  caller_messages: Int,  // How many of those the calling core sent or received itself.
  transfers: Int = 0,    // How many locks it fetched from other cores.
}

pub fn Outcome.latency(self) -> Int { @returned - @began }

type Simulator = replicas(ReplicaSimulator) | locked(LockSimulator)

pub type Kernel {
  pub readonly machine: Machine,
  simulator: Simulator,
  queues: CallQueues,
  submitted: Size = 0,
  // The calls that returned while `call` was waiting for another.
  unreported: Deque<Outcome> = Deque(),
}

pub fn Kernel.new(take machine: Machine, options: Options = Options {}) -> Kernel {
  jitter = Jitter.new(options.jitter, options.seed)
  simulator: Simulator = if options.locking is some(locking) {
    :locked(LockSimulator.new(machine.cores, locking, jitter))
  } else {
    :replicas(ReplicaSimulator.new(machine, options.routing, jitter))
  }

  queues = List.filled(machine.cores, Deque<Submitted>())
  Kernel { machine, simulator, queues }
}

pub fn Kernel.now(self) -> Int {
  match @simulator {
    :replicas(replicas) => replicas.now()
    :locked(locked) => locked.now()
  }
}

// A core's own copy of the tables, or with locks the one that they all share. It's none if there's
// no such core.
pub fn Kernel.tables(self, core: Int) -> read Tables? {
  if not 0 <= core < @machine.cores { return none }
  match @simulator {
    :replicas(replicas) => replicas.tables(core)
    :locked(locked) => locked.tables()
  }
}

// The tree that a core's changes travel along. It's none with locks, or if there's no such core.
pub fn Kernel.tree(edit self, root: Int) -> Tree? {
  if not 0 <= root < @machine.cores { return none }
  if edit @simulator is :replicas(replicas) { replicas.tree(root) } else { none }
}

// Queues a call, and returns its id. A core makes its calls one at a time, in the order that they
// were submitted, and begins each as soon as it can but not before `at`. Nothing runs until you
// call `next_outcome`, `drain` or `call`.
pub fn Kernel.submit(edit self, core: Int, call: Call, at: Int = 0) -> ignorable Size
    fails SubmitError {
  if not 0 <= core < @machine.cores { fail :no_such_core(core) }
  if at > latest_start { fail :too_late(at) }
  id = @submitted
  @submitted += 1
  @queues[core].push_back(Submitted { id, call, at })
  if @queues[core].size == 1 { @schedule_next_call(u32(core)) }
  id
}

// Runs until a call returns. It gives none once all have, and then no messages are left either.
pub fn Kernel.next_outcome(edit self) -> Outcome? { @unreported.pop_front() else @run_to_return() }

// Runs until every call has returned, and gives them in the order that they did.
pub fn Kernel.drain(edit self) -> List<Outcome> {
  var outcomes = List<Outcome>()
  while @next_outcome() is some(outcome) { outcomes.push(outcome) }
  outcomes
}

// Makes a call, and runs until it returns. Others that return meanwhile are kept for
// `next_outcome`.
pub fn Kernel.call(edit self, core: Int, call: Call) -> Outcome fails SubmitError {
  id = @submit(core, call)
  loop {
    outcome = @run_to_return() else panic("every call returns")
    if outcome.id == id { return outcome }
    @unreported.push_back(outcome)
  }
}

fn Kernel.schedule_next_call(edit self, core: u32) {
  next = @queues[core].first() else return
  at = max(next.at, @now())
  match edit @simulator {
    :replicas(replicas) => replicas.schedule(core, at)
    :locked(locked) => locked.schedule(core, at)
  }
}

fn Kernel.run_to_return(edit self) -> Outcome? {
  ending = try match edit @simulator {
    :replicas(replicas) => replicas.run_to_return(@machine, @queues)
    :locked(locked) => locked.run_to_return(@machine, @queues)
  }

  made = @queues[ending.core].pop_front() else panic("a call is queued until it returns")
  @schedule_next_call(ending.core)
  Outcome {
    id: made.id,
    core: ending.core,
    call: made.call,
    reply: take ending.reply,
    began: ending.began,
    returned: @now(),
    retries: ending.retries,
    messages: ending.messages,
    caller_messages: ending.caller_messages,
    transfers: ending.transfers,
  }
}
