// Runs the cores on a simulated machine. All times are in nanoseconds since it started.

import random
import ./agenda { Agenda }
import ./calls { Call, Reply }
import ./core { Core, Message, Outbox }
import ./locked_tables { LockedTables, Locking }
import ./machine { Machine }
import ./routes { Routes }
import ./tables { Tables }
import ./tree { Routing, Tree }

// The latest time that a call can be set for, about 31 years. It leaves the clock room to run on.
pub const latest_start = 1_000_000_000_000_000_000

// Each message is up to `jitter` nanoseconds later than its link's measured delay, though it never
// overtakes another on that link. The same seed gives the same run.
//
// With `locking`, the cores share one copy of the tables in place of replicas. Then `routing` has
// no effect, and the jitter is on each direction of a lock's transfer.
pub data Options {
  routing: Routing = :fitted,
  jitter: u32 = 0,
  seed: u64 = 0,
  locking: Locking? = none,
}

pub type SubmitError = no_such_core(Int) | too_late(Int)

SubmitError is Shown {
  fn text(self) -> Text {
    match self {
      :no_such_core(core) => "the machine has no core {core}"
      :too_late(time) => "a call can't begin at {time} ns, which is after {latest_start} ns"
    }
  }
}

// A call that has returned.
pub data Outcome {
  id: Size,  // What `submit` returned. Calls are numbered from 0.
  core: Size,
  call: Call,
  reply: Reply,
  began: Int,  // This is also the call's age.
  returned: Int,
  retries: Int,          // How many of its proposals were aborted.
  messages: Int,         // All that any core sent for this call, over every attempt.
  caller_messages: Int,  // How many of those the calling core sent or received itself.
  transfers: Int = 0,    // How many locks it fetched from other cores.
}

pub fn Outcome.latency(self) -> Int { @returned - @began }

data Submitted { id: Size, call: Call, at: Int }

// What the simulation keeps for each core. The first of `calls` is the one that's under way, and
// the counts are for it.
data Processor {
  free_at: Int = 0,
  messages: Int = 0,
  caller_messages: Int = 0,
  transfers: Int = 0,
  calls: Deque<Submitted> = Deque(),
  outcome: Outcome? = none,
}

type Event = begins(u32) | arrives(Message) | returns(u32)

data Replicas { routes: Routes, cores: List<Core> }

// Where the tables are kept.
type Memory = replicas(Replicas) | locked(LockedTables)

fn Memory.new(machine: Machine, options: Options) -> Memory {
  cores = machine.cores
  if options.locking is some(locking) { return :locked(LockedTables.new(cores, locking)) }
  :replicas(Replicas {
    routes: Routes.new(machine, options.routing),
    cores: List.filled_by(cores, id => Core.new(u32(id), cores)),
  })
}

fn Memory.as_replicas(self) -> edit Replicas {
  if edit self is :replicas(replicas) {
    replicas
  } else {
    panic("only replicas have cores and trees")
  }
}

fn Memory.as_locked(self) -> edit LockedTables {
  if edit self is :locked(locked) { locked } else { panic("only shared tables have locks to take") }
}

pub type Kernel {
  pub readonly machine: Machine,
  memory: Memory,
  processors: List<Processor>,
  agenda: Agenda<Event>,
  outbox: Outbox = Outbox {},
  submitted: Size = 0,
  // The calls that returned while `call` was waiting for another.
  unreported: Deque<Outcome> = Deque(),
  jitter: u32,
  rng: random.Rng,
  // When the last message on each link arrives. It's empty unless jitter could reorder messages.
  last_arrivals: List<Int>,
  // With locks, the cores whose calls begin in this nanosecond and have yet to ask for theirs.
  beginning: List<u32> = [],
}

pub fn Kernel.new(take machine: Machine, options: Options = Options {}) -> Kernel {
  cores = machine.cores
  memory = Memory.new(machine, options)
  could_reorder = options.jitter > 0 and options.locking is none
  Kernel {
    machine,
    memory,
    processors: List.filled(cores, Processor {}),
    agenda: Agenda<Event>.new(),
    jitter: options.jitter,
    rng: random.new(options.seed),
    last_arrivals: List.filled(if could_reorder { cores * cores } else { 0 }, 0),
  }
}

pub fn Kernel.now(self) -> Int { @agenda.now }

// A core's own copy of the tables, or with locks the one that they all share. It's none if there's
// no such core.
pub fn Kernel.tables(self, core: Int) -> read Tables? {
  if not 0 <= core < @machine.cores { return none }
  match @memory {
    :replicas(replicas) => replicas.cores[core].tables
    :locked(locked) => locked.tables
  }
}

// The tree that a core's changes travel along. It's none with locks, or if there's no such core.
pub fn Kernel.tree(edit self, root: Int) -> Tree? {
  if @memory is :locked(_) or not 0 <= root < @machine.cores { return none }
  edit routes = @memory.as_replicas().routes
  routes.build(root)
  routes.tree(root)
}

// Queues a call, and returns its id. A core makes its calls one at a time, in the order that they
// were submitted, and begins each as soon as it can but not before `at`. Nothing runs until you
// call `next_outcome`, `drain` or `call`.
pub fn Kernel.submit(edit self, core: Int, call: Call, at: Int = 0) -> ignorable Size
    fails SubmitError {
  if not 0 <= core < @machine.cores { fail :no_such_core(core) }
  if at > latest_start { fail :too_late(at) }
  id = @submitted
  @submitted += 1
  @processors[core].calls.push_back(Submitted { id, call, at })
  if @processors[core].calls.size == 1 { @schedule_next_call(u32(core)) }
  id
}

// Runs until a call returns. It gives none once all have, and then no messages are left either.
pub fn Kernel.next_outcome(edit self) -> Outcome? { @unreported.pop_front() else @run_to_return() }

// Runs until every call has returned, and gives them in the order that they did.
pub fn Kernel.drain(edit self) -> List<Outcome> {
  var outcomes = List<Outcome>()
  while @next_outcome() is some(outcome) { outcomes.push(outcome) }
  outcomes
}

// Makes a call, and runs until it returns. Others that return meanwhile are kept for
// `next_outcome`.
pub fn Kernel.call(edit self, core: Int, call: Call) -> Outcome fails SubmitError {
  id = @submit(core, call)
  loop {
    outcome = @run_to_return() else panic("every call returns")
    if outcome.id == id { return outcome }
    @unreported.push_back(outcome)
  }
}

fn Kernel.schedule_next_call(edit self, core: u32) {
  next = @processors[core].calls.first() else return
  @agenda.add(max(next.at, @agenda.now), :begins(core))
}

fn Kernel.run_to_return(edit self) -> Outcome? {
  match @memory {
    :replicas(_) => @run_replicas()
    :locked(_) => @run_locked()
  }
}

fn Kernel.run_replicas(edit self) -> Outcome? {
  loop {
    match try @agenda.advance() {
      :begins(core) => {
        call = @processors[core].calls[0].call
        edit replicas = @memory.as_replicas()

        // Its age counts from now even if the core is busy, so that relaying can't cost it a race.
        replicas.cores[core].begin(call, @agenda.now, edit replicas.routes, edit @outbox)
        @account_for_step(core, @machine.costs.call)
      }
      :arrives(message) => {
        edit replicas = @memory.as_replicas()
        replicas.cores[message.to].receive(message, edit replicas.routes, edit @outbox)
        @account_for_step(message.to, @machine.costs.receive)
      }
      :returns(core) => {
        _ = @processors[core].calls.pop_front()
        @schedule_next_call(core)
        return @processors[core].outcome.take() else panic("a return is scheduled with its outcome")
      }
    }
  }
}

// Charges a core for the step that it has just taken, and sends what that step left in the outbox.
// A core takes its steps in the order that they come, so one that finds it busy is run at once, and
// only its effects are put off.
fn Kernel.account_for_step(edit self, core: u32, cost: u32) {
  sending_from = max(@agenda.now, @processors[core].free_at) + cost
  var clock = sending_from
  for message in @outbox.messages {
    clock += @machine.costs.send
    var arrival = clock + @machine.delay(core, message.to)
    if @jitter > 0 {
      link = Int(core) * @machine.cores + message.to
      arrival = max(arrival + @rng.between(0, @jitter), @last_arrivals[link])
      @last_arrivals[link] = arrival
    }

    @agenda.add(arrival, :arrives(message))
    edit caller = @processors[message.coordinator]
    caller.messages += 1
    caller.caller_messages += Int(core == message.coordinator or message.to == message.coordinator)
  }

  @outbox.messages.clear()
  edit processor = @processors[core]
  processor.free_at = clock
  finished = @outbox.finished.take() else return
  returned = finished.sent_first.map(sent => sending_from + sent * @machine.costs.send) else clock
  processor.outcome = Outcome {
    id: processor.calls[0].id,
    core,
    call: processor.calls[0].call,
    reply: finished.reply,
    began: finished.age.time,
    returned,
    retries: finished.retries,
    messages: replace(edit processor.messages, 0),
    caller_messages: replace(edit processor.caller_messages, 0),
  }

  @agenda.add(returned, :returns(core))
}

fn Kernel.run_locked(edit self) -> Outcome? {
  loop {
    // This waits for all else in the nanosecond, including the calls that are submitted when one
    // returns, so that it doesn't matter in what order they came.
    if not @agenda.has_event_now() { @hand_out_locks() }
    match try @agenda.advance() {
      :begins(core) => @beginning.push(core)
      :arrives(_) => panic("cores that share their tables send no messages")
      :returns(core) => return @finish_locked(core)
    }
  }
}

// Queues the calls that begin now, and schedules the return of each call whose turn has come.
fn Kernel.hand_out_locks(edit self) {
  edit locked = @memory.as_locked()
  for core in @beginning {
    locked.begin(core, @processors[core].calls[0].call, @agenda.now)
  }

  @beginning.clear()

  // A call that takes no time returns before the next grant, since its core's next call may be
  // older than the others that are waiting.
  while not @agenda.has_event_now() and locked.grant_next() is some(grant) {
    var fetch = 0
    for source in grant.sources {
      jitter = @rng.between(0, @jitter) + @rng.between(0, @jitter)
      fetch = max(fetch, @machine.there_and_back(grant.core, source) + jitter)
    }

    @processors[grant.core].transfers = grant.sources.size
    @agenda.add(@agenda.now + fetch + @machine.costs.call, :returns(grant.core))
  }
}

fn Kernel.finish_locked(edit self, core: u32) -> Outcome {
  (reply, began) = @memory.as_locked().finish(core)
  made = @processors[core].calls.pop_front() else panic("a call is under way until it returns")
  @schedule_next_call(core)
  Outcome {
    id: made.id,
    core,
    call: made.call,
    reply,
    began,
    returned: @agenda.now,
    retries: 0,
    messages: 0,
    caller_messages: 0,
    transfers: @processors[core].transfers,
  }
}
