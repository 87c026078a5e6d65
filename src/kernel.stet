// Runs the cores on a simulated machine. All times are in nanoseconds since it started.

import random
import ./agenda { Agenda }
import ./calls { Call, Reply }
import ./core { Core, Message, Outbox }
import ./machine { Machine }
import ./routes { Routes }
import ./tables { Tables }
import ./tree { Routing, Tree }

// The latest time that a call can be set for, about 31 years. It leaves the clock room to run on.
pub const latest_start = 1_000_000_000_000_000_000

// Each message is up to `jitter` nanoseconds later than its link's measured delay, though it never
// overtakes another on that link. The same seed gives the same run.
pub data Options { routing: Routing = :fitted, jitter: u32 = 0, seed: u64 = 0 }

pub type SubmitError = no_such_core(Int) | too_late(Int)

SubmitError is Shown {
  fn text(self) -> Text {
    match self {
      :no_such_core(core) => "the machine has no core {core}"
      :too_late(time) => "a call can't begin at {time} ns, which is after {latest_start} ns"
    }
  }
}

// A call that has returned.
pub data Outcome {
  id: Size,  // What `submit` returned. Calls are numbered from 0.
  core: Size,
  call: Call,
  reply: Reply,
  began: Int,  // This is also the call's age.
  returned: Int,
  retries: Int,          // How many of its proposals were aborted.
  messages: Int,         // All that any core sent for this call, over every attempt.
  caller_messages: Int,  // How many of those the calling core sent or received itself.
}

pub fn Outcome.latency(self) -> Int { @returned - @began }

data Submitted { id: Size, call: Call, at: Int }

// What the simulation keeps for each core. The first of `calls` is the one that's under way, and
// the counts are for it.
data Processor {
  free_at: Int = 0,
  messages: Int = 0,
  caller_messages: Int = 0,
  calls: Deque<Submitted> = Deque(),
  outcome: Outcome? = none,
}

type Event = begins(u32) | arrives(Message) | returns(u32)

pub type Kernel {
  pub readonly machine: Machine,
  routes: Routes,
  cores: List<Core>,
  processors: List<Processor>,
  agenda: Agenda<Event>,
  outbox: Outbox = Outbox {},
  submitted: Size = 0,
  // The calls that returned while `call` was waiting for another.
  unreported: Deque<Outcome> = Deque(),
  jitter: u32,
  rng: random.Rng,
  // When the last message on each link arrives. It's empty if there's no jitter to reorder them.
  last_arrivals: List<Int>,
}

pub fn Kernel.new(take machine: Machine, options: Options = Options {}) -> Kernel {
  cores = machine.cores
  routes = Routes.new(machine, options.routing)
  Kernel {
    machine,
    routes,
    cores: List.filled_by(cores, id => Core.new(u32(id), cores)),
    processors: List.filled(cores, Processor {}),
    agenda: Agenda<Event>.new(),
    jitter: options.jitter,
    rng: random.new(options.seed),
    last_arrivals: List.filled(if options.jitter > 0 { cores * cores } else { 0 }, 0),
  }
}

pub fn Kernel.now(self) -> Int { @agenda.now }

// A core's own copy of the tables, or none if there's no such core.
pub fn Kernel.tables(self, core: Int) -> read Tables? { (try @cores.get(core)).tables }

// The tree that a core's changes travel along, or none if there's no such core.
pub fn Kernel.tree(edit self, root: Int) -> Tree? {
  if not 0 <= root < @cores.size { return none }
  @routes.build(@machine, root)
  @routes.tree(root)
}

// Queues a call, and returns its id. A core makes its calls one at a time, in the order that they
// were submitted, and begins each as soon as it can but not before `at`. Nothing runs until you
// call `next_outcome`, `drain` or `call`.
pub fn Kernel.submit(edit self, core: Int, call: Call, at: Int = 0) -> ignorable Size
    fails SubmitError {
  if not 0 <= core < @cores.size { fail :no_such_core(core) }
  if at > latest_start { fail :too_late(at) }
  id = @submitted
  @submitted += 1
  @processors[core].calls.push_back(Submitted { id, call, at })
  if @processors[core].calls.size == 1 { @schedule_next_call(u32(core)) }
  id
}

// Runs until a call returns. It gives none once all have, and then no messages are left either.
pub fn Kernel.next_outcome(edit self) -> Outcome? { @unreported.pop_front() else @run_to_return() }

// Runs until every call has returned, and gives them in the order that they did.
pub fn Kernel.drain(edit self) -> List<Outcome> {
  var outcomes = List<Outcome>()
  while @next_outcome() is some(outcome) { outcomes.push(outcome) }
  outcomes
}

// Makes a call, and runs until it returns. Others that return meanwhile are kept for
// `next_outcome`.
pub fn Kernel.call(edit self, core: Int, call: Call) -> Outcome fails SubmitError {
  id = @submit(core, call)
  loop {
    outcome = @run_to_return() else panic("every call returns")
    if outcome.id == id { return outcome }
    @unreported.push_back(outcome)
  }
}

fn Kernel.schedule_next_call(edit self, core: u32) {
  next = @processors[core].calls.first() else return
  @agenda.add(max(next.at, @agenda.now), :begins(core))
}

fn Kernel.run_to_return(edit self) -> Outcome? {
  loop {
    match try @agenda.advance() {
      :begins(core) => {
        call = @processors[core].calls[0].call
        if not call.is_lookup() { @routes.build(@machine, core) }

        // Its age counts from now even if the core is busy, so that relaying can't cost it a race.
        @cores[core].begin(call, @agenda.now, @routes, edit @outbox)
        @account_for_step(core, @machine.costs.call)
      }
      :arrives(message) => {
        @cores[message.to].receive(message, @routes, edit @outbox)
        @account_for_step(message.to, @machine.costs.receive)
      }
      :returns(core) => {
        _ = @processors[core].calls.pop_front()
        @schedule_next_call(core)
        return @processors[core].outcome.take() else panic("a return is scheduled with its outcome")
      }
    }
  }
}

// Charges a core for the step that it has just taken, and sends what that step left in the outbox.
// A core takes its steps in the order that they come, so one that finds it busy is run at once, and
// only its effects are put off.
fn Kernel.account_for_step(edit self, core: u32, cost: u32) {
  var clock = max(@agenda.now, @processors[core].free_at) + cost
  for message in @outbox.messages {
    clock += @machine.costs.send
    var arrival = clock + @machine.delay(core, message.to)
    if @jitter > 0 {
      link = Int(core) * @cores.size + message.to
      arrival = max(arrival + @rng.between(0, @jitter), @last_arrivals[link])
      @last_arrivals[link] = arrival
    }

    @agenda.add(arrival, :arrives(message))
    edit caller = @processors[message.coordinator]
    caller.messages += 1
    caller.caller_messages += Int(core == message.coordinator or message.to == message.coordinator)
  }

  @outbox.messages.clear()
  edit processor = @processors[core]
  processor.free_at = clock
  finished = @outbox.finished.take() else return
  processor.outcome = Outcome {
    id: processor.calls[0].id,
    core,
    call: processor.calls[0].call,
    reply: finished.reply,
    began: finished.age.time,
    returned: clock,
    retries: finished.retries,
    messages: replace(edit processor.messages, 0),
    caller_messages: replace(edit processor.caller_messages, 0),
  }

  @agenda.add(clock, :returns(core))
}
