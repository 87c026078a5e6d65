// Keeps the time for cores that each have a replica of the tables. It hands a core its calls and
// messages as they come due, charges it for each step, and carries what it sends.

import ./agenda { Agenda }
import ./call_queues { CallQueues }
import ./core { Core, Finished, Message, Outbox }
import ./ending { Ending }
import ./jitter { Jitter }
import ./links { Links }
import ./machine { Machine }
import ./routes { Routes }
import ./tables { Tables }
import ./tree { Routing, Tree }

type Event = begins(u32) | arrives(Message) | returns(u32)

// What the simulation keeps for each core. All but `free_at` is about the call that's under way.
data Processor {
  free_at: Int = 0,
  messages: Int = 0,
  caller_messages: Int = 0,
  // This is kept from the step that ends the call until the call returns.
  finished: Finished? = none,
}

internal type ReplicaSimulator {
  cores: List<Core>,
  processors: List<Processor>,
  routes: Routes,
  links: Links,
  agenda: Agenda<Event>,
  // It's empty between steps, and is only kept so that its memory is used again.
  outbox: Outbox = Outbox {},
}

internal fn ReplicaSimulator.new(
  machine: Machine,
  routing: Routing,
  jitter: Jitter,
) -> ReplicaSimulator {
  ReplicaSimulator {
    cores: List.filled_by(machine.cores, id => Core.new(u32(id), machine.cores)),
    processors: List.filled(machine.cores, Processor {}),
    routes: Routes.new(machine, routing),
    links: Links.new(machine.cores, jitter),
    agenda: Agenda<Event>.new(),
  }
}

internal fn ReplicaSimulator.now(self) -> Int { @agenda.now }

internal fn ReplicaSimulator.tables(self, core: Int) -> read Tables { @cores[core].tables }

internal fn ReplicaSimulator.tree(edit self, root: Size) -> Tree {
  @routes.build(root)
  @routes.tree(root)
}

// Sets the time for the first call in a core's queue. Its last one has to have returned.
internal fn ReplicaSimulator.schedule(edit self, core: u32, at: Int) {
  @agenda.add(at, :begins(core))
}

// Runs until a call returns. It gives none if nothing is left to happen.
internal fn ReplicaSimulator.run_to_return(
  edit self,
  machine: Machine,
  queues: CallQueues,
) -> Ending? {
  loop {
    match try @agenda.advance() {
      :begins(core) => {
        // Its age counts from now even if the core is busy, so that relaying can't cost it a race.
        @cores[core].begin(queues[core][0].call, @agenda.now, edit @routes, edit @outbox)
        @account_for_step(machine, core, machine.costs.call)
      }
      :arrives(message) => {
        @cores[message.to].receive(message, edit @routes, edit @outbox)
        @account_for_step(machine, message.to, machine.costs.receive)
      }
      :returns(core) => return @processors[core].end_call(core)
    }
  }
}

// Charges a core for the step that it has just taken, and empties the outbox. A core takes its
// steps in the order that they come, so one that finds it busy is run at once, and only its effects
// are put off.
fn ReplicaSimulator.account_for_step(edit self, machine: Machine, core: u32, cost: u32) {
  sending_from = max(@agenda.now, @processors[core].free_at) + cost
  @processors[core].free_at = @send(machine, sending_from)
  @schedule_return(machine, core, sending_from)
  @outbox.messages.clear()
}

// Sends the outbox's messages one after another, and returns when the last has gone.
fn ReplicaSimulator.send(edit self, machine: Machine, start: Int) -> Int {
  var clock = start
  for message in @outbox.messages {
    clock += machine.costs.send
    @agenda.add(@links.carry(machine, message.from, message.to, clock), :arrives(message))
    @processors[message.coordinator].count(message)
  }

  clock
}

// Sets the time for a core's call to return, if the step has ended it.
fn ReplicaSimulator.schedule_return(edit self, machine: Machine, core: u32, sending_from: Int) {
  finished = @outbox.finished.take() else return
  sent = @outbox.sent_before(finished.returns)
  @agenda.add(sending_from + sent * machine.costs.send, :returns(core))
  @processors[core].finished = finished
}

// Counts a message that some core has sent for this core's call.
fn Processor.count(edit self, message: Message) {
  @messages += 1
  @caller_messages += Int(message.from == message.coordinator or message.to == message.coordinator)
}

fn Processor.end_call(edit self, core: u32) -> Ending {
  finished = @finished.take() else panic("a call only returns once its core has finished it")
  Ending {
    core,
    reply: take finished.reply,
    began: finished.age.time,
    retries: finished.retries,
    messages: replace(edit @messages, 0),
    caller_messages: replace(edit @caller_messages, 0),
  }
}
