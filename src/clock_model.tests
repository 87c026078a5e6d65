// A model of the clock with replicas, written from README.md. It runs real cores, and has no
// jitter.

import random
import ./agenda { Agenda }
import ./calls { Call, Reply }
import ./core { Core, Finished, Message, Outbox }
import ./kernel { Kernel, Options }
import ./machine { Machine }
import ./routes { Routes }
import ./tree { Routing }
import /tests/kernels { Cores, open, random_call, spawn }
import /tests/samples { disk, odd_machine }

data Due { core: u32, call: Call, at: Int = 0 }

type Event = begins(u32) | arrives(Message) | returns(u32)

type Modeled { machine: Machine, routes: Routes, cores: List<Core>, agenda: Agenda<Event> }

fn Modeled.new(machine: Machine, routing: Routing) -> Modeled {
  Modeled {
    machine,
    routes: Routes.new(machine, routing),
    cores: List.filled_by(machine.cores, id => Core.new(u32(id), machine.cores)),
    agenda: Agenda<Event>.new(),
  }
}

// Runs calls on idle cores. Gives each one's core and reply, and when it began and returned.
fn modeled_returns(edit model: Modeled, calls: [Due]) -> List<(Int, Reply, Int, Int)> {
  (cores, costs) = (model.machine.cores, model.machine.costs)
  var queues = List.filled(cores, List<Due>()), free_at = List.filled(cores, 0)
  var endings = List<Finished?>.filled_by(cores, _ => none)
  var returns = List<(Int, Reply, Int, Int)>()
  for due in calls {
    if queues[due.core].is_empty() { model.agenda.add(due.at, :begins(due.core)) }
    queues[due.core].push(due)
  }

  while model.agenda.advance() is some(event) {
    now = model.agenda.now
    core = match event {
      :begins(id) | :returns(id) => id
      :arrives(message) => message.to
    }

    var out = Outbox {}, start = max(now, free_at[core])
    match event {
      :begins(_) => {
        model.cores[core].begin(queues[core][0].call, now, edit model.routes, edit out)
        start += costs.call
      }
      :arrives(message) => {
        model.cores[core].receive(message, edit model.routes, edit out)
        start += costs.receive
      }
      :returns(_) => {
        ending = endings[core].take() else panic("a call ends before it returns")
        returns.push((core, ending.reply, ending.age.time, now))
        _ = queues[core].remove(0)
        if queues[core].first() is some(next) { model.agenda.add(max(now, next.at), :begins(core)) }
        continue
      }
    }

    for earlier, message in out.messages {
      sent_at = start + (earlier + 1) * costs.send
      model.agenda.add(sent_at + model.machine.delay(core, message.to), :arrives(message))
    }

    free_at[core] = start + out.messages.size * costs.send
    if out.finished is none { continue }
    var sends = out.messages.size
    if event is :arrives(freeing) and queues[core][0].call.is_lookup() {
      expect freeing.body is :commit | :abort
      children = model.routes.tree(freeing.coordinator).children(core).size
      sends = if children == 0 and freeing.body is :commit { 1 } else { children }
    }

    endings[core] = out.finished
    model.agenda.add(start + sends * costs.send, :returns(core))
  }

  returns
}

test "a waiting lookup returns once what freed it is passed on, and a change after its step" (
  cores: Cores,
  seed: u64,
  routing: Routing,
) {
  machine = odd_machine(cores, seed)
  var kernel = Kernel.new(machine, Options { routing }), model = Modeled.new(machine, routing)
  pids = [spawn(edit kernel), spawn(edit kernel)]
  handles = pids.map(pid => open(edit kernel, pid))
  setup = [Call.spawn, :spawn, :open(pids[0], disk), :open(pids[1], disk)]
  _ = modeled_returns(edit model, setup.map(call => Due { core: 0, call }))

  start = kernel.now()
  var rng = random.new(seed)
  calls = List.filled_by(8 * cores, _ => Due {
    call: random_call(edit rng, pids, handles),
    core: u32(rng.below(cores)),
    at: start + rng.below(start + 1),
  })

  for due in calls { kernel.submit(due.core, due.call, due.at) }
  expect kernel.drain().map(it => (Int(it.core), it.reply, it.began, it.returned))
    == modeled_returns(edit model, calls)
}
