// Cores whose messages stay on their links until a test delivers them, and trees to run them on.

import ./calls { Call, Reply }
import ./core { Core, Finished, Message, Outbox }
import ./machine { Machine }
import ./routes { Routes }
import ./tables { Handle }
import ./tree { Routing }
import /tests/samples { disk }

pub data World { cores: List<Core>, links: List<List<Message>>, finished: List<Finished?> }

pub fn all_routes(machine: Machine, routing: Routing) -> Routes {
  var routes = Routes.new(machine, routing)
  for root in 0..machine.cores { routes.build(root) }
  routes
}

// Fitted trees only use the links that `is_close` picks.
pub fn routes_along(cores: Size, routing: Routing, is_close: fn(Int, Int) -> Bool) -> Routes {
  rows = List.filled_by(cores, from => {
    List.filled_by(cores, to => u32(if is_close(from, to) { 1 } else { 10_000 }))
  })

  all_routes(Machine.measured(rows), routing)
}

// Only neighbors are close, so every fitted tree runs along the line and has cores that relay.
pub fn line_routes(cores: Size, routing: Routing) -> Routes {
  routes_along(cores, routing, (from, to) => (from - to).abs() <= 1)
}

pub fn World.new(cores: Size) -> World {
  World {
    cores: List.filled_by(cores, id => Core.new(u32(id), cores)),
    links: List.filled(cores * cores, List<Message>()),
    finished: List.filled_by(cores, _ => none),
  }
}

// These tests build every tree first, so a core has nothing to add to its copy of the routes.
pub fn World.begin(edit self, core: Int, call: Call, age: Int, take routes: Routes) {
  var out = Outbox {}
  @finished[core] = none
  @cores[core].begin(call, age, edit routes, edit out)
  @collect(core, out)
}

pub fn World.deliver(edit self, from: Int, to: Int, take routes: Routes) {
  var out = Outbox {}
  @cores[to].receive(@links[from * @cores.size + to].remove(0), edit routes, edit out)
  @collect(to, out)
}

fn World.collect(edit self, core: Int, out: Outbox) {
  for message in out.messages { @links[core * @cores.size + message.to].push(message) }
  if out.finished is not none { @finished[core] = out.finished }
}

pub fn World.drain(edit self, routes: Routes) {
  while @links.find_where(link => not link.is_empty()) is some(link) {
    @deliver(link / @cores.size, link % @cores.size, routes)
  }
}

pub fn World.reply(self, core: Int) -> Reply? { @finished[core]?.reply }

// Spawns a process with one handle, with nothing else going on.
pub fn World.open_one(edit self, routes: Routes) -> Handle {
  @begin(0, :spawn, 0, routes)
  @drain(routes)
  :process(pid) = (@reply(0) else :done) else panic("a spawn succeeds")
  @begin(0, :open(pid, disk), 0, routes)
  @drain(routes)
  :handle(handle) = (@reply(0) else :done) else panic("an open succeeds")
  handle
}
