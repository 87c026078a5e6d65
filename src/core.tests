import ./machine { Machine }
import ./tables { Capability, Handle }
import ./tree { Routing }

const disk = Capability { object: 7, rights: :read_write }

// Cores whose messages stay on their links until a test delivers them.
type World { cores: List<Core>, links: List<List<Message>>, finished: List<Finished?> }

// Only neighbors are close, so every fitted tree runs along the line and has cores that relay.
fn line_routes(cores: Size, routing: Routing) -> Routes {
  machine = Machine.measured(List.filled_by(cores, from => {
    List.filled_by(cores, to => u32(if (from - to).abs() <= 1 { 1 } else { 10_000 }))
  }))

  var routes = Routes.new(machine, routing)
  for root in 0..cores { routes.build(machine, root) }
  routes
}

fn World.new(cores: Size) -> World {
  World {
    cores: List.filled_by(cores, id => Core.new(u32(id), cores)),
    links: List.filled(cores * cores, List<Message>()),
    finished: List.filled_by(cores, _ => none),
  }
}

fn World.begin(edit self, core: Int, call: Call, age: Int, routes: Routes) {
  var out = Outbox {}
  @finished[core] = none
  @cores[core].begin(call, age, routes, edit out)
  @collect(core, out)
}

fn World.deliver(edit self, from: Int, to: Int, routes: Routes) {
  var out = Outbox {}
  @cores[to].receive(@links[from * @cores.size + to].remove(0), routes, edit out)
  @collect(to, out)
}

fn World.collect(edit self, core: Int, out: Outbox) {
  for message in out.messages { @links[core * @cores.size + message.to].push(message) }
  if out.finished is not none { @finished[core] = out.finished }
}

fn World.drain(edit self, routes: Routes) {
  while @links.find_where(link => not link.is_empty()) is some(link) {
    @deliver(link / @cores.size, link % @cores.size, routes)
  }
}

fn World.reply(self, core: Int) -> Reply? { @finished[core]?.reply }

// Spawns a process with one handle, with nothing else going on.
fn World.open_one(edit self, routes: Routes) -> Handle {
  @begin(0, :spawn, 0, routes)
  @drain(routes)
  :process(pid) = (@reply(0) else :done) else panic("a spawn succeeds")
  @begin(0, :open(pid, disk), 0, routes)
  @drain(routes)
  :handle(handle) = (@reply(0) else :done) else panic("an open succeeds")
  handle
}

test "a change reaches every core, and a lookup sends nothing" {
  cores = each(1, 2, 4)
  routes = line_routes(cores, each(Routing.all))
  var world = World.new(cores)
  handle = world.open_one(routes)
  for core in 0..cores {
    world.begin(core, :use(handle, :read_only), 1, routes)
    expect world.reply(core) == :object(7) and world.links.all(link => link.is_empty())
  }
}

test "of two racing closes, the older commits and the younger finds the handle gone" {
  routes = line_routes(3, each(Routing.all))
  var world = World.new(3)
  handle = world.open_one(routes)
  world.begin(0, :close(handle), 20, routes)
  world.begin(2, :close(handle), 10, routes)
  world.drain(routes)
  expect world.finished[2] == Finished { reply: :done, age: Age { time: 10, core: 2 }, retries: 0 }
  expect world.finished[0]
    == Finished { reply: :no_such_handle, age: Age { time: 20, core: 0 }, retries: 1 }
}

test "a lookup waits for a removal that's prepared on its core" {
  routes = line_routes(2, :fitted)
  var world = World.new(2)
  handle = world.open_one(routes)
  world.begin(0, :close(handle), 1, routes)
  world.deliver(0, 1, routes)
  world.begin(1, :use(handle, :read_only), 2, routes)
  world.deliver(1, 0, routes)
  expect world.reply(0) is none and world.reply(1) is none
  world.deliver(0, 1, routes)
  expect world.reply(0) is none and world.reply(1) == :no_such_handle
  world.deliver(1, 0, routes)
  expect world.reply(0) == :done
}
