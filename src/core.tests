// Races that are stepped through by hand. message_orders.tests tries every order of others.

import ./locks { contents }
import ./tree { Routing }
import ./world { World, line_routes }
import /tests/samples { disk }

test "a change reaches every core, and a lookup sends nothing" {
  cores = each(1, 2, 4)
  routes = line_routes(cores, each(Routing.all))
  var world = World.new(cores)
  handle = world.open_one(routes)
  for core in 0..cores {
    world.begin(core, :use(handle, :read_only), 1, routes)
    expect world.reply(core) == :object(7) and world.links.all(link => link.is_empty())
  }
}

test "of two racing closes, the older commits and the younger finds the handle gone" {
  routes = line_routes(3, each(Routing.all))
  var world = World.new(3)
  handle = world.open_one(routes)
  world.begin(0, :close(handle), 20, routes)
  world.begin(2, :close(handle), 10, routes)
  world.drain(routes)
  expect world.finished[2] == Finished { reply: :done, age: Age { time: 10, core: 2 }, retries: 0 }
  expect world.finished[0]
    == Finished { reply: :no_such_handle, age: Age { time: 20, core: 0 }, retries: 1 }
}

test "a lookup waits for a removal that's prepared on its core" {
  routes = line_routes(2, :fitted)
  var world = World.new(2)
  handle = world.open_one(routes)
  world.begin(0, :close(handle), 1, routes)
  world.deliver(0, 1, routes)
  world.begin(1, :use(handle, :read_only), 2, routes)
  world.deliver(1, 0, routes)
  expect world.reply(0) is none and world.reply(1) is none
  world.deliver(0, 1, routes)
  expect world.reply(0) is none and world.reply(1) == :no_such_handle
  world.deliver(1, 0, routes)
  expect world.reply(0) == :done
}

test "a waiting lookup goes before a waiting change" {
  routes = line_routes(3, :direct)
  var world = World.new(3)
  handle = world.open_one(routes)

  // On core 1, the younger open has the lock, and both the older one and a list are waiting.
  world.begin(0, :open(handle.process, disk), 20, routes)
  world.begin(2, :open(handle.process, disk), 10, routes)
  world.deliver(0, 1, routes)
  world.deliver(2, 1, routes)
  world.begin(1, :list(handle.process), 30, routes)
  expect world.reply(1) is none

  // Core 2 refuses the younger, whose abort frees the lock.
  world.deliver(0, 2, routes)
  while not world.links[2 * 3 + 0].is_empty() { world.deliver(2, 0, routes) }
  world.deliver(0, 1, routes)
  expect world.reply(1) == :handles([handle])
}

test "a spawn that reuses a slot waits for a core that has yet to apply the kill" {
  routes = line_routes(3, :direct)
  var world = World.new(3)
  killed = world.open_one(routes).process
  world.begin(2, :kill(killed), 10, routes)
  for (from, to) in [(2, 0), (2, 1), (0, 2), (1, 2), (2, 0)] { world.deliver(from, to, routes) }

  // The spawn's prepare reaches core 1 before the kill's commit does.
  world.begin(0, :spawn, 20, routes)
  world.deliver(0, 1, routes)
  expect world.cores[1].tables.is_alive(killed)
  world.drain(routes)
  expect world.finished[0] is some(spawned) and spawned.retries == 1
  expect world.reply(0) == :process(Pid { ..killed, generation: 1 })
  expect world.cores.all(core => core.tables == world.cores[0].tables)
}

test "a call on a bad handle disturbs no waiting change, whatever their ages" {
  routes = line_routes(3, :direct)
  var world = World.new(3)
  handle = world.open_one(routes)
  wrong = Handle { ..handle, slot: 9 }

  // On core 1, the younger open has the lock, and the older one is waiting for it.
  world.begin(0, :open(handle.process, disk), 20, routes)
  world.begin(2, :open(handle.process, disk), 10, routes)
  world.deliver(0, 1, routes)
  world.deliver(2, 1, routes)
  before = copy world
  call = each(Call.use(wrong, :read_only), :close(wrong), :share(wrong, handle.process, :read_only))
  time = each(5, 15, 25)
  world.begin(1, call, time, routes)
  expect world.finished[1]
    == Finished { reply: :no_such_handle, age: Age { time, core: 1 }, retries: 0 }
  expect world.links == before.links and world.cores[1].tables == before.cores[1].tables
  expect contents(world.cores[1].locks) == contents(before.cores[1].locks)
}

test "the next handle is only waited for once the core has said yes to opening it" {
  routes = line_routes(3, :fitted)
  var world = World.new(3)
  next = Handle { ..world.open_one(routes), slot: 1 }
  call = each(Call.use(next, :read_only), :close(next), :share(next, next.process, :read_only))
  world.begin(0, :open(next.process, disk), 1, routes)

  // Core 1 has the lock, but nobody can commit until it has passed on core 2's vote.
  world.deliver(0, 1, routes)
  world.begin(1, call, 2, routes)
  expect world.reply(1) == :no_such_handle
  world.deliver(1, 2, routes)
  world.deliver(2, 1, routes)
  world.begin(1, call, 3, routes)
  expect world.reply(1) is none
  world.drain(routes)
  expect world.reply(1) is some(:object(7) | :done | :handle(_))
}
