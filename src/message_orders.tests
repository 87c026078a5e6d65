// Varies the order in which the cores' calls begin and their messages arrive, and checks the rules
// after each step. It tries every order of a few calls, and random orders of many.

import random
import ./calls { Call, Reply }
import ./core { Core, CoreState, Message, has_reply, state_of, is_undecided }
import ./model { Model, Observed, is_linearizable }
import ./routes { Routes }
import ./tables { Handle, Pid }
import ./tree { Routing }
import ./world { World, all_routes, line_routes, routes_along }
import /tests/samples { disk, odd_machine }

// A call that a core will make, and the age that it'll have.
data Planned { core: Int, age: Int, call: Call }

// `clock` counts the calls that have begun or returned, which is all that the model needs of time.
// `rivals` has the pairs of cores whose conflicting proposals have been in progress together.
type Race {
  world: World,
  start: Model,
  oldest: Int,
  unbegun: List<Planned>,
  running: List<(Planned, Int)?>,
  history: List<List<Observed>>,
  clock: Int = 0,
  rivals: List<(Int, Int)> = [],
}

// A race that starts from two processes, each with one handle.
fn Race.new(cores: Size, routes: Routes, plans: fn(Handle, Handle) -> List<Planned>) -> Race {
  var world = World.new(cores)
  a = world.open_one(routes)
  b = world.open_one(routes)
  world.finished[0] = none
  start = Model {
    processes: Set.of([a.process, b.process]),
    handles: Map.of_pairs([(a, disk), (b, disk)]),
    past_processes: Set.of([a.process, b.process]),
    past_handles: Set.of([a, b]),
  }

  unbegun = plans(a, b)
  oldest = unbegun.map(planned => planned.age).min() else panic("a race has calls")
  running = List<(Planned, Int)?>.filled(cores, none)
  Race { world, start, oldest, unbegun, running, history: List.filled(cores, List<Observed>()) }
}

// The processes that a call reads or writes, worked out apart from the locks that it asks for.
fn touched(call: Call) -> List<Pid> {
  match call {
    :spawn => []
    :kill(pid) | :open(pid, _) | :list(pid) => [pid]
    :close(handle) | :use(handle, _) => [handle.process]
    :share(handle, pid, _) => [handle.process, pid]
  }
}

fn has_removed(core: Core, removal: Call) -> Bool {
  (removal is :close(handle) and core.tables.capability(handle) is none)
    or (removal is :kill(pid) and core.tables.handles(pid) is none)
}

// Checks the rules after one core has taken a step.
fn Race.check(edit self, core: Int) {
  for link in @world.links {
    for message in link {
      :prepare(proposal) = message.body else continue
      expect @running[message.coordinator] is some((planned, _))
        and proposal.request.age.time == planned.age
    }
  }

  (planned, began) = @running[core] else return
  me = @world.cores[core]
  if is_undecided(me) {
    for other, call in @running {
      (rival, _) = call else continue
      conflicts = touched(rival.call).any(pid => touched(planned.call).has(pid))
      if other != core and conflicts and is_undecided(@world.cores[other]) {
        @rivals.push_unique((min(core, other), max(core, other)))
        @rivals.sort()
      }
    }
  } else if has_reply(me) {
    // Any proposal that overlapped this one has already been aborted.
    expect not @rivals.any(((a, b)) => a == core or b == core)
  } else {
    @rivals.retain(((a, b)) => a != core and b != core)
  }

  if @world.finished[core].take() is some(finished) {
    expect planned.age != @oldest or finished.retries == 0
    @clock += 1
    @history[core].push(Observed {
      call: planned.call,
      reply: finished.reply,
      began,
      returned: @clock,
    })

    if finished.reply is :done {
      expect @world.cores.all(other => has_removed(other, planned.call))
    }

    @running[core] = none
  }
}

type Step = begins(Int) | arrives(Int, Int)

// What could happen next.
fn Race.steps(self) -> List<Step> {
  cores = @world.cores.size
  var steps = List<Step>()
  for core in 0..cores {
    if @running[core] is none and @unbegun.any(planned => planned.core == core) {
      steps.push(:begins(core))
    }

    for from in 0..cores {
      if not @world.links[from * cores + core].is_empty() { steps.push(:arrives(from, core)) }
    }
  }

  steps
}

fn Race.take_step(edit self, step: Step, routes: Routes) {
  match step {
    :begins(core) => {
      at = @unbegun.find_where(planned => planned.core == core) else panic("that core has a call")
      planned = @unbegun.remove(at)
      @clock += 1
      @running[core] = (planned, @clock)
      @world.begin(core, planned.call, planned.age, routes)
      @check(core)
    }
    :arrives(from, core) => {
      @world.deliver(from, core, routes)
      @check(core)
    }
  }
}

// Checks the rules once nothing more can happen.
fn Race.check_end(self) {
  expect @running.all(call => call is none)
  expect @world.cores.all(core => core.tables.bytes() == @world.cores[0].tables.bytes())
  expect is_linearizable(@start, @history)
}

// All of a Race, in a form that can be a key.
data Snapshot {
  cores: List<CoreState>,
  links: List<List<Message>>,
  calls: (List<Planned>, List<(Planned, Int)?>, List<List<Observed>>, List<(Int, Int)>),
}

fn Race.snapshot(self) -> Snapshot {
  Snapshot {
    cores: @world.cores.map(state_of),
    links: @world.links,
    calls: (@unbegun, @running, @history, @rivals),
  }
}

// Visits every state that can follow, and fails if one of them can follow itself, since calls could
// then retry forever. `visited` says whether each state's own search has ended.
fn Race.explore(self, routes: Routes, edit visited: Map<Snapshot, Bool>) {
  state = @snapshot()
  if visited.get(state) is some(has_ended) {
    expect has_ended
    return
  }

  visited[state] = false
  steps = @steps()
  if steps.is_empty() { @check_end() }
  for step in steps {
    var next = copy self
    next.take_step(step, routes)
    next.explore(routes, edit visited)
  }

  visited[state] = true
}

// Returns every reply that a call got in some order.
fn try_every_order(
  cores: Size,
  routes: Routes,
  plans: fn(Handle, Handle) -> List<Planned>,
) -> ignorable Set<Reply> {
  var visited = Map<Snapshot, Bool>()
  Race.new(cores, routes, plans).explore(routes, edit visited)
  var replies = Set<Reply>()
  for state, _ in visited {
    for history in state.calls.2 { replies.extend(history.map(observed => observed.reply)) }
  }

  replies
}

fn on(core: Int, age: Int, call: Call) -> Planned { Planned { core, age, call } }

test "every order of two closes and a lookup" {
  try_every_order(3, line_routes(3, each(Routing.all)), (a, _) => {
    [on(0, 1, :close(a)), on(2, 2, :close(a)), on(1, 3, :use(a, :read_only))]
  })
}

test "every order of three changes to one process" {
  (left, middle, right) = each((1, 2, 3), (2, 1, 3), (2, 3, 1))
  try_every_order(3, line_routes(3, each(Routing.all)), (a, _) => {
    [on(0, left, :open(a.process, disk)), on(1, middle, :close(a)), on(2, right, :kill(a.process))]
  })
}

test "every order of a share between changes to each of its processes" {
  (left, middle, right) = each((1, 2, 3), (2, 1, 3), (2, 3, 1))
  try_every_order(3, line_routes(3, :fitted), (a, b) => {
    [
      on(0, left, :close(a)),
      on(1, middle, :share(a, b.process, :read_only)),
      on(2, right, :close(b)),
    ]
  })
}

test "every order of two shares that cross" {
  try_every_order(3, line_routes(3, each(Routing.all)), (a, b) => {
    [
      on(0, 1, :share(a, b.process, :read_only)),
      on(2, 2, :share(b, a.process, :read_only)),
      on(1, 3, :list(a.process)),
    ]
  })
}

test "every order of a kill, a spawn that may reuse its slot, and a lookup" {
  (kill, spawn) = each((1, 2), (2, 1))
  replies = try_every_order(3, line_routes(3, each(Routing.all)), (a, _) => {
    [on(2, kill, :kill(a.process)), on(0, spawn, :spawn), on(1, 3, :use(a, :read_only))]
  })

  expect replies.has(:process(Pid { home: 0, slot: 0, generation: 1 }))
  expect replies.has(:process(Pid { home: 0, slot: 2, generation: 0 }))
}

test "every order of a new handle, a list that may show it, and a call that names it" {
  (is_shared, naming) = (each(false, true), each(0..3))
  replies = try_every_order(3, line_routes(3, each(Routing.all)), (a, b) => {
    next = Handle { ..a, slot: 1 }
    calls = [Call.use(next, :read_only), :close(next), :share(next, b.process, :read_only)]
    [
      on(0, 1, if is_shared { :share(b, a.process, :read_write) } else { :open(a.process, disk) }),
      on(1, 2, :list(a.process)),
      on(2, 3, calls[naming]),
    ]
  })

  expect replies.has(:no_such_handle) and replies.size == 5
}

test "every order of an open that a kill may abort, and a call that names its handle" {
  is_close = each(false, true)
  try_every_order(3, line_routes(3, each(Routing.all)), (a, _) => {
    next = Handle { ..a, slot: 1 }
    [
      on(0, 2, :open(a.process, disk)),
      on(2, 1, :kill(a.process)),
      on(1, 3, if is_close { :close(next) } else { :use(next, :read_only) }),
    ]
  })
}

test "every order of a removal and a lookup on each of two other cores" {
  try_every_order(3, line_routes(3, each(Routing.all)), (a, _) => {
    [on(0, 1, :close(a)), on(1, 2, :use(a, :read_only)), on(2, 3, :use(a, :read_only))]
  })
}

test "every order of two calls on each of two cores" {
  try_every_order(2, line_routes(2, :fitted), (a, b) => {
    [
      on(0, 2, :share(a, b.process, :read_only)),
      on(0, 3, :kill(a.process)),
      on(1, 1, :close(a)),
      on(1, 4, :list(b.process)),
    ]
  })
}

test "every order of two closes, where one core relays for the other three" {
  routes = routes_along(4, :fitted, (from, to) => from == 1 or to == 1)
  expect routes.tree(0).children(1).size == 2
  (outer, other) = each((0, 1), (1, 0), (0, 3))
  try_every_order(4, routes, (a, _) => [on(outer, 1, :close(a)), on(other, 2, :close(a))])
}

type CrowdSize = Int where 4 <= it <= 12

// Three calls for each core, with their ages shuffled. Some name a process or a handle that only
// another call could make.
fn crowd(cores: Size, a: Handle, b: Handle, edit rng: random.Rng) -> List<Planned> {
  heir = Handle { ..a, process: Pid { ..a.process, generation: 1 } }
  handles = [a, a, b, b, Handle { ..a, slot: 1 }, Handle { ..b, generation: 1 }, heir]
  var ages = List.filled_by(3 * cores, age => age)
  rng.shuffle(edit ages)
  List.filled_by(3 * cores, at => {
    handle = handles[rng.below(handles.size)]
    pid = handles[rng.below(handles.size)].process
    on(at % cores, ages[at], match rng.below(24) {
      0 => :kill(pid)
      1..=3 => :spawn
      4..=10 => :open(pid, disk)
      11..=15 => :share(handle, pid, :read_only)
      16..=18 => :close(handle)
      19..=21 => :use(handle, :read_only)
      else => :list(pid)
    })
  })
}

// Returns the most pairs of conflicting proposals that were in progress at once.
fn try_random_order(cores: Size, routes: Routes, seed: u64) -> ignorable Size {
  var rng = random.new(seed), most_rivals: Size = 0
  var race = Race.new(cores, routes, (a, b) => crowd(cores, a, b, edit rng))
  while rng.choice(race.steps()) is some(step) {
    race.take_step(step, routes)
    most_rivals = max(most_rivals, race.rivals.size)
  }

  race.check_end()
  most_rivals
}

test "a random order of a crowd's steps" (cores: CrowdSize, seed: u64, routing: Routing) {
  try_random_order(cores, all_routes(odd_machine(cores, seed), routing), seed)
}

test "a crowd's proposals conflict on trees that are both deep and wide" {
  routes = routes_along(15, :fitted, (from, to) => min(from, to) == (max(from, to) - 1) / 2)
  expect every core in 0..7 { routes.tree(0).children(core).size == 2 }
  expect try_random_order(15, routes, each(u64(1), 2, 3)) >= 3
}
