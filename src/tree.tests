import random
import ./machine { Costs }
import /tests/samples { odd_machine }

type Cores = Int where 1 <= it <= 24

fn planned(machine: Machine, routing: Routing, root: Size = 0) -> Tree {
  Planner.new(machine).tree(machine, routing, root)
}

test "a broadcast reaches every core exactly once" (cores: Cores, seed: u64, routing: Routing) {
  root = Int(seed % u64(cores))
  tree = planned(odd_machine(cores, seed), routing, root)
  var reached: List<Int> = [root]
  for at in 0..cores {
    for child in tree.children(reached[at]) { reached.push(child) }
  }

  expect reached.sorted() == List.filled_by(cores, core => core)
}

test "a fitted tree is never slower than the direct one" (cores: Cores, seed: u64) {
  machine = odd_machine(cores, seed)
  expect planned(machine, :fitted).round_trip <= planned(machine, :direct).round_trip
}

test "a core that contacts the others directly starts with the farthest" {
  machine = Machine.measured([[0, 10, 100], [10, 0, 1], [100, 1, 0]], Costs { send: 3, receive: 5 })
  tree = planned(machine, :direct)
  expect tree.children(0) == [2, 1]
  expect tree.round_trip == 3 + 100 + 5 + 3 + 100 + 5
}

test "a tree goes around a slow link" {
  machine = Machine.measured([[0, 10, 9000], [10, 0, 10], [9000, 10, 0]])
  tree = planned(machine, :fitted)
  expect tree.children(0) == [1] and tree.children(1) == [2]
  expect "{tree}" == "0 -> 1\n  1 -> 2"
}

test "on 64 cores, sharing the sending more than halves the time" {
  machine = Machine.sockets(4, 16, near: 40, far: 300)
  expect planned(machine, :direct).round_trip == 63 * (30 + 30)
  expect planned(machine, :fitted).round_trip < 63 * 30
}

// How many children each core has, over the fitted trees of all the roots.
fn relaying(machine: Machine) -> List<Int> {
  planner = Planner.new(machine)
  var children = List.filled(machine.cores, 0)
  for root in 0..machine.cores {
    tree = planner.tree(machine, :fitted, root)
    for core, edit count in children { count += tree.children(core).size }
  }

  children
}

// Which of that many equal groups each core is in, with the cores numbered in any order.
fn dealt(groups: Size, cores_each: Size, edit rng: random.Rng) -> List<Int> {
  var group_of = List.filled_by(groups * cores_each, core => core / cores_each)
  if rng.chance(0.7) { rng.shuffle(edit group_of) }
  group_of
}

type Few = Int where 1 <= it <= 7

test "cores that no delay tells apart relay equally" (kinds: Few, cores_each: Few, seed: u64) {
  var rng = random.new(seed)
  kind_of = dealt(kinds, cores_each, edit rng)

  // Many of these tie, but each kind has a delay of its own inside it, so no two are the same.
  delays = List.filled_by(kinds, from => {
    List.filled_by(kinds, to => u32(50 * rng.below(4) + if from == to { from } else { 0 }))
  })

  children = relaying(Machine.measured(kind_of.map(from => kind_of.map(to => delays[from][to]))))
  for core, kind in kind_of {
    expect children[core] == children[kind_of.find(kind) else panic("a core has its own kind")]
  }
}

test "on equal sockets, every core relays equally" (sockets: Few, cores_each: Few, seed: u64) {
  var rng = random.new(seed)
  socket_of = dealt(sockets, cores_each, edit rng)
  (near, far) = (u32(40 * rng.below(4)), u32(40 * rng.below(10)))
  rows = socket_of.map(from => socket_of.map(to => if from == to { near } else { far }))
  machine = Machine.measured(rows, odd_machine(1, seed).costs)
  expect relaying(machine) == List.filled(machine.cores, machine.cores - 1)
}

// Times every tree whose root is core 0, by counting through each other core's choice of parent.
fn best_round_trip(machine: Machine) -> Int {
  cores = machine.cores
  var best = Int.max_value()
  for choices in 0..cores.pow(cores - 1) {
    var reached: List<Int> = [0], edges = List<Edge>(), at = 0
    while at < reached.size {
      for child in 1..cores {
        if choices / cores.pow(child - 1) % cores == reached[at] {
          edges.push(Edge { parent: reached[at], child })
          reached.push(child)
        }
      }

      at += 1
    }

    if reached.size == cores { best = min(best, scheduled(machine, 0, edges).round_trip) }
  }

  best
}

test "on small machines, fitted trees average within 3% of the best that there is" {
  var excess = 0.0
  for seed in 0..40 {
    machine = odd_machine(5, u64(seed))
    fitted = planned(machine, :fitted).round_trip
    best = best_round_trip(machine)
    if fitted > best { excess += F64(fitted - best) / F64(best) }
  }

  expect excess / 40.0 < 0.03
}
