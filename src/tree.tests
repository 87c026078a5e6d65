import ./machine { Costs }
import ./samples { odd_machine }

type Cores = Int where 1 <= it <= 24

fn planned(machine: Machine, routing: Routing, root: Size = 0) -> Tree {
  Planner.new(machine).tree(machine, routing, root)
}

test "a broadcast reaches every core exactly once" (cores: Cores, seed: u64, routing: Routing) {
  root = Int(seed % u64(cores))
  tree = planned(odd_machine(cores, seed), routing, root)
  var reached: List<Int> = [root]
  for at in 0..cores {
    for child in tree.children(reached[at]) { reached.push(child) }
  }

  expect reached.sorted() == List.filled_by(cores, core => core)
}

test "a fitted tree is never slower than the direct one" (cores: Cores, seed: u64) {
  machine = odd_machine(cores, seed)
  expect planned(machine, :fitted).round_trip <= planned(machine, :direct).round_trip
}

test "a core that contacts the others directly starts with the farthest" {
  machine = Machine.measured([[0, 10, 100], [10, 0, 1], [100, 1, 0]], Costs { send: 3, receive: 5 })
  tree = planned(machine, :direct)
  expect tree.children(0) == [2, 1]
  expect tree.round_trip == 3 + 100 + 5 + 3 + 100 + 5
}

test "a tree goes around a slow link" {
  machine = Machine.measured([[0, 10, 9000], [10, 0, 10], [9000, 10, 0]])
  tree = planned(machine, :fitted)
  expect tree.children(0) == [1] and tree.children(1) == [2]
  expect "{tree}" == "0 -> 1\n  1 -> 2"
}

test "on 64 cores, sharing the sending more than halves the time" {
  machine = Machine.sockets(4, 16, near: 40, far: 300)
  expect planned(machine, :direct).round_trip == 63 * (30 + 30)
  expect planned(machine, :fitted).round_trip < 63 * 30
}

// Times every tree whose root is core 0, by counting through each other core's choice of parent.
fn best_round_trip(machine: Machine) -> Int {
  cores = machine.cores
  var best = Int.max_value()
  for choices in 0..cores.pow(cores - 1) {
    var reached: List<Int> = [0], edges = List<Edge>(), at = 0
    while at < reached.size {
      for child in 1..cores {
        if choices / cores.pow(child - 1) % cores == reached[at] {
          edges.push(Edge { parent: reached[at], child })
          reached.push(child)
        }
      }

      at += 1
    }

    if reached.size == cores { best = min(best, scheduled(machine, 0, edges).round_trip) }
  }

  best
}

test "on small machines, fitted trees average within 3% of the best that there is" {
  var excess = 0.0
  for seed in 0..40 {
    machine = odd_machine(5, u64(seed))
    fitted = planned(machine, :fitted).round_trip
    best = best_round_trip(machine)
    if fitted > best { excess += F64(fitted - best) / F64(best) }
  }

  expect excess / 40.0 < 0.03
}
