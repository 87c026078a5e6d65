// Broadcast trees. Each core has its own, with itself at the root, for the changes that it
// proposes.

import ./machine { Machine }

// `fitted` relays messages along a tree that suits the link delays. With `direct`, a core contacts
// every other core itself.
pub type Routing = fitted | direct

// Core c's children are `ordered[starts[c]..starts[c + 1]]`. They share one list because a tree is
// read for every message.
pub type Tree {
  pub readonly root: Size,
  // The nanoseconds from when the root starts a broadcast until it has every answer, if the machine
  // is doing nothing else. A change takes two of these.
  pub readonly round_trip: Int,
  starts: List<u32>,
  ordered: List<u32>,
}

// The cores that `core` passes a broadcast on to, in the order that it sends to them.
pub fn Tree.children(self, core: Int) -> [u32] { @ordered[@starts[core]..@starts[core + 1]] }

// An outline with a line for each core that sends, such as `0 -> 4 1`.
pub Tree is Shown {
  fn text(self) -> Text {
    var lines = List<Text>(), stack: List<(Int, Int)> = [(@root, 0)]
    while stack.pop() is some((core, depth)) {
      var line: Text = "{"  ".repeat(depth)}{core} ->"
      for child in @children(core) { line.add(" {child}") }
      lines.push(line)
      for child in reverse @children(core) {
        if not @children(child).is_empty() { stack.push((child, depth + 1)) }
      }
    }

    lines.join("\n")
  }
}

// Builds a machine's trees. It keeps each core's neighbors, nearest first, for all of them to use.
internal type Planner { nearest: List<List<u32>> }

internal fn Planner.new(machine: Machine) -> Planner {
  nearest = List.filled_by(machine.cores, from => {
    var neighbors = List.filled_by(machine.cores, to => u32(to))
    neighbors.sort_by_int(to => there_and_back(machine, from, to))
    neighbors
  })

  Planner { nearest }
}

// Finding the best tree is NP-hard, so this times a few good ones and keeps the fastest. The direct
// one is among them, so fitting never does harm.
internal fn Planner.tree(self, machine: Machine, routing: Routing, root: Size) -> Tree {
  var best = scheduled(machine, root, star(machine.cores, root))
  if routing is :direct { return best }

  // A child costs its parent a send and a receive, but those may overlap with waiting for others.
  send = Int(machine.costs.send)
  receive = Int(machine.costs.receive)
  overlapped = max(send, receive)
  for cost_of_child in [send + receive, (send + receive + overlapped) / 2, overlapped] {
    candidate = scheduled(machine, root, @grow(machine, root, cost_of_child))
    if candidate.round_trip < best.round_trip { best = candidate }
  }

  best
}

// A tree's shape is a list of these, in which a core appears as a child before it's a parent.
data Edge { parent: Int, child: Int }

fn star(cores: Size, root: Size) -> List<Edge> {
  var edges = List<Edge>()
  for child in 0..cores {
    if child != root { edges.push(Edge { parent: root, child }) }
  }

  edges
}

// A core that has joined a growing tree, offering to take the neighbor at `rank` in its nearest.
// The ones before that have all joined. `time` is when that neighbor's answer would be back.
data Offer { time: Int, joined: Int, core: Int, free_at: Int, rank: Int }

fn is_better(a: Offer, b: Offer) -> Bool { (a.time, a.joined) < (b.time, b.joined) }

// Grows a tree greedily, always adding the edge that would get a new core's answer soonest. An
// offer only gets worse as others take its neighbors, so it isn't brought up to date until it comes
// first.
fn Planner.grow(self, machine: Machine, root: Size, cost_of_child: Int) -> List<Edge> {
  cost_of_hop = Int(machine.costs.send) + Int(machine.costs.receive)
  var has_joined = List.filled(machine.cores, false), edges = List<Edge>(), offers = Heap<Offer>()
  has_joined[root] = true
  offers.push(Offer { time: 0, joined: 0, core: root, free_at: 0, rank: 0 }, is_better)
  while edges.size < machine.cores - 1 {
    offer = offers.pop(is_better) else panic("every offer is put back")
    neighbors = @nearest[offer.core]
    var rank = offer.rank
    while has_joined[neighbors[rank]] { rank += 1 }
    child = Int(neighbors[rank])
    time = offer.free_at + there_and_back(machine, offer.core, child)
    if time > offer.time {
      offers.push(Offer { ..offer, time, rank }, is_better)
      continue
    }

    edges.push(Edge { parent: offer.core, child })
    has_joined[child] = true
    offers.push(Offer { ..offer, free_at: offer.free_at + cost_of_child, rank }, is_better)
    free_at = time + 2 * cost_of_hop
    offers.push(
      Offer { time: free_at, joined: edges.size, core: child, free_at, rank: 0 },
      is_better,
    )
  }

  edges
}

fn there_and_back(machine: Machine, a: Int, b: Int) -> Int {
  machine.delay(a, b) + machine.delay(b, a)
}

// A child, and the time from when its parent has sent to it until its whole subtree's answer is
// back.
data Branch { child: Int, wait: Int }

// Has each core send to its slowest branch first, and works out how long the tree then takes.
fn scheduled(machine: Machine, root: Size, edges: [Edge]) -> Tree {
  var branches = List.filled(machine.cores, List<Branch>())
  for edge in reverse edges {
    below = schedule_branches(machine, edit branches[edge.child])
    handling = Int(machine.costs.receive) + below + Int(machine.costs.send)
    wait = there_and_back(machine, edge.parent, edge.child) + handling
    branches[edge.parent].push(Branch { child: edge.child, wait })
  }

  round_trip = schedule_branches(machine, edit branches[root])
  var starts: List<u32> = [0], ordered = List<u32>()
  for own in branches {
    for branch in own { ordered.push(u32(branch.child)) }
    starts.push(u32(ordered.size))
  }

  Tree { root, round_trip, starts, ordered }
}

// Puts one core's branches in order, and returns how long it takes to send to and hear from them
// all.
fn schedule_branches(machine: Machine, edit branches: List<Branch>) -> Int {
  branches.sort_by(branch => (-branch.wait, branch.child))
  var clock = 0, arrivals = List<Int>()
  for branch in branches {
    clock += machine.costs.send
    arrivals.push(clock + branch.wait)
  }

  arrivals.sort()
  for arrival in arrivals { clock = max(clock, arrival) + machine.costs.receive }
  clock
}
