// Broadcast trees. Each core has its own, with itself at the root, for the changes that it
// proposes.

part proofs/tree

import ./machine { Machine }
import ./turns { Ring, Turns }

// `fitted` relays messages along a tree that suits the link delays. With `direct`, a core contacts
// every other core itself.
pub type Routing = fitted | direct

// Core c's children are `ordered[starts[c]..starts[c + 1]]`. They share one list because a tree is
// read for every message.
pub type Tree {
  pub readonly root: Size,
  // The nanoseconds from when the root starts a broadcast until it has every answer, if the machine
  // is doing nothing else. A change takes two of these.
  pub readonly round_trip: Int,
  starts: List<u32>,
  ordered: List<u32>,
  edges: ProofOnly<List<Edge>>,
}
  // A broadcast reaches every core exactly once. Each but the root hears it from its parent alone,
  // and following parents always leads to the root.
  claim @root < @cores()
  claim every core in 0..@cores() {
    every other: u32 {
      @sends_to(core).count_of(other) == if @is_parent(core, other) { 1 } else { 0 }
    }
  }

  claim every core in 0..@cores() {
    core == @root or (0 <= @parent(core) < @cores() and @rank(@parent(core)) < @rank(core))
  }

// The cores that `core` passes a broadcast on to, in the order that it sends to them. It panics for
// a core that the machine lacks.
pub fn Tree.children(self, core: Int) -> [u32] {
  claim result == @sends_to(core)

  @ordered[@starts[core]..@starts[core + 1]]
}

// An outline with a line for each core that sends, such as `0 -> 4 1`.
pub Tree is Shown {
  fn text(self) -> Text {
    var lines = List<Text>(), stack: List<(Int, Int)> = [(@root, 0)]
    while stack.pop() is some((core, depth)) {
      var line: Text = "{"  ".repeat(depth)}{core} ->"
      for child in @children(core) { line.add(" {child}") }
      lines.push(line)
      for child in reverse @children(core) {
        if not @children(child).is_empty() { stack.push((child, depth + 1)) }
      }
    }

    lines.join("\n")
  }
}

// Builds a machine's trees. It keeps each core's neighbors, nearest first, for all of them to use.
internal type Planner { nearest: List<List<u32>>, ring: Ring }

internal fn Planner.new(machine: Machine) -> Planner {
  nearest = List.filled_by(machine.cores, from => {
    var neighbors = List.filled_by(machine.cores, to => u32(to))
    neighbors.sort_by_int(to => machine.there_and_back(from, to))
    neighbors
  })

  Planner { nearest, ring: Ring.new(machine) }
}

// Finding the best tree is NP-hard, so this times a few good ones and keeps the fastest. The direct
// one is among them, so fitting never does harm.
internal fn Planner.tree(self, machine: Machine, routing: Routing, root: Size) -> Tree {
  require root < machine.cores
  claim result.root == root and result.cores() == machine.cores

  // Fitting never makes the predicted time worse.
  spec direct = scheduled(machine, root, star(machine.cores, root)).round_trip

  claim if routing is :direct { result.round_trip == direct } else { result.round_trip <= direct }

  var best = scheduled(machine, root, star(machine.cores, root))
  if routing is :direct { return best }

  // A child costs its parent a send and a receive, but those may overlap with waiting for others.
  send = Int(machine.costs.send)
  receive = Int(machine.costs.receive)
  overlapped = max(send, receive)
  turns = @ring.turns(u32(root))
  for cost_of_child in [send + receive, (send + receive + overlapped) / 2, overlapped] {
    candidate = scheduled(machine, root, @grow(machine, root, turns, cost_of_child))
    if candidate.round_trip < best.round_trip { best = candidate }
  }

  best
}

// A tree's shape is a list of these, in which a core appears as a child before it's a parent.
data Edge { parent: Int, child: Int }

fn star(cores: Size, root: Size) -> List<Edge> {
  claim if root < cores { spans(result, cores, root) }

  var edges = List<Edge>()
  for child in 0..cores {
    invariant edges.size == if child > root { child - 1 } else { child }

    if child != root { edges.push(Edge { parent: root, child }) }
  }

  edges
}

// A core that has joined a growing tree, offering to take the neighbor at `rank` in its nearest.
// The ones before that have all joined. `time` is when that neighbor's answer would be back.
data Offer { time: Int, joined: Int, core: Int, free_at: Int, rank: Int }

fn is_better(a: Offer, b: Offer) -> Bool { (a.time, a.joined) < (b.time, b.joined) }

// Grows a tree greedily, always adding the edge that would get a new core's answer soonest. An
// offer only gets worse as others take its neighbors, so it isn't brought up to date until it comes
// first.
fn Planner.grow(
  self,
  machine: Machine,
  root: Size,
  turns: Turns,
  cost_of_child: Int,
) -> List<Edge> {
  claim spans(result, machine.cores, root)

  cost_of_hop = Int(machine.costs.send) + Int(machine.costs.receive)
  var has_joined = List.filled(machine.cores, false), edges = List<Edge>(), offers = Heap<Offer>()
  var next_turn = 0
  has_joined[root] = true
  offers.push(Offer { time: 0, joined: 0, core: root, free_at: 0, rank: 0 }, is_better)
  while edges.size < machine.cores - 1 {
    // Each pass adds an edge from a core that has joined to one that hasn't.
    invariant is_tree(edges, machine.cores, root)
    invariant every core, is_in in has_joined { is_in == is_reached(edges, root, core) }
    invariant every offer in offers.items() { is_reached(edges, root, offer.core) }

    offer = offers.pop(is_better) else panic("every offer is put back")
    neighbors = @nearest[offer.core]
    var rank = offer.rank
    while has_joined[neighbors[rank]] { rank += 1 }
    time = offer.free_at + machine.there_and_back(offer.core, neighbors[rank])
    if time > offer.time {
      offers.push(Offer { ..offer, time, rank }, is_better)
      continue
    }

    child = next_child(machine, offer.core, neighbors[rank..], has_joined, turns, edit next_turn)
    edges.push(Edge { parent: offer.core, child })
    has_joined[child] = true
    offers.push(Offer { ..offer, free_at: offer.free_at + cost_of_child, rank }, is_better)
    free_at = time + 2 * cost_of_hop
    offers.push(
      Offer { time: free_at, joined: edges.size, core: child, free_at, rank: 0 },
      is_better,
    )
  }

  edges
}

// The neighbor that a core takes next. It's the first of `neighbors`, which are nearest first,
// unless another that hasn't joined is just as near and has an earlier turn. Every core whose turn
// is before `next_turn` has joined.
fn next_child(
  machine: Machine,
  core: Int,
  neighbors: [u32],
  has_joined: [Bool],
  turns: Turns,
  edit next_turn: Int,
) -> Int {
  claim result == neighbors[0] or not has_joined[result]

  least = machine.there_and_back(core, neighbors[0])

  // When most of the machine is tied, this saves searching it.
  while has_joined[turns.cores[next_turn]] { next_turn += 1 }
  if machine.there_and_back(core, turns.cores[next_turn]) == least { return turns.cores[next_turn] }

  tied = neighbors.partition_point(other => machine.there_and_back(core, other) == least)
  var child = neighbors[0]
  for other in neighbors[..tied] {
    if not has_joined[other] and turns.turn_of[other] < turns.turn_of[child] { child = other }
  }

  child
}

// A child, and the time from when its parent has sent to it until its whole subtree's answer is
// back.
data Branch { child: u32, wait: Int }

// Has each core send to its slowest branch first, and works out how long the tree then takes.
fn scheduled(machine: Machine, root: Size, edges: [Edge]) -> Tree {
  proved require spans(edges, machine.cores, root)
  claim result.root == root and result.cores() == machine.cores

  var branches = List.filled(machine.cores, List<Branch>())
  for at, edge in reverse edges {
    invariant branches.size == machine.cores and has_branches(branches, edges[at..])

    below = schedule_branches(machine, edit branches[edge.child])
    handling = Int(machine.costs.receive) + below + Int(machine.costs.send)
    wait = machine.there_and_back(edge.parent, edge.child) + handling
    branches[edge.parent].push(Branch { child: u32(edge.child), wait })
  }

  round_trip = schedule_branches(machine, edit branches[root])
  var starts: List<u32> = [0], ordered = List<u32>()
  for done, own in branches {
    invariant starts.size == done + 1 and starts[done] == ordered.size
    invariant every core in 0..done {
      starts[core] <= starts[core + 1] <= ordered.size
        and ordered[starts[core]..starts[core + 1]] == children_in(branches[core])
    }

    ordered.append(own.map(branch => branch.child))
    starts.push(u32(ordered.size))
  }

  proof spanning_tree_has_parents(edges, machine.cores, root)
  Tree { root, round_trip, starts, ordered, edges: proof_only(edges) }
}

// Puts one core's branches in order, and returns how long it takes to send to and hear from them
// all.
fn schedule_branches(machine: Machine, edit branches: List<Branch>) -> Int {
  claim is_permutation(children_in(branches), children_in(old branches))

  branches.sort_by(branch => (-branch.wait, branch.child))
  var clock = 0, arrivals = List<Int>()
  for branch in branches {
    clock += machine.costs.send
    arrivals.push(clock + branch.wait)
  }

  arrivals.sort()
  for arrival in arrivals { clock = max(clock, arrival) + machine.costs.receive }
  clock
}

internal spec fn Tree.cores(self) -> Int { @starts.size - 1 }

// What `children` returns, or nothing for a core that doesn't exist.
internal spec fn Tree.sends_to(self, core: Int) -> [u32] {
  start = @starts.get(core) else return []
  end = @starts.get(core + 1) else return []
  if start <= end <= @ordered.size { @ordered[start..end] } else { [] }
}

internal spec fn Tree.parent(self, core: Int) -> Int { parent_in(@edges, core) }

internal spec fn Tree.is_parent(self, core: Int, other: Int) -> Bool {
  0 <= other < @cores() and other != @root and @parent(other) == core
}

// How many cores joined the tree before this one.
internal spec fn Tree.rank(self, core: Int) -> Int {
  claim result >= 0

  rank_in(@edges, core)
}
