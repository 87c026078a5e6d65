// The order in which a tree takes cores that are equally near. Each root has its own, so that
// their trees share the relaying.
//
// The cores are put in groups of twins, which no delay tells apart, and the groups in a ring. A
// root goes round the ring from its own group, and starts each group at a member that depends on
// the root. So on equal sockets all the trees have one shape, and every core has each place in it
// once. Counting on from the root's number wouldn't do, since most roots would then enter a socket
// at its first core.

import ./machine { Machine }

internal type Ring { groups: List<List<u32>> }

// A root's order. `cores` has them by their turns, and `turn_of` has each one's place there.
internal data Turns { cores: List<u32>, turn_of: List<Int> }

// Each group is followed by the nearest that's left, so neighbors needn't be numbered together.
internal fn Ring.new(machine: Machine) -> Ring {
  checksums = link_checksums(machine)
  var left = List.filled_by(machine.cores, core => u32(core)), groups = List<List<u32>>()
  var core: u32 = 0
  loop {
    twins = left.filter(other => other == core or are_twins(machine, checksums, core, other))
    left.retain(other => not twins.has(other))
    groups.push(twins)
    core = left.min_by(other => machine.there_and_back(core, other)) else return Ring { groups }
  }
}

internal fn Ring.turns(self, root: u32) -> Turns {
  own = @groups.find_where(group => group.has(root)) else panic("every core is in a group")
  position = @groups.join([]).find(root) else panic("every core is in a group")
  var cores = List<u32>()
  for step in 0..@groups.size {
    group = @groups[(own + step) % @groups.size]
    for member in 0..group.size { cores.push(group[(position + member) % group.size]) }
  }

  var turn_of = List.filled(cores.size, 0)
  for turn, core in cores { turn_of[core] = turn }
  Turns { cores, turn_of }
}

// Whether two cores are equally near to each of the others. Their checksums then differ only by
// the link between them, which rules out most pairs without a look at their other links.
fn are_twins(machine: Machine, checksums: [Int], a: Int, b: Int) -> Bool {
  if checksums[a] - checksums[b] != (b - a) * machine.there_and_back(a, b) { return false }
  for other in 0..machine.cores {
    if other == a or other == b { continue }
    if machine.there_and_back(a, other) != machine.there_and_back(b, other) { return false }
  }

  true
}

// Adds up each core's links, there and back, weighted by the number of the core at the other end.
fn link_checksums(machine: Machine) -> List<Int> {
  var sums = List.filled(machine.cores, 0)
  for from in 0..machine.cores {
    for to in 0..machine.cores {
      if to == from { continue }
      sums[from] += to * machine.delay(from, to)
      sums[to] += from * machine.delay(from, to)
    }
  }

  sums
}
