// Every core's broadcast tree. A tree is built when its core first proposes a change, since on a
// large machine building them all can take minutes. It never changes afterward.

import ./machine { Machine }
import ./tree { Planner, Routing, Tree }

internal type Routes { machine: Machine, routing: Routing, planner: Planner, trees: List<Tree?> }
  claim every root, built in @trees {
    if built is some(tree) { tree.root == root and tree.cores() == @trees.size }
  }

  claim @trees.size == @machine.cores

internal fn Routes.new(machine: Machine, routing: Routing) -> Routes {
  claim result.cores() == machine.cores

  Routes {
    machine,
    routing,
    planner: Planner.new(machine),
    trees: List.filled_by(machine.cores, _ => none),
  }
}

internal fn Routes.build(edit self, root: Size) {
  claim if (old self).built(root) is not none { identical(self, old self) }
  claim @cores() == (old self).cores() and @built(root) is not none
  claim every other: Int {
    if (old self).built(other) is not none { @built(other) is not none }
  }

  if @trees[root] is none { @trees[root] = @planner.tree(@machine, @routing, root) }
}

internal fn Routes.tree(self, root: Int) -> read Tree {
  @trees[root] else panic("a core's tree is built before it proposes a change")
}

internal spec fn Routes.cores(self) -> Int { @trees.size }

internal spec fn Routes.built(self, root: Int) -> Tree? {
  claim if result is some(tree) { tree.root == root and tree.cores() == @cores() }

  @trees.get(root) else none
}

// Whether these are still the earlier routes, if those already had `root`'s tree. The proofs across
// cores build every tree first, and then need to know that no core's step changes any.
internal spec fn Routes.stay_once_built(self, root: Int, earlier: Routes) -> Bool {
  earlier.built(root) is none or identical(self, earlier)
}

// The cores to which `core` passes on a change of `root`'s.
internal spec fn Routes.sends_to(self, root: Int, core: Int) -> [u32] {
  if @built(root) is some(tree) { tree.sends_to(core) } else { [] }
}
