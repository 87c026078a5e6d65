// Every core's broadcast tree. A tree is built when it's first needed, since on a large machine
// building them all takes seconds. It never changes afterward.

import ./machine { Machine }
import ./tree { Planner, Routing, Tree }

internal type Routes { routing: Routing, planner: Planner, trees: List<Tree?> }

internal fn Routes.new(machine: Machine, routing: Routing) -> Routes {
  Routes { routing, planner: Planner.new(machine), trees: List.filled_by(machine.cores, _ => none) }
}

internal fn Routes.build(edit self, machine: Machine, root: Size) {
  if @trees[root] is none { @trees[root] = @planner.tree(machine, @routing, root) }
}

internal fn Routes.tree(self, root: Int) -> read Tree {
  @trees[root] else panic("a core's tree is built before it begins a change")
}
