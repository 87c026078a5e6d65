// Why every tree that the planner builds reaches each core exactly once.

part of tree

spec fn is_reached(edges: [Edge], root: Int, core: Int) -> Bool {
  core == root or edges.any(edge => edge.child == core)
}

// Each edge leads from a core that's been reached to one that hasn't.
spec fn is_tree(edges: [Edge], cores: Int, root: Int) -> Bool {
  0 <= root < cores and every at, edge in edges {
    0 <= edge.child < cores
      and edge.child != root
      and (every earlier in 0..at { edges[earlier].child != edge.child })
      and (edge.parent == root or any earlier in 0..at { edges[earlier].child == edge.parent })
  }
}

spec fn spans(edges: [Edge], cores: Int, root: Int) -> Bool {
  is_tree(edges, cores, root) and edges.size == cores - 1
}

spec fn rank_in(edges: [Edge], core: Int) -> Int {
  if edges.find_where(edge => edge.child == core) is some(at) { at + 1 } else { 0 }
}

spec fn parent_in(edges: [Edge], core: Int) -> Int {
  if edges.find_where(edge => edge.child == core) is some(at) { edges[at].parent } else { core }
}

spec fn children_in(branches: [Branch]) -> [u32] { branches.map(branch => branch.child) }

spec fn links(edges: [Edge], parent: Int, child: Int) -> Int {
  edges.count(edge => edge.parent == parent and edge.child == child)
}

// Each core has a branch for each edge that leaves it.
spec fn has_branches(branches: [List<Branch>], edges: [Edge]) -> Bool {
  every core, own in branches {
    every child: u32 {
      children_in(own).count_of(child) == links(edges, core, child)
    }
  }
}

proof fn spanning_tree_has_parents(edges: [Edge], cores: Int, root: Int) {
  require spans(edges, cores, root)
  claim every core in 0..cores {
    parent = parent_in(edges, core)
    core == root or (0 <= parent < cores and rank_in(edges, parent) < rank_in(edges, core))
  }

  claim every core in 0..cores {
    every child: u32 {
      links(edges, core, child)
        == if child < cores and child != root and parent_in(edges, child) == core { 1 } else { 0 }
    }
  }

  // There are as many edges as cores to reach, and no two reach the same one.
  pigeonhole_in_range(
    edges,
    edge => if edge.child > root { edge.child - 1 } else { edge.child },
    0,
    cores - 1,
  )
}

internal proof fn root_has_a_child(tree: Tree, core: Int) {
  require 0 <= core < tree.cores() <= 1 << 32, core != tree.root
  decreases tree.rank(core)
  claim not tree.sends_to(tree.root).is_empty()

  if tree.parent(core) != tree.root { root_has_a_child(tree, tree.parent(core)) }
}
