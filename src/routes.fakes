// Whether the work of building a core's tree has been done.
internal fn has_built(routes: Routes, root: Int) -> Bool { routes.trees[root] is not none }
