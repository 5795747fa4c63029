// Why the search comes to each wanted code exactly once.
part of search

spec fn extends(walk: Walk, start: Walk) -> Bool {
  walk.steps.size > start.steps.size and walk.prefix(start.steps.size) == start
}

spec fn Branch.leads_to(self, walk: Walk) -> Bool {
  extends(walk, @code.walk())
    and any candidate in @candidates { candidate.step == walk.steps[@code.steps.size] }
}

// The search has yet to come to this walk, or to rule it out.
spec fn Search.is_ahead(self, walk: Walk) -> Bool {
  (walk.steps.size > 0 and @roots.has(walk.root))
    or any branch in @branches { branch.leads_to(walk) }
}

// There's only one way for the search to come to any walk.
spec fn Search.has_no_overlap(self) -> Bool {
  @roots.all_distinct(root => root) and every at, branch in @branches {
    every walk: Walk {
      if branch.leads_to(walk) {
        not @roots.has(walk.root)
          and every earlier in 0..at { not @branches[earlier].leads_to(walk) }
      }
    }
  }
}

// All that has changed is that some extensions of `start` are now ahead, including the wanted ones.
spec fn has_opened(before: Search, after: Search, start: Walk) -> Bool {
  identical(after.graphs, before.graphs)
    and after.settings == before.settings
    and after.history == before.history
    and after.has_no_overlap()
    and every walk: Walk {
      if extends(walk, start) {
        after.is_ahead(walk) or not before.wants(walk)
      } else {
        after.is_ahead(walk) == before.is_ahead(walk)
      }
    }
}

spec fn Search.can_open(self, start: Walk) -> Bool {
  @has_no_overlap() and every walk: Walk {
    if extends(walk, start) { not @is_ahead(walk) }
  }
}

// This is why nothing is lost by pruning a code that's too rare, has too many vertices or isn't the
// smallest.
proof fn wanted_codes_grow_from(start: Walk, search: Search) {
  claim every walk: Walk {
    if search.wants(walk) and extends(walk, start) {
      is_canonical(start)
        and support_of(start.shape(), search.graphs) >= search.settings.min_support
        and start.allows(walk.steps[start.steps.size])
        and walk.steps[start.steps.size].stays_within(search.settings.max_vertices)
        and support_of(grown(start.shape(), walk.steps[start.steps.size]), search.graphs)
          >= search.settings.min_support
    }
  } by {
    smallest.prefix_is_canonical(walk, start.steps.size)
    smallest.takes_its_own_step(walk, start.steps.size)
    smallest.contains_its_prefix(walk, start.steps.size)
    outline.parts_are_no_larger(walk.shape(), walk.prefix(start.steps.size + 1).shape())
    parts_are_as_frequent(walk.shape(), start.shape(), search.graphs)
  }
}

pub proof fn parts_are_as_frequent(whole: Outline, part: Outline, graphs: [Adjacency]) {
  require whole.contains(part)
  claim support_of(part, graphs) >= support_of(whole, graphs)

  prove every graph in graphs {
    if graph.outline().contains(whole) { graph.outline().contains(part) }
  } by {
    outline.containment_is_transitive(graph.outline(), whole, part)
  }
}

proof fn support_is_at_most(shape: Outline, graphs: [Adjacency], listed: [Int]) {
  require every position, graph in graphs {
    if graph.outline().contains(shape) { listed.has(position) }
  }

  decreases graphs.size
  claim support_of(shape, graphs) <= listed.count(position => position < graphs.size)

  if graphs.size > 0 {
    last = graphs.size - 1
    support_is_at_most(shape, graphs[..last], listed)
  }
}

// A shape can only be in the graphs where it's been found, and those that are left to try.
proof fn support_is_limited(
  shape: Outline,
  graphs: [Adjacency],
  found: [Occurrence],
  parents: [Occurrence],
  left: [Int],
) {
  require every position, graph in graphs {
    if graph.outline().contains(shape) {
      (any each in found { each.graph == position })
        or any at, parent in parents { parent.graph == position and left.has(at) }
    }
  }

  claim support_of(shape, graphs) <= found.size + left.size

  support_is_at_most(
    shape,
    graphs,
    found.map(each => each.graph) + left.map(at => parents.get(at)?.graph else -1),
  )
}

proof fn step_needs_positions(
  start: Walk,
  step: Step,
  graphs: [Adjacency],
  parents: [Occurrence],
  positions: [Int],
) {
  spec shape = grown(start.shape(), step)

  require start.is_valid(), start.allows(step), are_occurrences(parents, start.shape(), graphs)
  require leaves_none_out(positions, parents, shape, graphs)

  claim support_of(shape, graphs) <= positions.size

  parent_is_contained(start.then(step))
  support_is_limited(shape, graphs, [], parents, positions)
}

proof fn root_is_somewhere(walk: Walk, graphs: [Adjacency]) {
  require support_of(walk.shape(), graphs) > 0
  claim any graph in graphs { graph.labels.has(walk.root) }
}

// A candidate leads to the code that it makes, and to that code's extensions.
proof fn where_a_step_leads(start: Walk, step: Step) {
  claim every walk: Walk {
    (extends(walk, start) and walk.steps[start.steps.size] == step)
      == (walk == start.then(step) or extends(walk, start.then(step)))
  }
}
