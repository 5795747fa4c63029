// The terms and lemmas that the search's proof uses.
part of search

spec fn rises_below(numbers: [Int], limit: Int) -> Bool {
  is_rising(numbers) and every number in numbers { number < limit }
}

// Each graph is listed once under each of its labels.
spec fn is_index_of(index: Map<Label, List<Int>>, graphs: [Adjacency]) -> Bool {
  (every _, positions in index { rises_below(positions, graphs.size) })
    and every position, graph in graphs { is_listed(index, position, graph.labels) }
}

spec fn is_listed(index: Map<Label, List<Int>>, position: Int, labels: [Label]) -> Bool {
  every label in labels {
    index.get(label) is some(positions) and positions.has(position)
  }
}

spec fn has_rising_graphs(occurrences: [Occurrence]) -> Bool {
  every later in 0..occurrences.size {
    every earlier in 0..later { occurrences[earlier].graph < occurrences[later].graph }
  }
}

spec fn Occurrence.is_of(self, shape: Outline, graphs: [Adjacency]) -> Bool {
  0 <= @graph < graphs.size and @embeddings.are_of(shape, graphs[@graph].outline())
}

// These are all the graphs that contain the shape, each with its embeddings.
spec fn are_occurrences(occurrences: [Occurrence], shape: Outline, graphs: [Adjacency]) -> Bool {
  (every occurrence in occurrences { occurrence.is_of(shape, graphs) })
    and every position, graph in graphs {
      if graph.outline().contains(shape) {
        any occurrence in occurrences { occurrence.graph == position }
      }
    }
}

// `positions` has each of the parents whose graph contains the shape, and may have others.
spec fn leaves_none_out(
  positions: [Int],
  parents: [Occurrence],
  shape: Outline,
  graphs: [Adjacency],
) -> Bool {
  every position, parent in parents {
    if 0 <= parent.graph < graphs.size and graphs[parent.graph].outline().contains(shape) {
      positions.has(position)
    }
  }
}

spec fn Candidate.follows(
  self,
  walk: Walk,
  occurrences: [Occurrence],
  graphs: [Adjacency],
) -> Bool {
  walk.allows(@step)
    and leaves_none_out(@positions, occurrences, grown(walk.shape(), @step), graphs)
}

spec fn Branch.is_true_to(self, graphs: [Adjacency]) -> Bool {
  are_occurrences(@occurrences, @code.walk().shape(), graphs)
    and every candidate in @candidates { candidate.follows(@code.walk(), @occurrences, graphs) }
}

spec fn Branch.stays_within(self, max_vertices: Int) -> Bool {
  @code.vertex_count() <= max_vertices
    and every candidate in @candidates { candidate.step.stays_within(max_vertices) }
}

// Each of these occurrences is listed under every step within the scope that it has room for.
spec fn Offers.miss_none(
  self,
  scope: Scope,
  walk: Walk,
  occurrences: [Occurrence],
  graphs: [Adjacency],
) -> Bool {
  every step: Step {
    every position, occurrence in occurrences {
      if 0 <= occurrence.graph < graphs.size
          and scope.has(step, walk)
          and walk.can_take(step, graphs[occurrence.graph].outline()) {
        @positions_of(step).has(position)
      }
    }
  }
}
