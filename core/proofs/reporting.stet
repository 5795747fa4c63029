// Why a code's own occurrences are enough to tell how many graphs have it with one more edge.
part of search

spec fn Occurrence.also_has(self, shape: Outline, graphs: [Adjacency]) -> Bool {
  0 <= @graph < graphs.size and graphs[@graph].outline().contains(shape)
}

spec fn count_with(shape: Outline, occurrences: [Occurrence], graphs: [Adjacency]) -> Int {
  occurrences.count(occurrence => occurrence.also_has(shape, graphs))
}

spec fn are_positions(positions: [Int], occurrences: [Occurrence]) -> Bool {
  every position in positions { 0 <= position < occurrences.size }
}

// How many of the occurrences at these positions also have the shape.
spec fn count_at(
  positions: [Int],
  shape: Outline,
  occurrences: [Occurrence],
  graphs: [Adjacency],
) -> Int {
  positions.count(
    position => occurrences.get(position) is some(each) and each.also_has(shape, graphs)
  )
}

// Of these sources, each that can gain an edge within the scope is counted once among its offers.
spec fn Offers.are_from(
  self,
  sources: [Int],
  scope: Scope,
  code: Code,
  occurrences: [Occurrence],
  graphs: [Adjacency],
) -> Bool {
  (every edge, positions in @positions_by_edge {
    scope.has(edge, code.walk()) and are_positions(positions, occurrences)
  })
    and every edge: Step {
      if scope.has(edge, code.walk()) {
        count_at(@positions_of(edge), grown(code.walk().shape(), edge), occurrences, graphs)
          == count_at(sources, grown(code.walk().shape(), edge), occurrences, graphs)
      }
    }
}

proof fn counting_occurrences(
  shape: Outline,
  graphs: [Adjacency],
  occurrences: [Occurrence],
  size: Int,
) {
  require 0 <= size <= graphs.size, has_rising_graphs(occurrences)
  require every occurrence in occurrences { 0 <= occurrence.graph < size }
  require every position in 0..size {
    if graphs[position].outline().contains(shape) {
      any occurrence in occurrences { occurrence.graph == position }
    }
  }

  decreases size
  claim count_with(shape, occurrences, graphs) == support_of(shape, graphs[..size])

  if occurrences.last() is some(last) and last.graph == size - 1 {
    counting_occurrences(shape, graphs, occurrences[..occurrences.size - 1], size - 1)
  } else if size > 0 {
    counting_occurrences(shape, graphs, occurrences, size - 1)
  }
}

proof fn support_with_edge(
  start: Walk,
  edge: Step,
  graphs: [Adjacency],
  occurrences: [Occurrence],
) {
  spec larger = grown(start.shape(), edge)

  require start.is_valid(), start.can_add(edge)
  require are_occurrences(occurrences, start.shape(), graphs), has_rising_graphs(occurrences)

  claim support_of(larger, graphs) == count_with(larger, occurrences, graphs)

  prove every graph in graphs {
    if graph.outline().contains(larger) { graph.outline().contains(start.shape()) }
  } by {
    walk.embeddings_shrink(start, edge, graph.outline())
  }

  counting_occurrences(larger, graphs, occurrences, graphs.size)
}
