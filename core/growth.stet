// Decides whether a pattern is closed or maximal, from its own occurrences alone. So the search
// needn't remember any pattern, or wait for a later one.
//
// Only patterns with one more edge are tried. Any that's larger still contains one of those, which
// is then in all of its graphs, and has no more vertices.
part of search

// Which patterns to report. A larger pattern is one with more edges that's connected, meets the
// minimum and is within the size limit and the vertex limit.
pub type Report =
  | all
  // Leaves a pattern out if a larger one contains it, and is in exactly the same graphs.
  | closed
  // Leaves a pattern out if any larger one contains it.
  | maximal

// The shape is to be left out for one that has one more edge, if the size limit allows that one.
pub spec fn is_outgrown(
  walk: Walk,
  graphs: [Adjacency],
  min_support: Int,
  report: Report,
  max_vertices: Int,
) -> Bool {
  opaque

  match report {
    :all => false
    :closed => grows_in(walk, graphs, support_of(walk.shape(), graphs), max_vertices)
    :maximal => grows_in(walk, graphs, min_support, max_vertices)
  }
}

pub spec fn grows_in(walk: Walk, graphs: [Adjacency], needed: Int, max_vertices: Int) -> Bool {
  any edge: Step {
    walk.can_add(edge)
      and edge.stays_within(max_vertices)
      and support_of(grown(walk.shape(), edge), graphs) >= needed
  }
}

// Whether the code would be left out for a larger one, if the size limit allowed that.
fn Search.gives_way(self, code: Code, occurrences: [Occurrence]) -> Bool {
  proved require are_occurrences(occurrences, code.walk().shape(), @graphs)
  proved require occurrences.size >= @min_support and has_rising_graphs(occurrences)
  claim result == is_outgrown(code.walk(), @graphs, @min_support, @report, @max_vertices)

  proof counting_occurrences(code.walk().shape(), @graphs, occurrences, @graphs.size)
  match @report {
    :all => false
    :closed => can_grow(code, occurrences, @graphs, occurrences.size, @max_vertices)
    :maximal => can_grow(code, occurrences, @graphs, @min_support, @max_vertices)
  }
}

// Whether the code can gain an edge, and still be in `needed` graphs and within the vertex limit.
fn can_grow(
  code: Code,
  occurrences: [Occurrence],
  graphs: [Adjacency],
  needed: Int,
  max_vertices: Int,
) -> Bool {
  proved require are_occurrences(occurrences, code.walk().shape(), graphs)
  proved require 1 <= needed <= occurrences.size and has_rising_graphs(occurrences)
  claim result == grows_in(code.walk(), graphs, needed, max_vertices)

  // One graph may rule out at a glance what would take another minutes, so the easiest go first.
  order = easiest_first(occurrences, graphs)
  prove every edge: Step {
    if code.walk().can_add(edge) {
      support_of(grown(code.walk().shape(), edge), graphs)
        == count_at(order, grown(code.walk().shape(), edge), occurrences, graphs)
    }
  } by {
    support_with_edge(code.walk(), edge, graphs, occurrences)
  }

  // An edge that's in none of these graphs is in too few.
  sources = order[..order.size - needed + 1]
  var tried = Set<Step>()

  // The edges that have been seen come first, since most of the others cost a hopeless match.
  for round, evidence in Evidence.all {
    invariant are_rare(tried, code.walk(), graphs, needed)
    invariant every each in Evidence.all[..round] {
      has_tried(tried, each, code.walk(), sources, occurrences, graphs, max_vertices)
    }

    spec earlier = tried
    for done, position in sources {
      invariant are_rare(tried, code.walk(), graphs, needed)
      invariant every each in earlier { tried.has(each) }
      invariant has_tried(
        tried,
        evidence,
        code.walk(),
        sources[..done],
        occurrences,
        graphs,
        max_vertices,
      )

      spec before = tried
      source = occurrences[position]
      edges = source.embeddings.further_edges(code, graphs[source.graph], evidence)
      for edge in edges {
        invariant are_rare(tried, code.walk(), graphs, needed)
        invariant every each in before { tried.has(each) }
        invariant every each in edges {
          _rest.has(each) or tried.has(each) or not each.stays_within(max_vertices)
        }

        if not edge.stays_within(max_vertices) { continue }
        if tried.add(edge) and enough_can_gain(edge, code, order, occurrences, graphs, needed) {
          return true
        }
      }
    }
  }

  prove has_tried(tried, :seen, code.walk(), sources, occurrences, graphs, max_vertices)
  prove has_tried(tried, :plausible, code.walk(), sources, occurrences, graphs, max_vertices)
  prove every edge: Step {
    if code.walk().can_add(edge) and edge.stays_within(max_vertices) and not tried.has(edge) {
      support_of(grown(code.walk().shape(), edge), graphs) < needed
    }
  } by {
    prove count_at(sources, grown(code.walk().shape(), edge), occurrences, graphs) == 0
  }

  false
}

// The positions of the occurrences, starting with the one where it's easiest to rule out an edge.
fn easiest_first(occurrences: [Occurrence], graphs: [Adjacency]) -> List<Int> {
  claim result.size == occurrences.size and are_positions(result, occurrences)
  claim every shape: Outline {
    count_at(result, shape, occurrences, graphs) == count_with(shape, occurrences, graphs)
  }

  difficulties = occurrences.map(each => each.embeddings.difficulty(graphs[each.graph]))
  var order = List.filled_by(occurrences.size, position => position)
  order.sort_by(position => difficulties[position])
  order
}

// Whether at least `needed` of the occurrences at these positions can gain the edge.
fn enough_can_gain(
  edge: Step,
  code: Code,
  positions: [Int],
  occurrences: [Occurrence],
  graphs: [Adjacency],
  needed: Int,
) -> Bool {
  spec larger = grown(code.walk().shape(), edge)

  proved require are_occurrences(occurrences, code.walk().shape(), graphs)
  proved require code.walk().can_add(edge) and are_positions(positions, occurrences)
  claim result == (count_at(positions, larger, occurrences, graphs) >= needed)

  var count = 0
  for tried, position in positions {
    invariant count == count_at(positions[..tried], larger, occurrences, graphs)

    if count >= needed or count + positions.size - tried < needed { break }
    occurrence = occurrences[position]
    if occurrence.embeddings.can_gain(edge, code, graphs[occurrence.graph]) { count += 1 }
  }

  count >= needed
}
