// Decides which of the frequent patterns are reported. Whether one is closed or maximal is told
// from its own occurrences alone, so the search needn't remember any pattern, or wait for a later
// one.
//
// Only patterns with one more edge are tried. Any that's larger still contains one of those, which
// is then in all of its graphs, and has no more vertices.
part of search

// Which patterns to report. A larger pattern is one with more edges that's connected, meets the
// minimum and is within the size limit and the vertex limit.
pub type Report =
  | all
  // Leaves a pattern out if a larger one contains it, and is in exactly the same graphs.
  | closed
  // Leaves a pattern out if any larger one contains it.
  | maximal

// The shape is to be left out for one that has one more edge, if the size limit allows that one.
pub spec fn is_outgrown(walk: Walk, graphs: [Adjacency], settings: Settings) -> Bool {
  opaque

  match settings.report {
    :all => false
    :closed => grows_in(walk, graphs, support_of(walk.shape(), graphs), settings.max_vertices)
    :maximal => grows_in(walk, graphs, settings.min_support, settings.max_vertices)
  }
}

pub spec fn grows_in(walk: Walk, graphs: [Adjacency], needed: Int, max_vertices: Int) -> Bool {
  any edge: Step {
    walk.can_add(edge)
      and edge.stays_within(max_vertices)
      and support_of(grown(walk.shape(), edge), graphs) >= needed
  }
}

// What to report of a frequent code, or none if it's to be left out.
fn Search.finding(self, code: Code, occurrences: [Occurrence]) -> Found? {
  spec outgrown = is_outgrown(code.walk(), @graphs, @settings)

  proved require are_occurrences(occurrences, code.walk().shape(), @graphs)
  proved require occurrences.size >= @settings.min_support and has_rising_graphs(occurrences)
  proved require code.vertex_count() <= @settings.max_vertices
  claim (result is none)
    == (code.steps.size < @settings.min_edges
      or (outgrown and code.steps.size < @settings.max_edges))
  claim if result is some(found) {
    identical(found.code, code)
      and found.graphs == occurrences.map(occurrence => occurrence.graph)
      and found.graphs.size == support_of(code.walk().shape(), @graphs)
      and found.is_cut_short == outgrown
  }

  proof counting_occurrences(code.walk().shape(), @graphs, occurrences, @graphs.size)
  if code.steps.size < @settings.min_edges { return none }
  has_larger = @is_outgrown(code, occurrences)
  if has_larger and code.steps.size < @settings.max_edges { return none }

  Found {
    code,
    graphs: occurrences.map(occurrence => occurrence.graph),
    example: occurrences[0].embeddings.first(code),
    is_cut_short: has_larger,
  }
}

// Whether the code would be left out for a larger one, if the size limit allowed that.
fn Search.is_outgrown(self, code: Code, occurrences: [Occurrence]) -> Bool {
  proved require are_occurrences(occurrences, code.walk().shape(), @graphs)
  proved require occurrences.size >= @settings.min_support and has_rising_graphs(occurrences)
  proved require code.vertex_count() <= @settings.max_vertices
  claim result == is_outgrown(code.walk(), @graphs, @settings)

  proof counting_occurrences(code.walk().shape(), @graphs, occurrences, @graphs.size)
  match @settings.report {
    :all => false
    :closed => @can_grow(code, occurrences, occurrences.size)
    :maximal => @can_grow(code, occurrences, @settings.min_support)
  }
}

// Whether the code can gain an edge, and still be in `needed` graphs and within the vertex limit.
fn Search.can_grow(self, code: Code, occurrences: [Occurrence], needed: Int) -> Bool {
  proved require are_occurrences(occurrences, code.walk().shape(), @graphs)
  proved require 1 <= needed <= occurrences.size and has_rising_graphs(occurrences)
  proved require code.vertex_count() <= @settings.max_vertices
  claim result == grows_in(code.walk(), @graphs, needed, @settings.max_vertices)

  order = easiest_first(occurrences, @graphs)
  prove every edge: Step {
    if code.walk().can_add(edge) {
      support_of(grown(code.walk().shape(), edge), @graphs)
        == count_at(order, grown(code.walk().shape(), edge), occurrences, @graphs)
    }
  } by {
    support_with_edge(code.walk(), edge, @graphs, occurrences)
  }

  // Most codes can grow by an edge that's in plain sight.
  first = occurrences[order[0]]
  scope = Scope.of_further_edges(code, @settings.max_vertices)
  var seen = Set<Step>()
  first.embeddings.find_seen_edges(scope, code, @graphs[first.graph], edit seen)
  for edge in seen {
    if enough_can_gain(edge, code, order, occurrences, @graphs, needed, :rows) { return true }
  }

  @can_grow_by_any_edge(scope, code, order, occurrences, needed)
}

// The positions of the occurrences, starting with the one where it's easiest to rule out an edge.
fn easiest_first(occurrences: [Occurrence], graphs: [Adjacency]) -> List<Int> {
  claim result.size == occurrences.size and are_positions(result, occurrences)
  claim every shape: Outline {
    count_at(result, shape, occurrences, graphs) == count_with(shape, occurrences, graphs)
  }

  difficulties = occurrences.map(each => each.embeddings.difficulty(graphs[each.graph]))
  var order = List.filled_by(occurrences.size, position => position)
  order.sort_by(position => difficulties[position])
  order
}

// Gathers the edges that each graph offers, and then looks for one only where it might be. So an
// edge that few graphs offer costs only a few matches, however many graphs there are.
fn Search.can_grow_by_any_edge(
  self,
  scope: Scope,
  code: Code,
  order: [Int],
  occurrences: [Occurrence],
  needed: Int,
) -> Bool {
  proved require are_occurrences(occurrences, code.walk().shape(), @graphs)
  proved require 1 <= needed <= order.size and are_positions(order, occurrences)
  proved require scope.is_for(code.walk())
  claim result == any edge: Step {
    scope.has(edge, code.walk())
      and count_at(order, grown(code.walk().shape(), edge), occurrences, @graphs) >= needed
  }

  // An edge that's in none of the sources is in too few graphs.
  (sources, others) = (order[..order.size - needed + 1], order[order.size - needed + 1..])
  var offers = Offers {}
  for done, position in sources {
    invariant offers.are_from(sources[..done], scope, code, occurrences, @graphs)

    source = occurrences[position]
    max_rows = @listing.max_rows_for_further_edges(offers.back_edges)
    edges = source.embeddings.further_edges(scope, code, @graphs[source.graph], max_rows)
    offers.add(edges, position)

    for edge in edges {
      positions = offers.positions_by_edge.get(edge) else panic("the edge was just offered")
      if is_time_to_try(positions.size, needed)
          and enough_can_gain(edge, code, positions, occurrences, @graphs, needed) {
        return true
      }
    }
  }

  // The others come first, since they haven't offered the edge and are the likeliest to lack it.
  for edge, positions in offers.positions_by_edge {
    if enough_can_gain(edge, code, others + positions, occurrences, @graphs, needed) { return true }
  }

  false
}

// Whether the evidence shows that at least `needed` of the occurrences at these positions can gain
// the edge.
fn enough_can_gain(
  edge: Step,
  code: Code,
  positions: [Int],
  occurrences: [Occurrence],
  graphs: [Adjacency],
  needed: Int,
  evidence: Evidence = :rows_or_match,
) -> Bool {
  spec larger = grown(code.walk().shape(), edge)

  proved require are_occurrences(occurrences, code.walk().shape(), graphs)
  proved require code.walk().can_add(edge) and are_positions(positions, occurrences)
  claim if result or evidence is :rows_or_match {
    result == (count_at(positions, larger, occurrences, graphs) >= needed)
  }

  var count = 0
  for tried, position in positions {
    invariant count <= count_at(positions[..tried], larger, occurrences, graphs)
    invariant evidence is :rows
      or count == count_at(positions[..tried], larger, occurrences, graphs)

    if count >= needed or count + positions.size - tried < needed { break }
    occurrence = occurrences[position]
    if occurrence.embeddings.can_gain(edge, code, graphs[occurrence.graph], evidence) { count += 1 }
  }

  count >= needed
}
