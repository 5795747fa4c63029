// Why a graph contains a shape exactly when the graph's outline contains the shape's. A location
// pairs edges off one by one, and an embedding only counts them.
part of alphabet

// Those of the positions whose edge leads this way.
spec fn leading(positions: [Int], graph: Outline, way: Join) -> List<Int> {
  positions.filter(
    at => graph.edges.get(at) is some(edge) and edge.leads(way.from, way.to, way.link)
  )
}

proof fn counting_positions(graph: Outline, way: Join, size: Int) {
  require 0 <= size <= graph.edges.size
  claim leading(range_list(0, size), graph, way).size
    == graph.edges[..size].count(edge => edge.leads(way.from, way.to, way.link))

  if size > 0 { counting_positions(graph, way, size - 1) }
}

// Different positions name no more edges than there are, and if they name fewer, one is left over.
proof fn counting_used(graph: Outline, way: Join, used: [Int]) {
  require used.all_distinct(at => at)

  spec count = graph.edge_count(way.from, way.to, way.link)
  claim leading(used, graph, way).size <= count
  claim leading(used, graph, way).size == count
    or any at, edge in graph.edges { edge.leads(way.from, way.to, way.link) and not used.has(at) }

  all = leading(range_list(0, graph.edges.size), graph, way)
  some_of = leading(used, graph, way)
  counting_positions(graph, way, graph.edges.size)
  prove all.size == count
  prove every at in some_of { range_list(0, graph.edges.size)[at] == at }
  pigeonhole(some_of, at => at, all)
  if every at in all { used.has(at) } { pigeonhole(all, at => at, some_of) }
}

// The edges that stand for the shape's first ones lead each way as often as those do.
proof fn counting_matched(
  alphabet: Alphabet,
  graph: Graph,
  shape: Graph,
  vertices: [Int],
  edges: [Int],
  way: Join,
) {
  require alphabet.knows(graph), shape.has_all_ends(), vertices.size == shape.vertices.size
  require vertices.all_distinct(vertex => vertex), edges_match(shape, graph, vertices, edges)
  require edges.size <= shape.edges.size, 0 <= way.from < vertices.size, 0 <= way.to < vertices.size
  decreases edges.size

  spec moved = Join { ..way, from: vertices[way.from], to: vertices[way.to] }
  claim leading(edges, alphabet.outline_of(graph), moved).size
    == alphabet.outline_of(shape).edges[..edges.size]
      .count(edge => edge.leads(way.from, way.to, way.link))

  if edges.size > 0 {
    last = edges.size - 1
    counting_matched(alphabet, graph, shape, vertices, edges[..last], way)
  }
}

proof fn location_embeds(alphabet: Alphabet, graph: Graph, shape: Graph, place: Place) {
  require alphabet.knows(graph), shape.has_all_ends(), place.holds(shape, graph)
  claim Row { vertices: place.vertices }.embeds(
    alphabet.outline_of(shape),
    alphabet.outline_of(graph),
  )

  prove every from, start in place.vertices {
    every to, end in place.vertices {
      every link: Link {
        alphabet.outline_of(shape).edge_count(from, to, link)
          <= alphabet.outline_of(graph).edge_count(start, end, link)
      }
    }
  } by {
    counting_matched(alphabet, graph, shape, place.vertices, place.edges, Join { from, to, link })
    counting_used(alphabet.outline_of(graph), Join { from: start, to: end, link }, place.edges)
  }
}

// Finds an edge of the graph for each of the shape's that has none yet.
proof fn embedding_locates(alphabet: Alphabet, graph: Graph, shape: Graph, row: Row, edges: [Int]) {
  require alphabet.knows(graph), shape.has_all_ends()
  require row.embeds(alphabet.outline_of(shape), alphabet.outline_of(graph))
  require edges.size <= shape.edges.size, edges_match(shape, graph, row.vertices, edges)
  decreases shape.edges.size - edges.size
  claim contains(graph, shape)

  (part, whole) = (alphabet.outline_of(shape), alphabet.outline_of(graph))
  if edges.size == shape.edges.size { return }

  way = part.edges[edges.size]
  moved = Join { ..way, from: row.vertices[way.from], to: row.vertices[way.to] }
  counting_matched(alphabet, graph, shape, row.vertices, edges, way)
  counting_used(whole, moved, edges)
  prove leading(edges, whole, moved).size < part.edge_count(way.from, way.to, way.link)

  prove every at, edge in whole.edges {
    if edge.leads(moved.from, moved.to, way.link) and not edges.has(at) { contains(graph, shape) }
  } by {
    embedding_locates(alphabet, graph, shape, row, edges + [at])
  }
}

pub proof fn parts_are_known(alphabet: Alphabet, graph: Graph, shape: Graph) {
  require alphabet.knows(graph), contains(graph, shape)
  claim alphabet.knows(shape)
}

// Any numbered part of a graph is one that a caller could write.
pub proof fn part_can_be_written(alphabet: Alphabet, graph: Graph, part: Outline) {
  require alphabet.knows(graph), alphabet.outline_of(graph).contains(part), part.has_all_ends()
  claim any shape: Graph {
    alphabet.knows(shape) and alphabet.outline_of(shape).is_like(part)
  }

  whole = alphabet.outline_of(graph)
  outline.parts_are_no_larger(whole, part)
  outline.parts_have_no_inward_loop(whole, part)
  parts_have_texts(alphabet, graph, part)
  shape = Graph {
    vertices: part.labels.map(label => alphabet.texts.get(label) else ""),
    edges: part.edges.map(join => alphabet.written(join)),
  }

  prove alphabet.knows(shape)
  prove alphabet.outline_of(shape).labels == part.labels
  prove alphabet.outline_of(shape).is_like(part)
}

proof fn parts_have_texts(alphabet: Alphabet, graph: Graph, part: Outline) {
  require alphabet.knows(graph), alphabet.outline_of(graph).contains(part), part.has_all_ends()
  claim every label in part.labels { 0 <= label < alphabet.texts.size }
  claim every edge in part.edges { 0 <= edge.link.label < alphabet.texts.size }

  whole = alphabet.outline_of(graph)
  prove every row: Row {
    every edge in part.edges {
      if row.embeds(part, whole) { 0 <= edge.link.label < alphabet.texts.size }
    }
  } by {
    prove part.edge_count(edge.from, edge.to, edge.link) > 0
    prove whole.edge_count(row.vertices[edge.from], row.vertices[edge.to], edge.link) > 0
  }
}

// The edge that `join_of` would turn into this one. Its fallbacks are for joins that no graph has.
spec fn Alphabet.written(self, join: Join) -> Edge {
  if not (0 <= join.from <= Size.max_items() and 0 <= join.to <= Size.max_items()) {
    return Edge { from: 0, to: 0 }
  }

  label = @texts.get(join.link.label) else ""
  match join.link.heading {
    :undirected => Edge { from: join.from, to: join.to, label }
    :outward => Edge { from: join.from, to: join.to, label, is_directed: true }
    :inward => Edge { from: join.to, to: join.from, label, is_directed: true }
  }
}
