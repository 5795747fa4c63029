// A slow miner that's written from the spec, and calls nothing of the package's. It tries every set
// of edges in every graph, and tells shapes apart by trying every numbering of their vertices.
import gspan { Edge, Graph, Options, Pattern }

// Two graphs are the same shape with the same labels exactly when their keys are equal.
type ShapeKey = (List<Text>, List<EdgeKey>)
type EdgeKey = (Int, Int, Text, Bool)

// Checks all that the spec says of a search's patterns.
pub fn expect_right(patterns: [Pattern], graphs: [Graph], options: Options) {
  var reported = Map<ShapeKey, List<Int>>()
  for pattern in patterns {
    key = key_of(pattern.shape, List.filled_by(pattern.shape.vertices.size, vertex => vertex))
    expect not reported.has(key)
    reported[key] = pattern.graphs
    expect pattern.support() == pattern.graphs.size
    expect pattern.example.graph == pattern.graphs[0]
    expect_example_in(graphs[pattern.example.graph], pattern)
  }

  expect reported == wanted_shapes(graphs, options)

  one_higher = wanted_shapes(graphs, Options { ..options, max_edges: options.max_edges + 1 })
  expect patterns.map(pattern => pattern.is_cut_short)
    == reported.map((key, _) => not one_higher.has(key))
}

fn expect_example_in(graph: Graph, pattern: Pattern) {
  example = pattern.example
  expect Set.of(example.vertices).size == example.vertices.size
  expect Set.of(example.edges).size == example.edges.size
  expect example.vertices.map(vertex => graph.vertices[vertex]) == pattern.shape.vertices
  expect example.edges.map(at => edge_key(graph.edges[at], vertex => vertex))
    == pattern.shape.edges.map(edge => edge_key(edge, vertex => example.vertices[vertex]))
}

// Goes through all the smaller parts of each frequent shape, and drops those that it makes
// needless.
fn wanted_shapes(graphs: [Graph], options: Options) -> Map<ShapeKey, List<Int>> {
  var frequent = frequent_shapes(graphs, options.min_support, options.max_edges)
  frequent.retain(((vertices, _), _) => vertices.size <= options.max_vertices)
  var wanted = copy frequent
  wanted.retain(((_, edges), _) => edges.size >= options.min_edges)
  if options.report is :all { return wanted }

  for key, positions in frequent {
    larger = shape_of(key)
    for part, _ in frequent_shapes([larger], 1, larger.edges.size - 1) {
      if options.report is :maximal or frequent.get(part) == positions { wanted.swap_remove(part) }
    }
  }

  wanted
}

fn shape_of(key: ShapeKey) -> Graph {
  edges = key.1.map(((from, to, label, is_directed)) => Edge { from, to, label, is_directed })
  Graph { vertices: key.0, edges }
}

fn frequent_shapes(graphs: [Graph], min_support: Int, max_edges: Int) -> Map<ShapeKey, List<Int>> {
  var shapes = Map<ShapeKey, List<Int>>()
  for position, graph in graphs {
    for edges in subsets(graph.edges, max_edges) {
      vertices = connected_vertices(edges) else continue
      key = key_of(Graph { vertices: graph.vertices, edges }, vertices)
      shapes.get_or_insert(key, []).push_unique(position)
    }
  }

  shapes.retain((_, positions) => positions.size >= min_support)
  shapes
}

fn subsets(edges: [Edge], max_size: Int) -> List<List<Edge>> {
  var all: List<List<Edge>> = [[]]
  for edge in edges {
    all.append(all.filter(subset => subset.size < max_size).map(subset => subset + [edge]))
  }

  all
}

// The vertices that the edges touch, or none unless the edges are all in one piece.
fn connected_vertices(edges: [Edge]) -> List<Int>? {
  var reached: List<Int> = [(try edges.first()).from]
  for _ in edges {
    for edge in edges {
      if reached.has(edge.from) { reached.push_unique(edge.to) }
      if reached.has(edge.to) { reached.push_unique(edge.from) }
    }
  }

  if edges.all(edge => reached.has(edge.from)) { reached } else { none }
}

// The key of the shape that has the graph's edges, and just these of its vertices.
fn key_of(graph: Graph, vertices: [Int]) -> ShapeKey {
  keys = orders_of(vertices).map(order => {
    edges = graph.edges.map(edge => edge_key(edge, vertex => position_in(order, vertex)))
    (order.map(vertex => graph.vertices[vertex]), edges.sorted())
  })

  keys.min() else panic("there's always an order")
}

fn position_in(order: [Int], vertex: Int) -> Int {
  order.find(vertex) else panic("an order has both ends of each edge")
}

fn edge_key(edge: Edge, renumber: fn(Int) -> Int) -> EdgeKey {
  (from, to) = (renumber(edge.from), renumber(edge.to))
  if edge.is_directed {
    (from, to, edge.label, true)
  } else {
    (min(from, to), max(from, to), edge.label, false)
  }
}

fn orders_of(vertices: [Int]) -> List<List<Int>> {
  if vertices.is_empty() { return [[]] }
  vertices.flat_map(
    last => orders_of(vertices.filter(other => other != last)).map(order => order + [last])
  )
}
