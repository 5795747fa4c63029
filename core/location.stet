// Says where a shape is in one of the caller's graphs.
import ./labeled { Edge, Graph }

pub data Location {
  // The graph's position in the collection.
  graph: Int,
  // For each vertex of the shape, its position in that graph's vertices.
  vertices: List<Int>,
  // For each edge of the shape, its position in that graph's edges.
  edges: List<Int>,
}

// Finds a shape's edges, given where its vertices are. This reads the caller's own graph and none
// of the search's state, so it also stops a wrong example from ever being reported.
pub fn locate(shape: Graph, graphs: [Graph], position: Int, take vertices: List<Int>) -> Location {
  claim result.graph == position and result.holds(shape, graphs)

  graph = graphs[position]
  if not has_vertices_at(graph, shape, vertices) { panic("an example has its shape's vertices") }

  var edges = List<Int>()
  for wanted in shape.edges {
    edges.push(
      find_unused(graph.edges, edges, moved(wanted, vertices))
        else panic("an example has its shape's edges")
    )
  }

  Location { graph: position, vertices, edges }
}

fn has_vertices_at(graph: Graph, shape: Graph, vertices: [Int]) -> Bool {
  if vertices.size != shape.vertices.size { return false }
  for at, vertex in vertices {
    if graph.vertices[vertex] != shape.vertices[at] or vertices[..at].has(vertex) { return false }
  }

  true
}

fn moved(edge: Edge, vertices: [Int]) -> Edge {
  Edge { ..edge, from: vertices[edge.from], to: vertices[edge.to] }
}

fn find_unused(edges: [Edge], used: [Int], wanted: Edge) -> Int? {
  for at, edge in edges {
    if is_alike(edge, wanted) and not used.has(at) { return at }
  }

  none
}

fn is_alike(a: Edge, b: Edge) -> Bool {
  has_same_ends =
    (a.from, a.to) == (b.from, b.to) or (not a.is_directed and (a.from, a.to) == (b.to, b.from))
  has_same_ends and a.is_directed == b.is_directed and a.label == b.label
}

// Whoever looks at this location finds the shape, with no vertex or edge standing for two.
pub spec fn Location.holds(self, shape: Graph, graphs: [Graph]) -> Bool {
  0 <= @graph < graphs.size
    and Place { vertices: @vertices, edges: @edges }.holds(shape, graphs[@graph])
}

// Where a shape is in one graph. Unlike a Location's, its lists have no limits to be proved.
pub spec data Place { vertices: List<Int>, edges: List<Int> }

pub spec fn Place.holds(self, shape: Graph, graph: Graph) -> Bool {
  @vertices.size == shape.vertices.size
    and @edges.size == shape.edges.size
    and vertices_match(shape, graph, @vertices)
    and edges_match(shape, graph, @vertices, @edges)
}

// What "contains" means in the package's claims.
pub spec fn contains(graph: Graph, shape: Graph) -> Bool {
  opaque

  claim if result { shape.has_all_ends() }

  any place: Place { place.holds(shape, graph) }
}

spec fn vertices_match(shape: Graph, graph: Graph, vertices: [Int]) -> Bool {
  all_differ(vertices) and every at, vertex in vertices {
    at < shape.vertices.size
      and 0 <= vertex < graph.vertices.size
      and graph.vertices[vertex] == shape.vertices[at]
  }
}

pub spec fn edges_match(shape: Graph, graph: Graph, vertices: [Int], edges: [Int]) -> Bool {
  all_differ(edges) and every at, edge in edges {
    at < shape.edges.size
      and 0 <= edge < graph.edges.size
      and stands_for(graph.edges[edge], shape.edges[at], vertices)
  }
}

spec fn stands_for(edge: Edge, wanted: Edge, vertices: [Int]) -> Bool {
  from = vertices.get(wanted.from) else return false
  to = vertices.get(wanted.to) else return false
  is_same_way = edge.from == from and edge.to == to
  is_other_way = edge.from == to and edge.to == from
  edge.label == wanted.label
    and edge.is_directed == wanted.is_directed
    and (is_same_way or (is_other_way and not edge.is_directed))
}

spec fn all_differ(numbers: [Int]) -> Bool {
  every later in 0..numbers.size {
    every earlier in 0..later { numbers[earlier] != numbers[later] }
  }
}
