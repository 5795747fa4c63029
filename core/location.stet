// Says where a shape is in one of the caller's graphs.
import ./labeled { Edge, Graph }

pub data Location {
  // The graph's position in the collection.
  graph: Int,
  // For each vertex of the shape, its position in that graph's vertices.
  vertices: List<Int>,
  // For each edge of the shape, its position in that graph's edges.
  edges: List<Int>,
}

// Finds a shape's edges, given where its vertices are. This reads the caller's own graph and none
// of the search's state, so it also stops a wrong example from ever being reported.
pub fn locate(shape: Graph, graphs: [Graph], position: Int, take vertices: List<Int>) -> Location {
  graph = graphs[position]
  if not has_vertices_at(graph, shape, vertices) { panic("an example has its shape's vertices") }

  var edges = List<Int>()
  for wanted in shape.edges {
    edges.push(
      find_unused(graph.edges, edges, moved(wanted, vertices))
        else panic("an example has its shape's edges")
    )
  }

  Location { graph: position, vertices, edges }
}

fn has_vertices_at(graph: Graph, shape: Graph, vertices: [Int]) -> Bool {
  if vertices.size != shape.vertices.size { return false }
  for at, vertex in vertices {
    if graph.vertices[vertex] != shape.vertices[at] or vertices[..at].has(vertex) { return false }
  }

  true
}

fn moved(edge: Edge, vertices: [Int]) -> Edge {
  Edge { ..edge, from: vertices[edge.from], to: vertices[edge.to] }
}

fn find_unused(edges: [Edge], used: [Int], wanted: Edge) -> Int? {
  for at, edge in edges {
    if is_alike(edge, wanted) and not used.has(at) { return at }
  }

  none
}

fn is_alike(a: Edge, b: Edge) -> Bool {
  has_same_ends =
    (a.from, a.to) == (b.from, b.to) or (not a.is_directed and (a.from, a.to) == (b.to, b.from))
  has_same_ends and a.is_directed == b.is_directed and a.label == b.label
}
