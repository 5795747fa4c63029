// Finds identical parts of a graph, such as two lanes of a workflow, that can trade places.
import ./adjacency { Adjacency, Arc, Vertex }
import ./outline { Row }

// Returns where each vertex goes when `a` and `b` trade places, along with whatever hangs from
// them, if that leaves the graph as it was. It never takes a guess back, so that it's always quick.
// That means that it can miss a swap, and none doesn't show that the two vertices differ.
pub fn find_swap(graph: Adjacency, a: Vertex, b: Vertex) -> List<Vertex>? {
  claim if result is some(vertices) {
    Row { vertices }.embeds(graph.outline(), graph.outline()) and vertices.get(a) == b
  }

  places = try guess_swap(graph, a, b)
  if places[a] == b and is_swap(graph, places) { places } else { none }
}

// Works outward from the two vertices, and pairs off the neighbors that they don't share.
fn guess_swap(graph: Adjacency, a: Vertex, b: Vertex) -> List<Vertex>? {
  if not look_alike(graph, a, b) { return none }

  var places = List.filled_by(graph.labels.size, vertex => vertex), moved: List<Vertex> = [a]
  places.swap(a, b)
  while moved.pop() is some(vertex) {
    partner = places[vertex]
    for arc in graph.arcs[vertex] {
      if places[arc.to] != arc.to or graph.arcs[partner].has(arc) { continue }
      other = try graph.arcs[partner].first_where(each => {
        each == Arc { ..arc, to: each.to }
          and places[each.to] == each.to
          and look_alike(graph, arc.to, each.to)
          and not graph.arcs[vertex].has(each)
      })

      places.swap(arc.to, other.to)
      moved.push(arc.to)
    }
  }

  places
}

fn look_alike(graph: Adjacency, a: Vertex, b: Vertex) -> Bool {
  graph.labels[a] == graph.labels[b] and graph.arcs[a].size == graph.arcs[b].size
}

// Whether the vertices only trade places in pairs, and every label and edge lands on one like it.
fn is_swap(graph: Adjacency, places: [Vertex]) -> Bool {
  claim if result {
    Row { vertices: places }.embeds(graph.outline(), graph.outline())
  }

  if places.size != graph.labels.size { return false }
  for vertex, place in places {
    if places[place] != vertex or graph.labels[place] != graph.labels[vertex] { return false }
    if graph.arcs[vertex].any(
      arc => graph.edge_count(place, places[arc.to], arc.link) < arc.count
    ) {
      return false
    }
  }

  true
}
