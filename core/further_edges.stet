// The edges that a code could gain in one graph. Unlike the steps that the search takes, these may
// leave any of its vertices, since a pattern needn't have grown from one that it contains.
//
// Each is written as a Step, to a new vertex or else from the later of its two ends.
part of embeddings

// Which edges to list. Between them, the two kinds have each one that the code can gain.
pub type Evidence =
  // A row has room for it.
  | seen
  // The rows are a sample, and its labels match an edge somewhere in the graph.
  | plausible

pub fn Embeddings.further_edges(
  self,
  code: Code,
  graph: Adjacency,
  evidence: Evidence,
) -> Set<Step> {
  var edges = Set<Step>()
  if evidence is :seen {
    for row in @rows.chunks(code.vertex_count()) { add_edges_from(row, code, graph, edit edges) }
  } else if @is_sample {
    for from in 0..code.vertex_count() {
      for vertex, label in graph.labels {
        if label == code.shape.labels[from] {
          add_plausible_edges(from, vertex, code, graph, edit edges)
        }
      }
    }
  }

  edges
}

// Adds the edges that one embedding has room for.
fn add_edges_from(row: [Vertex], code: Code, graph: Adjacency, edit edges: Set<Step>) {
  for from, vertex in row {
    for arc in graph.arcs[vertex] {
      to = row.find(arc.to) else row.size
      if to == row.size or (to <= from and code.shape.edge_count(from, to, arc.link) < arc.count) {
        edges.add(Step { from, to, link: arc.link, to_label: graph.labels[arc.to] })
      }
    }
  }
}

// Adds the edges that might leave the code's vertex `from`, if it were at the graph's `vertex`.
fn add_plausible_edges(
  from: Vertex,
  vertex: Vertex,
  code: Code,
  graph: Adjacency,
  edit edges: Set<Step>,
) {
  for arc in graph.arcs[vertex] {
    forward = Step { from, to: code.vertex_count(), link: arc.link, to_label: graph.labels[arc.to] }
    edges.add(forward)
    for to in 0..from + 1 {
      if code.shape.labels[to] == forward.to_label
          and code.shape.edge_count(from, to, arc.link) < arc.count {
        edges.add(Step { ..forward, to })
      }
    }
  }
}

// Whether the graph contains the code with this edge added.
pub fn Embeddings.can_gain(self, edge: Step, code: Code, graph: Adjacency) -> Bool {
  used = if edge.is_forward() { 0 } else { code.shape.edge_count(edge.from, edge.to, edge.link) }
  for row in @rows.chunks(code.vertex_count()) {
    for arc in graph.arcs[row[edge.from]] {
      if arc.link != edge.link or arc.count <= used { continue }
      if graph.labels[arc.to] != edge.to_label { continue }
      if edge.is_forward() and not row.has(arc.to) { return true }
      if row.get(edge.to) == arc.to { return true }
    }
  }

  if not @is_sample { return false }

  var larger = copy code.shape
  if edge.is_forward() { larger.add_vertex(edge.to_label) }
  larger.add_edge(edge.from, edge.to, edge.link)
  find_embedding(larger, graph) is not none
}
