// What the proofs mean by a graph, and by one graph containing another. None of this ever runs.
import ./adjacency { Label, Link, Vertex }

// A graph with numbers for labels, and a plain list of edges.
pub spec data Outline { labels: List<Label>, edges: List<Join> }

// An edge, with `link` as it looks from `from`.
pub spec data Join { from: Vertex, to: Vertex, link: Link }

pub spec fn Join.leads(self, from: Vertex, to: Vertex, link: Link) -> Bool {
  (@from == from and @to == to and @link == link)
    or (from != to and @from == to and @to == from and @link == link.reversed())
}

pub spec fn Outline.edge_count(self, from: Vertex, to: Vertex, link: Link) -> Int {
  opaque

  claim result >= 0
  claim if result > 0 and @is_closed() { @has_vertex(from) and @has_vertex(to) }

  @edges.count(edge => edge.leads(from, to, link))
}

pub spec fn Outline.has_vertex(self, vertex: Vertex) -> Bool { 0 <= vertex < @labels.size }

// No edge leads to a vertex that isn't there.
pub spec fn Outline.is_closed(self) -> Bool {
  every edge in @edges { @has_vertex(edge.from) and @has_vertex(edge.to) }
}

pub spec fn Outline.with_edge(self, edge: Join) -> Outline {
  Outline { ..self, edges: @edges + [edge] }
}

// A graph's vertex for each of a shape's. Unlike a list in code, it has no limits to be proved.
pub spec data Row { vertices: List<Vertex> }

// No vertex stands for two, the labels match, and the graph has at least the shape's edges there.
pub spec fn Row.embeds(self, shape: Outline, graph: Outline) -> Bool {
  opaque

  claim if result { @vertices.size == shape.labels.size }

  @vertices.size == shape.labels.size
    and (every at, vertex in @vertices {
      graph.has_vertex(vertex) and graph.labels[vertex] == shape.labels[at]
    })
    and @vertices.all_distinct(vertex => vertex)
    and every from in 0..@vertices.size {
      every to in 0..@vertices.size {
        every link: Link {
          shape.edge_count(from, to, link) <= graph.edge_count(@vertices[from], @vertices[to], link)
        }
      }
    }
}

pub spec fn Outline.contains(self, shape: Outline) -> Bool {
  any row: Row { row.embeds(shape, self) }
}

pub proof fn adding_an_edge(graph: Outline, edge: Join) {
  claim every from: Vertex {
    every to: Vertex {
      every link: Link {
        graph.with_edge(edge).edge_count(from, to, link)
          == graph.edge_count(from, to, link) + Int(edge.leads(from, to, link))
      }
    }
  }
}

pub proof fn counts_from_either_end(graph: Outline, from: Vertex, to: Vertex, link: Link) {
  claim from == to
    or graph.edge_count(from, to, link) == graph.edge_count(to, from, link.reversed())
}
