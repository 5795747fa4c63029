// What the proofs mean by a graph, and by one graph containing another. None of this ever runs.
import ./adjacency { Label, Link, Vertex }
import ./labeled { Group }

// A graph with numbers for labels, and a plain list of edges.
pub spec data Outline { labels: List<Label>, edges: List<Join> }

// An edge, with `link` as it looks from `from`.
pub spec data Join { from: Vertex, to: Vertex, link: Link }

pub spec fn Join.leads(self, from: Vertex, to: Vertex, link: Link) -> Bool {
  (@from == from and @to == to and @link == link)
    or (from != to and @from == to and @to == from and @link == link.reversed())
}

pub spec fn Outline.edge_count(self, from: Vertex, to: Vertex, link: Link) -> Int {
  opaque

  claim result >= 0
  claim if result > 0 and @has_all_ends() { @has_vertex(from) and @has_vertex(to) }

  @edges.count(edge => edge.leads(from, to, link))
}

pub spec fn Outline.has_vertex(self, vertex: Vertex) -> Bool { 0 <= vertex < @labels.size }

// No edge leads to a vertex that isn't there.
pub spec fn Outline.has_all_ends(self) -> Bool {
  every edge in @edges { @has_vertex(edge.from) and @has_vertex(edge.to) }
}

pub spec fn Outline.with_edge(self, edge: Join) -> Outline {
  Outline { ..self, edges: @edges + [edge] }
}

// A graph's vertex for each of a shape's. Unlike a list in code, it has no limits to be proved.
pub spec data Row { vertices: List<Vertex> }

// No vertex stands for two, the labels match, and the graph has at least the shape's edges there.
pub spec fn Row.embeds(self, shape: Outline, graph: Outline) -> Bool {
  opaque

  claim if result { @vertices.size == shape.labels.size }

  @vertices.size == shape.labels.size
    and (every at, vertex in @vertices {
      graph.has_vertex(vertex) and graph.labels[vertex] == shape.labels[at]
    })
    and @vertices.all_distinct(vertex => vertex)
    and every from in 0..@vertices.size {
      every to in 0..@vertices.size {
        every link: Link {
          shape.edge_count(from, to, link) <= graph.edge_count(@vertices[from], @vertices[to], link)
        }
      }
    }
}

pub spec fn Outline.contains(self, shape: Outline) -> Bool {
  any row: Row { row.embeds(shape, self) }
}

pub spec fn Outline.is_connected(self) -> Bool {
  every group: Group {
    if @is_cut_off(group) { group.has_all_or_none(@labels.size) }
  }
}

pub spec fn Outline.is_cut_off(self, group: Group) -> Bool {
  every edge in @edges { group.vertices.has(edge.from) == group.vertices.has(edge.to) }
}

// A directed loop is always written as leaving its vertex.
pub spec fn Outline.has_no_inward_loop(self) -> Bool {
  every edge in @edges { edge.from != edge.to or edge.link.heading != :inward }
}

// They differ only in which end some edges are written from.
pub spec fn Outline.is_like(self, other: Outline) -> Bool {
  @labels == other.labels
    and @edges.size == other.edges.size
    and every at, edge in other.edges { @edges[at].leads(edge.from, edge.to, edge.link) }
}

pub proof fn adding_an_edge(graph: Outline, edge: Join) {
  claim every from: Vertex {
    every to: Vertex {
      every link: Link {
        graph.with_edge(edge).edge_count(from, to, link)
          == graph.edge_count(from, to, link) + Int(edge.leads(from, to, link))
      }
    }
  }
}

pub proof fn counts_from_either_end(graph: Outline, from: Vertex, to: Vertex, link: Link) {
  claim from == to
    or graph.edge_count(from, to, link) == graph.edge_count(to, from, link.reversed())
}

pub proof fn contains_its_like(a: Outline, b: Outline) {
  require a.is_like(b)
  claim a.contains(b) and b.contains(a)

  prove every from in 0..a.labels.size {
    every to in 0..a.labels.size {
      every link: Link { a.edge_count(from, to, link) == b.edge_count(from, to, link) }
    }
  } by {
    counts_like(a.edges, b.edges, from, to, link)
  }

  row = Row { vertices: range_list(0, a.labels.size) }
  prove row.embeds(a, b) and row.embeds(b, a)
}

proof fn counts_like(a: [Join], b: [Join], from: Vertex, to: Vertex, link: Link) {
  require a.size == b.size and every at, edge in b { a[at].leads(edge.from, edge.to, edge.link) }
  claim a.count(edge => edge.leads(from, to, link)) == b.count(edge => edge.leads(from, to, link))

  if a.size > 0 { counts_like(a[1..], b[1..], from, to, link) }
}

pub proof fn containment_is_transitive(whole: Outline, middle: Outline, part: Outline) {
  claim if whole.contains(middle) and middle.contains(part) { whole.contains(part) }

  prove every outer: Row {
    every inner: Row {
      if outer.embeds(middle, whole) and inner.embeds(part, middle) { whole.contains(part) }
    }
  } by {
    prove Row { vertices: inner.vertices.map(vertex => outer.vertices[vertex]) }.embeds(part, whole)
  }
}

pub proof fn parts_have_no_inward_loop(whole: Outline, part: Outline) {
  require whole.contains(part), whole.has_no_inward_loop(), part.has_all_ends()
  claim part.has_no_inward_loop()

  prove every row: Row {
    every edge in part.edges {
      if row.embeds(part, whole) and edge.from == edge.to { edge.link.heading != :inward }
    }
  } by {
    prove part.edge_count(edge.from, edge.to, edge.link) > 0
  }
}

pub proof fn parts_are_no_larger(whole: Outline, part: Outline) {
  require whole.contains(part), part.has_all_ends()
  claim part.labels.size <= whole.labels.size and part.edges.size <= whole.edges.size

  prove every row: Row {
    if row.embeds(part, whole) {
      part.labels.size <= whole.labels.size and part.edges.size <= whole.edges.size
    }
  } by {
    pigeonhole_in_range(row.vertices, vertex => vertex, 0, whole.labels.size)
    embedding_needs_edges(row, part, whole)
  }
}

// Takes an edge out of the part, and one like it out of the whole, until the part has none.
proof fn embedding_needs_edges(row: Row, part: Outline, whole: Outline) {
  require row.embeds(part, whole), part.has_all_ends()
  decreases part.edges.size
  claim part.edges.size <= whole.edges.size

  if part.edges.first() is some(edge) {
    unfold row.embeds(part, whole)
    (from, to) = (row.vertices[edge.from], row.vertices[edge.to])
    prove part.edge_count(edge.from, edge.to, edge.link) > 0
    at = whole.edges.find_where(each => each.leads(from, to, edge.link)) else -1
    removing_an_edge(part, 0)
    removing_an_edge(whole, at)

    // The two edges that were taken out stand for each other, so the row still embeds the rest.
    prove every a, start in row.vertices {
      every b, end in row.vertices {
        every link: Link {
          edge.leads(a, b, link) == whole.edges[at].leads(start, end, link)
        }
      }
    }

    embedding_needs_edges(row, part.without_edge(0), whole.without_edge(at))
  }
}

spec fn Outline.without_edge(self, at: Int) -> Outline {
  require 0 <= at < @edges.size

  Outline { ..self, edges: @edges.without(at) }
}

proof fn removing_an_edge(graph: Outline, at: Int) {
  require 0 <= at < graph.edges.size
  claim every from in 0..graph.labels.size {
    every to in 0..graph.labels.size {
      every link: Link {
        graph.without_edge(at).edge_count(from, to, link)
          == graph.edge_count(from, to, link) - Int(graph.edges[at].leads(from, to, link))
      }
    }
  }
}
