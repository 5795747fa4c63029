// Graphs as callers write them and read them.

// Joins two vertices, which it names by their positions in the graph. They may be the same vertex,
// and any number of edges may join the same two.
pub data Edge { from: Int, to: Int, label: Text = "", is_directed: Bool = false }

// Each vertex is given by its label. A graph needn't be connected.
pub data Graph { vertices: List<Text>, edges: List<Edge> }

pub fn Graph.has_ends_of(self, edge: Edge) -> Bool {
  0 <= edge.from < @vertices.size and 0 <= edge.to < @vertices.size
}

pub spec fn Graph.has_all_ends(self) -> Bool {
  every edge in @edges { @has_ends_of(edge) }
}

// Each vertex after the first is joined to an earlier one, so the graph is connected.
pub spec fn Graph.is_connected_in_order(self) -> Bool {
  every vertex in 1..@vertices.size {
    any edge in @edges {
      max(edge.from, edge.to) == vertex and 0 <= min(edge.from, edge.to) < vertex
    }
  }
}

// Some of a graph's vertices.
pub spec data Group { vertices: List<Int> }

// Any group that no edge leaves has either all of the vertices or none.
pub spec fn Graph.is_connected(self) -> Bool {
  every group: Group {
    if group.is_cut_off_in(self) { group.has_all_or_none(@vertices.size) }
  }
}

pub spec fn Group.is_cut_off_in(self, graph: Graph) -> Bool {
  every edge in graph.edges { @vertices.has(edge.from) == @vertices.has(edge.to) }
}

pub spec fn Group.has_all_or_none(self, vertex_count: Int) -> Bool {
  every vertex in 0..vertex_count { @vertices.has(vertex) == @vertices.has(0) }
}

// The promise that every reported pattern is connected rests on this.
pub proof fn in_order_is_connected(graph: Graph) {
  require graph.is_connected_in_order()
  claim graph.is_connected()
}
