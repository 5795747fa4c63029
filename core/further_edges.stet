// The edges that a code could gain in one graph. Unlike the steps that the search takes, these may
// leave any of its vertices, since a pattern needn't have grown from one that it contains.
//
// Each is written as a Step, to a new vertex or else from the later of its two ends.
part of embeddings

// Lists each edge that the code can gain within the vertex limit. If there's only a sample, and the
// embeddings are too many for `max_rows`, it also lists some that the code can't gain.
pub fn Embeddings.further_edges(
  self,
  code: Code,
  graph: Adjacency,
  max_vertices: Int,
  max_rows: Int,
) -> Set<Step> {
  proved require @are_of(code.walk().shape(), graph.outline())
  claim all_within(result, code, max_vertices)
  claim every edge: Step {
    if code.walk().can_gain(edge, graph.outline()) and edge.stays_within(max_vertices) {
      result.has(edge)
    }
  }

  proof walk.edges_have_room(code.walk(), graph.outline())
  if not @is_sample { return @seen_edges(code, graph, max_vertices) }
  all = Embeddings.listed(code, graph, max_rows)
    else return plausible_edges(code, graph, max_vertices)
  all.seen_edges(code, graph, max_vertices)
}

// The edges within the vertex limit that a row has room for.
pub fn Embeddings.seen_edges(self, code: Code, graph: Adjacency, max_vertices: Int) -> Set<Step> {
  proved require @are_of(code.walk().shape(), graph.outline())
  claim all_within(result, code, max_vertices)
  claim @is_sample or every move: Move {
    if move.adds_an_edge(code.walk(), graph.outline()) and move.step.stays_within(max_vertices) {
      result.has(move.step)
    }
  }

  proof chunks_are_rows(@rows, code.vertex_count())
  var edges = Set<Step>()
  for row in @rows.chunks(code.vertex_count()) {
    invariant all_within(edges, code, max_vertices)
    invariant every vertices in _rest.remaining() {
      Row { vertices }.embeds(code.walk().shape(), graph.outline())
    }

    invariant @is_sample or every move: Move {
      if move.adds_an_edge(code.walk(), graph.outline()) and move.step.stays_within(max_vertices) {
        edges.has(move.step) or _rest.remaining().has(move.row.vertices)
      }
    }

    add_edges_from(row, code, graph, edit edges, max_vertices)
  }

  edges
}

// Adds the edges that one embedding has room for.
fn add_edges_from(
  row: [Vertex],
  code: Code,
  graph: Adjacency,
  edit edges: Set<Step>,
  max_vertices: Int,
) {
  proved require Row { vertices: row }.embeds(code.walk().shape(), graph.outline())
  claim has_added_edges(old edges, edges, code, max_vertices)
  claim every move: Move {
    if move.adds_an_edge(code.walk(), graph.outline())
        and move.row.vertices == row
        and move.step.stays_within(max_vertices) {
      edges.has(move.step)
    }
  }

  proof unfold Row { vertices: row }.embeds(code.walk().shape(), graph.outline())
  for from, vertex in row {
    invariant every move: Move {
      if move.adds_an_edge(code.walk(), graph.outline())
          and move.row.vertices == row
          and move.step.stays_within(max_vertices)
          and move.step.from < from {
        edges.has(move.step)
      }
    }

    spec before = edges
    for seen, arc in graph.arcs[vertex] {
      invariant has_added_edges(before, edges, code, max_vertices)
      invariant every move: Move {
        if move.adds_an_edge(code.walk(), graph.outline())
            and move.row.vertices == row
            and move.step.stays_within(max_vertices)
            and move.step.from == from
            and follows_any(move, graph.arcs[vertex][..seen]) {
          edges.has(move.step)
        }
      }

      to = row.find(arc.to) else row.size
      if to >= max_vertices { continue }
      if to == row.size or (to <= from and code.shape.edge_count(from, to, arc.link) < arc.count) {
        edges.add(Step { from, to, link: arc.link, to_label: graph.labels[arc.to] })
      }
    }
  }
}

// What may be used to show that a code can gain an edge.
pub type Evidence =
  // This is quick, but a sample may miss the edge.
  | rows
  | rows_or_match

// Whether the evidence shows that the graph contains the code with this edge added.
pub fn Embeddings.can_gain(
  self,
  edge: Step,
  code: Code,
  graph: Adjacency,
  evidence: Evidence,
) -> Bool {
  spec shape = code.walk().shape()

  proved require @are_of(shape, graph.outline()) and code.walk().can_add(edge)
  claim if result or evidence is :rows_or_match {
    result == graph.outline().contains(grown(shape, edge))
  }

  proof chunks_are_rows(@rows, code.vertex_count())
  proof embeddings_shrink(code.walk(), edge, graph.outline())
  used = code.shape.edge_count(edge.from, edge.to, edge.link)
  for row in @rows.chunks(code.vertex_count()) {
    invariant every vertices in _rest.remaining() {
      Row { vertices }.embeds(shape, graph.outline())
    }

    invariant @is_sample or every each: Row {
      if each.embeds(grown(shape, edge), graph.outline()) {
        _rest.remaining().has(row_before(each, edge).vertices)
      }
    }

    for done, arc in graph.arcs[row[edge.from]] {
      invariant every each in graph.arcs[row[edge.from]][..done] {
        each.link != edge.link
          or not has_room(Row { vertices: row }, shape, graph.outline(), edge, each.to)
      }

      proof embedding_grows(code.walk(), edge, graph.outline(), Row { vertices: row }, arc.to)
      if arc.link != edge.link or arc.count <= used { continue }
      if graph.labels[arc.to] != edge.to_label { continue }
      if edge.is_forward() and not row.has(arc.to) { return true }
      if row.get(edge.to) == arc.to { return true }
    }
  }

  if not @is_sample or evidence is :rows { return false }

  var larger = copy code.shape
  if edge.is_forward() { larger.add_vertex(edge.to_label) }
  larger.add_edge(edge.from, edge.to, edge.link)
  find_embedding(larger, graph) is not none
}
