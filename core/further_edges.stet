// Finds out whether a code can gain an edge in one graph, without making the larger code or keeping
// its embeddings. So it works for further edges, which no code could take as its next step.
part of embeddings

// The edges that `find_edges` gives. In place of a sample it uses a full list, if `max_rows` leaves
// room for one, and then it gives none that the code can't gain.
pub fn Embeddings.further_edges(
  self,
  scope: Scope,
  code: Code,
  graph: Adjacency,
  max_rows: Int,
) -> Set<Step> {
  proved require @are_of(code.walk().shape(), graph.outline()) and scope.is_for(code.walk())
  claim all_within(result, scope, code)
  claim every edge: Step {
    if scope.has(edge, code.walk()) and code.walk().can_gain(edge, graph.outline()) {
      result.has(edge)
    }
  }

  var edges = Set<Step>()
  if @is_sample and Embeddings.listed(code, graph, max_rows) is some(all) {
    all.find_edges(scope, code, graph, edit edges)
  } else {
    @find_edges(scope, code, graph, edit edges)
  }

  edges
}

// What may be used to show that a code can gain an edge.
pub type Evidence =
  // This is quick, but a sample may miss the edge.
  | rows
  | rows_or_match

// Whether the evidence shows that the graph contains the code with this edge added.
pub fn Embeddings.can_gain(
  self,
  edge: Step,
  code: Code,
  graph: Adjacency,
  evidence: Evidence,
) -> Bool {
  spec shape = code.walk().shape()

  proved require @are_of(shape, graph.outline()) and code.walk().can_add(edge)
  claim if result or evidence is :rows_or_match {
    result == graph.outline().contains(grown(shape, edge))
  }

  proof chunks_are_rows(@rows, code.vertex_count())
  proof embeddings_shrink(code.walk(), edge, graph.outline())
  used = code.shape.edge_count(edge.from, edge.to, edge.link)
  for row in @rows.chunks(code.vertex_count()) {
    invariant every vertices in _rest.remaining() {
      Row { vertices }.embeds(shape, graph.outline())
    }

    invariant @is_sample or every each: Row {
      if each.embeds(grown(shape, edge), graph.outline()) {
        _rest.remaining().has(row_before(each, edge).vertices)
      }
    }

    for done, arc in graph.arcs[row[edge.from]] {
      invariant every each in graph.arcs[row[edge.from]][..done] {
        each.link != edge.link
          or not has_room(Row { vertices: row }, shape, graph.outline(), edge, each.to)
      }

      proof embedding_grows(code.walk(), edge, graph.outline(), Row { vertices: row }, arc.to)
      if arc.link != edge.link or arc.count <= used { continue }
      if graph.labels[arc.to] != edge.to_label { continue }
      if edge.is_forward() and not row.has(arc.to) { return true }
      if row.get(edge.to) == arc.to { return true }
    }
  }

  if not @is_sample or evidence is :rows { return false }

  var larger = copy code.shape
  if edge.is_forward() { larger.add_vertex(edge.to_label) }
  larger.add_edge(edge.from, edge.to, edge.link)
  find_embedding(larger, graph) is not none
}
