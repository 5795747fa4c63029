// The terms and lemmas that the proofs about embeddings use.
part of embeddings

// The rows that a flat list holds.
spec fn rows_in(flat: [Vertex], width: Int) -> List<Row> {
  opaque

  decreases flat.size
  claim (result.size == 0) == (flat.size == 0 or width < 1)

  end = min(width, flat.size)
  if end < 1 {
    []
  } else {
    [Row { vertices: flat[..end] }] + rows_in(flat[end..], width)
  }
}

spec fn all_embed(flat: [Vertex], shape: Outline, graph: Outline) -> Bool {
  shape.labels.size >= 1
    and every row in rows_in(flat, shape.labels.size) { row.embeds(shape, graph) }
}

proof fn adding_a_row(flat: [Vertex], width: Int, row: Row) {
  require width >= 1, row.vertices.size == width
  require every each in rows_in(flat, width) { each.vertices.size == width }
  decreases flat.size
  claim rows_in(flat + row.vertices, width) == rows_in(flat, width) + [row]

  if flat.size > 0 { adding_a_row(flat[width..], width, row) }
}

proof fn chunks_are_rows(flat: [Vertex], width: Size) {
  require width >= 1
  decreases flat.size
  claim flat.chunks(width).remaining() == rows_in(flat, width).map(row => row.vertices)

  if flat.size > 0 { chunks_are_rows(flat[min(width, flat.size)..], width) }
}

pub spec fn all_within(edges: Set<Step>, scope: Scope, code: Code) -> Bool {
  every edge in edges { scope.has(edge, code.walk()) }
}

// No edge has been lost, and each new one is within the scope.
spec fn has_added(before: Set<Step>, after: Set<Step>, scope: Scope, code: Code) -> Bool {
  (every edge in before { after.has(edge) })
    and (all_within(after, scope, code) or not all_within(before, scope, code))
}

// The move adds an edge that's within the scope.
spec fn Scope.wants(self, move: Move, code: Code, graph: Adjacency) -> Bool {
  move.adds_an_edge(code.walk(), graph.outline()) and @has(move.step, code.walk())
}

spec fn follows_any(move: Move, arcs: [Arc]) -> Bool {
  any arc in arcs { arc.to == move.end and arc.link == move.step.link }
}

spec fn kind_of(edge: Step) -> ArcKind { ArcKind { link: edge.link, to_label: edge.to_label } }

proof fn joining_takes_spares(start: Walk, edge: Step, behind: ArcKind, graph: Outline) {
  spec shape = start.shape()

  require edge.from != edge.to, not edge.is_forward()
  require shape.edge_count(edge.from, edge.to, edge.link) == 0
  require behind.link == edge.link.reversed(), shape.labels.get(edge.from) == behind.to_label

  claim every move: Move {
    if move.adds_an_edge(start, graph) and move.step == edge {
      is_spare(move.end, edge.from, kind_of(edge), move.row, shape, graph)
        and is_spare(move.start(), edge.to, behind, move.row, shape, graph)
    }
  } by {
    outline.counts_from_either_end(shape, edge.from, edge.to, edge.link)
  }
}
