// The ways that a code fits into one graph, and the edges that they leave room for.
//
// They may be too many to list, and then only a sample is kept, and the matcher answers whatever
// the sample can't. listing.stet says when.
part listing, scope, further_edges, plausible, proofs/embeddings

import bitset { BitSet }
import ./adjacency { Adjacency, Arc, ArcKind, Vertex }
import ./dfs_code { Code, Step }
import ./matcher {
  allow_every_embedding, find_embedding, has_spare_neighbor, is_spare, narrowed_choices,
}
import ./outline { Outline, Row }
import ./walk {
  Move, Walk, embedding_grows, embeddings_shrink, grown, grew_by, has_room, row_after, row_before,
}

// `rows` has a row for each embedding, with the graph's vertex for each of the code's.
pub type Embeddings { rows: List<Vertex>, is_sample: Bool }

// There's a row, and each is an embedding of the shape. Unless it's a sample, none is left out.
pub spec fn Embeddings.are_of(self, shape: Outline, graph: Outline) -> Bool {
  opaque

  claim if result { graph.contains(shape) }

  @rows.size > 0
    and all_embed(@rows, shape, graph)
    and (@is_sample or every row: Row {
      if row.embeds(shape, graph) { rows_in(@rows, shape.labels.size).has(row) }
    })
}

pub spec fn is_answer(answer: Embeddings?, shape: Outline, graph: Outline) -> Bool {
  if answer is some(embeddings) {
    embeddings.are_of(shape, graph)
  } else {
    not graph.contains(shape)
  }
}

// The embeddings of a code that has no steps yet, or none if the graph lacks its vertex.
pub fn Embeddings.of_root(root: Code, graph: Adjacency) -> Embeddings? {
  proved require root.steps.size == 0
  claim is_answer(result, root.walk().shape(), graph.outline())

  var rows = List<Vertex>()
  for vertex, label in graph.labels {
    invariant all_embed(rows, root.walk().shape(), graph.outline())
    invariant every row: Row {
      if row.embeds(root.walk().shape(), graph.outline()) and row.vertices[0] < vertex {
        rows_in(rows, 1).has(row)
      }
    }

    proof adding_a_row(rows, 1, Row { vertices: [vertex] })
    if label == root.shape.labels[0] { rows.push(vertex) }
  }

  if rows.is_empty() { none } else { Embeddings { rows, is_sample: false } }
}

// Lists a code's embeddings from the start. Returns none if it has none, or if it or a prefix of
// it has many more than `max_rows`.
fn Embeddings.listed(code: Code, graph: Adjacency, max_rows: Int) -> Embeddings? {
  claim if result is some(all) {
    not all.is_sample and all.are_of(code.walk().shape(), graph.outline())
  }

  if max_rows == 0 { return none }

  var prefix = Code.of_vertex(code.shape.labels[0])
  var all = try Embeddings.of_root(prefix, graph)
  for done, step in code.steps {
    invariant prefix.walk() == code.walk().prefix(done)
    invariant not all.is_sample and all.are_of(prefix.walk().shape(), graph.outline())

    proof walk.prefix_is_valid(code.walk(), done)
    prefix = prefix.then(step)
    all = try all.extended(prefix, graph, max_rows)
    if all.is_sample { return none }
  }

  all
}

pub fn Embeddings.first(self, code: Code) -> List<Vertex> { @rows[..code.vertex_count()] }

// Sets `edges` to those within the scope that the code can gain in this graph. A sample also gives
// some that it can't, so it's `extended` or `can_gain` that decides.
pub fn Embeddings.find_edges(
  self,
  scope: Scope,
  code: Code,
  graph: Adjacency,
  edit edges: Set<Step>,
) {
  proved require @are_of(code.walk().shape(), graph.outline()) and scope.is_for(code.walk())
  claim all_within(edges, scope, code)
  claim every edge: Step {
    if scope.has(edge, code.walk()) and code.walk().can_gain(edge, graph.outline()) {
      edges.has(edge)
    }
  }

  proof walk.edges_have_room(code.walk(), graph.outline())
  if @is_sample {
    find_plausible_edges(scope, code, graph, edit edges)
  } else {
    @find_seen_edges(scope, code, graph, edit edges)
  }
}

// Sets `edges` to those within the scope that a row has room for. A sample may miss some.
pub fn Embeddings.find_seen_edges(
  self,
  scope: Scope,
  code: Code,
  graph: Adjacency,
  edit edges: Set<Step>,
) {
  proved require @are_of(code.walk().shape(), graph.outline()) and scope.is_for(code.walk())
  claim all_within(edges, scope, code)
  claim @is_sample or every move: Move {
    if scope.wants(move, code, graph) { edges.has(move.step) }
  }

  proof chunks_are_rows(@rows, code.vertex_count())
  edges.clear()
  for row in @rows.chunks(code.vertex_count()) {
    invariant every vertices in _rest.remaining() {
      Row { vertices }.embeds(code.walk().shape(), graph.outline())
    }

    invariant @is_sample or every move: Move {
      if scope.wants(move, code, graph) {
        edges.has(move.step) or _rest.remaining().has(move.row.vertices)
      }
    }

    add_edges_from(row, scope, code, graph, edit edges)
  }
}

// Adds the edges that one embedding has room for.
fn add_edges_from(
  row: [Vertex],
  scope: Scope,
  code: Code,
  graph: Adjacency,
  edit edges: Set<Step>,
) {
  proved require Row { vertices: row }.embeds(code.walk().shape(), graph.outline())
  proved require scope.is_for(code.walk())
  claim has_added(old edges, edges, scope, code)
  claim every move: Move {
    if scope.wants(move, code, graph) and move.row.vertices == row { edges.has(move.step) }
  }

  proof unfold Row { vertices: row }.embeds(code.walk().shape(), graph.outline())
  for done, from in scope.starts {
    invariant has_added(old edges, edges, scope, code)
    invariant every move: Move {
      if scope.wants(move, code, graph)
          and move.row.vertices == row
          and scope.starts[..done].has(move.step.from) {
        edges.has(move.step)
      }
    }

    spec before = edges
    for seen, arc in graph.arcs[row[from]] {
      invariant has_added(before, edges, scope, code)
      invariant every move: Move {
        if scope.wants(move, code, graph)
            and move.row.vertices == row
            and move.step.from == from
            and follows_any(move, graph.arcs[row[from]][..seen]) {
          edges.has(move.step)
        }
      }

      to = row.find(arc.to) else row.size
      is_free = if to < row.size {
        has_edge_back(from, to, arc, scope, code)
      } else {
        scope.can_add_vertex
      }

      if is_free {
        edges.add(Step { from, to, link: arc.link, to_label: graph.labels[arc.to] })
      }
    }
  }
}

// Whether an arc between two of the code's own vertices has an edge that the code hasn't used yet,
// and that's of the scope's kind.
fn has_edge_back(from: Vertex, to: Vertex, arc: Arc, scope: Scope, code: Code) -> Bool {
  scope.can_lead_back(from, to, code) and code.shape.edge_count(from, to, arc.link) < arc.count
}

// Given the embeddings of a code, returns those of `child`, which has one more step. Returns none
// if the graph doesn't contain the child. Once it has `max_rows` of them it may stop, and
// return those as a sample.
pub fn Embeddings.extended(self, child: Code, graph: Adjacency, max_rows: Int) -> Embeddings? {
  spec parent = child.walk().parent()
  spec shape = child.walk().shape()

  require max_rows >= 1
  proved require @are_of(parent.shape(), graph.outline())
  claim is_answer(result, shape, graph.outline())

  step = child.steps[child.steps.size - 1]
  needed = child.shape.edge_count(step.from, step.to, step.link)
  width = child.vertex_count()

  prove parent.is_valid() and parent.allows(step) and shape == grown(parent.shape(), step)
  prove needed == parent.shape().edge_count(step.from, step.to, step.link) + 1
  proof embeddings_shrink(parent, step, graph.outline())
  proof chunks_are_rows(@rows, width - Int(step.is_forward()))

  var rows = List<Vertex>()
  for row in @rows.chunks(width - Int(step.is_forward())) {
    invariant all_embed(rows, shape, graph.outline())
    invariant every vertices in _rest.remaining() {
      Row { vertices }.embeds(parent.shape(), graph.outline())
    }

    invariant @is_sample or every each: Row {
      if each.embeds(shape, graph.outline()) {
        rows_in(rows, width).has(each) or _rest.remaining().has(row_before(each, step).vertices)
      }
    }

    if rows.size >= max_rows * width { return Embeddings { rows, is_sample: true } }
    spec earlier = rows_in(rows, width)
    for done, arc in graph.arcs[row[step.from]] {
      invariant all_embed(rows, shape, graph.outline())
      invariant every each in earlier { rows_in(rows, width).has(each) }
      invariant every each in graph.arcs[row[step.from]][..done] {
        if each.link == step.link
            and has_room(Row { vertices: row }, parent.shape(), graph.outline(), step, each.to) {
          rows_in(rows, width).has(row_after(Row { vertices: row }, step, each.to))
        }
      }

      proof embedding_grows(parent, step, graph.outline(), Row { vertices: row }, arc.to)
      proof adding_a_row(rows, width, row_after(Row { vertices: row }, step, arc.to))
      if arc.link != step.link or arc.count < needed { continue }
      if not step.is_forward() {
        if arc.to == row[step.to] { rows.extend(row) }
      } else if graph.labels[arc.to] == step.to_label and not row.has(arc.to) {
        rows.extend(row)
        rows.push(arc.to)
      }
    }
  }

  if rows.is_empty() and @is_sample { rows = try find_embedding(child.shape, graph) }
  if rows.is_empty() { none } else { Embeddings { rows, is_sample: @is_sample } }
}
