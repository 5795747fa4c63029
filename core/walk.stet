// What the proofs mean by a DFS code. A Walk can be one that the search never builds.
import ./adjacency { Label, Vertex }
import ./dfs_code { Step }
import ./labeled { Group }
import ./outline { Join, Outline, Row }

pub spec data Walk { root: Label, steps: List<Step> }

pub spec fn Walk.then(self, step: Step) -> Walk { Walk { ..self, steps: @steps + [step] } }

pub spec fn Walk.prefix(self, size: Int) -> Walk {
  require 0 <= size <= @steps.size

  Walk { ..self, steps: @steps[..size] }
}

pub spec fn Walk.parent(self) -> Walk { @prefix(max(@steps.size - 1, 0)) }

pub spec fn Walk.shape(self) -> Outline {
  decreases @steps.size
  claim result.labels.first() == @root and result.edges.size == @steps.size

  step = @steps.last() else return Outline { labels: [@root], edges: [] }
  grown(@parent().shape(), step)
}

pub spec fn grown(shape: Outline, step: Step) -> Outline {
  Outline {
    labels: if step.is_forward() { shape.labels + [step.to_label] } else { shape.labels },
    edges: shape.edges + [Join { from: step.from, to: step.to, link: step.link }],
  }
}

pub spec fn Walk.vertex_count(self) -> Int { @shape().labels.size }

pub spec fn Walk.rightmost_path(self) -> List<Vertex> {
  decreases @steps.size

  step = @steps.last() else return [0]
  before = @parent().rightmost_path()
  if step.is_forward() { before.filter(vertex => vertex <= step.from) + [step.to] } else { before }
}

// gSpan's rule for the steps that may come next.
pub spec fn Walk.allows(self, step: Step) -> Bool {
  0 <= step.from < @vertex_count()
    and @rightmost_path().has(step.from)
    and if step.is_forward() {
      step.to == @vertex_count()
    } else {
      step.from == @vertex_count() - 1
        and @rightmost_path().has(step.to)
        and @shape().labels.get(step.to) == step.to_label
    }
}

// The step describes one more edge of the shape, though it needn't keep to the rightmost path.
pub spec fn Walk.can_add(self, step: Step) -> Bool {
  0 <= step.from < @vertex_count()
    and if step.is_forward() {
      step.to == @vertex_count()
    } else {
      @shape().labels.get(step.to) == step.to_label
    }
}

pub spec fn Walk.is_valid(self) -> Bool {
  decreases @steps.size
  claim if result { @shape().has_all_ends() }
  claim if result {
    every vertex in @rightmost_path() { 0 <= vertex < @vertex_count() }
  }

  step = @steps.last() else return true
  before = @parent()
  before.is_valid() and before.allows(step)
}

// Given an embedding of the shape, the step can go to the graph's vertex `end`.
pub spec fn has_room(row: Row, shape: Outline, graph: Outline, step: Step, end: Vertex) -> Bool {
  start = row.vertices.get(step.from) else return false
  graph.edge_count(start, end, step.link) > shape.edge_count(step.from, step.to, step.link)
    and graph.labels.get(end) == step.to_label
    and if step.is_forward() { not row.vertices.has(end) } else { row.vertices.get(step.to) == end }
}

pub spec fn row_after(row: Row, step: Step, end: Vertex) -> Row {
  if step.is_forward() { Row { vertices: row.vertices + [end] } } else { row }
}

pub spec fn row_before(row: Row, step: Step) -> Row {
  if step.is_forward() and row.vertices.size > 0 {
    Row { vertices: row.vertices[..row.vertices.size - 1] }
  } else {
    row
  }
}

// The row is an embedding of the shape that had room for the step, and then took it.
pub spec fn grew_by(row: Row, shape: Outline, graph: Outline, step: Step) -> Bool {
  before = row_before(row, step)
  end = row.vertices.get(step.to) else return false
  before.embeds(shape, graph)
    and has_room(before, shape, graph, step, end)
    and row == row_after(before, step, end)
}

// An embedding that has room for a step gives an embedding of the longer walk.
pub proof fn embedding_grows(walk: Walk, step: Step, graph: Outline, row: Row, end: Vertex) {
  require walk.is_valid(), walk.can_add(step)
  claim if row.embeds(walk.shape(), graph) and has_room(row, walk.shape(), graph, step, end) {
    row_after(row, step, end).embeds(grown(walk.shape(), step), graph)
  }

  counts_after_step(walk.shape(), step)
  if row.embeds(walk.shape(), graph) and has_room(row, walk.shape(), graph, step, end) {
    outline.counts_from_either_end(walk.shape(), step.from, step.to, step.link)
  }
}

// Every embedding of the longer walk comes about in that way.
pub proof fn embedding_shrinks(walk: Walk, step: Step, graph: Outline, row: Row) {
  require walk.is_valid(), walk.can_add(step), row.embeds(grown(walk.shape(), step), graph)
  claim grew_by(row, walk.shape(), graph, step)

  counts_after_step(walk.shape(), step)
  unfold row_before(row, step).embeds(walk.shape(), graph)
}

pub proof fn counts_after_step(shape: Outline, step: Step) {
  spec edge = Join { from: step.from, to: step.to, link: step.link }
  claim every from in 0..grown(shape, step).labels.size {
    every to in 0..grown(shape, step).labels.size {
      every link: adjacency.Link {
        grown(shape, step).edge_count(from, to, link)
          == shape.edge_count(from, to, link) + Int(edge.leads(from, to, link))
      }
    }
  }
}

pub proof fn one_more_step(walk: Walk, step: Step) {
  claim walk.then(step).parent() == walk
  claim walk.then(step).shape() == grown(walk.shape(), step)
  claim walk.then(step).is_valid() == (walk.is_valid() and walk.allows(step))
}

pub proof fn embeddings_shrink(walk: Walk, step: Step, graph: Outline) {
  require walk.is_valid(), walk.can_add(step)
  claim every row: Row {
    if row.embeds(grown(walk.shape(), step), graph) { grew_by(row, walk.shape(), graph, step) }
  } by {
    embedding_shrinks(walk, step, graph, row)
  }
}

// The graph contains the walk with one more step.
pub spec fn Walk.can_take(self, step: Step, graph: Outline) -> Bool {
  @allows(step) and graph.contains(grown(@shape(), step))
}

// The graph contains the walk's shape with one more edge.
pub spec fn Walk.can_gain(self, edge: Step, graph: Outline) -> Bool {
  @can_add(edge) and graph.contains(grown(@shape(), edge))
}

// A step that one embedding takes, to the graph's vertex `end`.
pub spec data Move { row: Row, step: Step, end: Vertex }

pub spec fn Move.start(self) -> Vertex { @row.vertices.get(@step.from) else -1 }

pub spec fn Move.adds_an_edge(self, walk: Walk, graph: Outline) -> Bool {
  walk.can_add(@step)
    and @row.embeds(walk.shape(), graph)
    and has_room(@row, walk.shape(), graph, @step, @end)
}

pub proof fn edges_have_room(walk: Walk, graph: Outline) {
  require walk.is_valid()
  claim every edge: Step {
    if walk.can_gain(edge, graph) {
      any move: Move { move.step == edge and move.adds_an_edge(walk, graph) }
    }
  }

  prove every step: Step {
    every row: Row {
      if walk.can_add(step) and row.embeds(grown(walk.shape(), step), graph) {
        Move { row: row_before(row, step), step, end: row.vertices[step.to] }.adds_an_edge(
          walk, graph,
        )
      }
    }
  } by {
    embedding_shrinks(walk, step, graph, row)
  }
}

pub proof fn prefix_is_valid(walk: Walk, size: Int) {
  require walk.is_valid(), 0 <= size <= walk.steps.size
  decreases walk.steps.size
  claim walk.prefix(size).is_valid()
  claim size == walk.steps.size or walk.prefix(size).allows(walk.steps[size])

  if size < walk.steps.size { prefix_is_valid(walk.parent(), size) }
}

pub proof fn parent_is_contained(walk: Walk) {
  require walk.is_valid()
  claim every graph: Outline {
    if graph.contains(walk.shape()) { graph.contains(walk.parent().shape()) }
  } by {
    if walk.steps.last() is some(step) { embeddings_shrink(walk.parent(), step, graph) }
  }
}

pub proof fn edges_are_steps(walk: Walk) {
  decreases walk.steps.size
  claim every at, step in walk.steps {
    walk.shape().edges[at] == Join { from: step.from, to: step.to, link: step.link }
  }

  if walk.steps.size > 0 { edges_are_steps(walk.parent()) }
}

pub proof fn grown_shape_contains(walk: Walk, edge: Step) {
  require walk.is_valid(), walk.can_add(edge)
  claim grown(walk.shape(), edge).contains(walk.shape())

  larger = grown(walk.shape(), edge)
  outline.contains_its_like(larger, larger)
  embeddings_shrink(walk, edge, larger)
}

pub proof fn grown_shape_is_connected(walk: Walk, edge: Step) {
  require walk.is_valid(), walk.can_add(edge)
  decreases walk.steps.size
  claim grown(walk.shape(), edge).is_connected()

  if walk.steps.last() is some(step) { grown_shape_is_connected(walk.parent(), step) }
}
