// A plain miner that's written from the spec, for inputs that are too large for model.tests. It
// adds every possible edge to every frequent shape, and looks for the result by backtracking. It
// knows nothing of DFS codes, and calls nothing of the package's.
import gspan { Edge, Graph, Options, Pattern, Report }

// Each edge of the shape touches its first vertex, or an end of an earlier edge.
pub data Frequent { shape: Graph, graphs: List<Int> }

data EdgeKind { from: Text, to: Text, label: Text, is_directed: Bool }

// A graph, with the positions of the edges that touch each vertex.
data Indexed { graph: Graph, edges_at: List<List<Int>> }

// Says how the patterns differ from the right ones, or returns none if they don't.
pub fn mistake_in(patterns: [Pattern], graphs: [Graph], options: Options) -> Text? {
  // The marks depend on the shapes that a size limit one higher would let in.
  limit = if options.report is :all { options.max_edges } else { options.max_edges + 1 }
  frequent = frequent_shapes(graphs, Options { ..options, max_edges: limit })
  mistake_given(frequent, patterns, options)
}

// The same, for a caller that has the frequent shapes already.
pub fn mistake_given(frequent: [Frequent], patterns: [Pattern], options: Options) -> Text? {
  allowed = frequent.filter(each => each.shape.vertices.size <= options.max_vertices)
  within = allowed.filter(each => each.shape.edges.size <= options.max_edges)
  var unreported = within.filter(
    each => each.shape.edges.size >= options.min_edges
      and not each.is_left_out(within, options.report)
  )

  for pattern in patterns {
    reported = indexed(pattern.shape)
    at = unreported.find_where(each => reported.is_same_shape(each.shape))
      else return "{pattern.shape} is repeated, or shouldn't be there at all"
    right = unreported.swap_remove(at)
    if pattern.graphs != right.graphs {
      return "{pattern.shape} lists {pattern.graphs}, not {right.graphs}"
    }

    if pattern.is_cut_short != right.is_left_out(allowed, options.report) {
      return "{pattern.shape} is marked wrongly"
    }
  }

  "{(try unreported.first()).shape} was missed"
}

fn Frequent.is_left_out(self, others: [Frequent], report: Report) -> Bool {
  if report is :all { return false }
  others.any(other => {
    other.shape.edges.size > @shape.edges.size
      and (report is :maximal or other.graphs == @graphs)
      and indexed(other.shape).contains(@shape)
  })
}

pub fn frequent_shapes(graphs: [Graph], options: Options) -> List<Frequent> {
  collection = graphs.map(indexed)
  kinds = edge_kinds(graphs)
  var all = List<Frequent>()
  var level = Set.of(graphs.flat_map(graph => graph.vertices)).map(label => Frequent {
    shape: Graph { vertices: [label], edges: [] },
    graphs: List.filled_by(graphs.size, position => position),
  })

  for _ in 0..options.max_edges {
    level = next_level(level, kinds, collection, options.min_support)
    if level.is_empty() { break }
    all.extend(level)
  }

  all
}

// The frequent shapes that have one more edge, each once.
fn next_level(
  level: [Frequent],
  kinds: [EdgeKind],
  collection: [Indexed],
  min_support: Int,
) -> List<Frequent> {
  var next = List<Frequent>()
  for parent in level {
    for shape in kinds.flat_map(kind => with_edge(parent.shape, kind)) {
      graphs = parent.graphs.filter(position => collection[position].contains(shape))
      if graphs.size < min_support { continue }
      grown = indexed(shape)
      if not next.any(known => known.graphs == graphs and grown.is_same_shape(known.shape)) {
        next.push(Frequent { shape, graphs })
      }
    }
  }

  next
}

fn edge_kinds(graphs: [Graph]) -> List<EdgeKind> {
  var kinds = Set<EdgeKind>()
  for graph in graphs {
    for edge in graph.edges {
      (from, to) = (graph.vertices[edge.from], graph.vertices[edge.to])
      kinds.add(EdgeKind { from, to, label: edge.label, is_directed: edge.is_directed })
    }
  }

  kinds.keys()
}

// Every way to add an edge of this kind, either between two vertices or with a new one at one end.
fn with_edge(shape: Graph, kind: EdgeKind) -> List<Graph> {
  fresh = shape.vertices.size
  var grown = List<Graph>()
  for from in 0..=fresh {
    for to in 0..=fresh {
      if from == fresh and to == fresh { continue }
      var vertices = copy shape.vertices
      if from == fresh { vertices.push(kind.from) }
      if to == fresh { vertices.push(kind.to) }
      if vertices[from] != kind.from or vertices[to] != kind.to { continue }
      edge = Edge { from, to, label: kind.label, is_directed: kind.is_directed }
      grown.push(Graph { vertices, edges: shape.edges + [edge] })
    }
  }

  grown
}

fn indexed(graph: Graph) -> Indexed {
  var edges_at = List.filled(graph.vertices.size, List<Int>())
  for at, edge in graph.edges {
    edges_at[edge.from].push(at)
    edges_at[edge.to].push_unique(at)
  }

  Indexed { graph, edges_at }
}

fn Indexed.is_same_shape(self, shape: Graph) -> Bool {
  @graph.vertices.size == shape.vertices.size
    and @graph.edges.size == shape.edges.size
    and @contains(shape)
}

fn Indexed.contains(self, shape: Graph) -> Bool {
  var vertices = List<Int>(), edges = List<Int>()
  for vertex, label in @graph.vertices {
    if label != shape.vertices[0] { continue }
    vertices.push(vertex)
    if @can_finish(shape, edit vertices, edit edges) { return true }
    vertices.clear()
  }

  false
}

// Whether the rest of a shape fits, once its first vertices and edges are at these positions.
fn Indexed.can_finish(self, shape: Graph, edit vertices: List<Int>, edit edges: List<Int>) -> Bool {
  wanted = shape.edges.get(edges.size) else return true
  (near, far) = (min(wanted.from, wanted.to), max(wanted.from, wanted.to))
  placed = vertices.size
  for at in @edges_at[vertices[near]] {
    edge = @graph.edges[at]
    if edges.has(at) or edge.is_directed != wanted.is_directed { continue }
    if edge.label != wanted.label { continue }
    other_end = if edge.from == vertices[near] { edge.to } else { edge.from }
    if far == placed {
      if vertices.has(other_end) or @graph.vertices[other_end] != shape.vertices[far] { continue }
      vertices.push(other_end)
    }

    if vertices[far] == other_end and (not edge.is_directed or edge.from == vertices[wanted.from]) {
      edges.push(at)

      // allow(may-not-terminate): each level places one more of the shape's edges.
      if @can_finish(shape, edit vertices, edit edges) { return true }
      edges.pop()
    }

    vertices.truncate(placed)
  }

  false
}
