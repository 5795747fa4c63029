// Why every connected shape has a smallest code. A walk that always takes the smallest step never
// leaves an edge behind, so it can only stop once it has covered the shape.
part of smallest

pub proof fn canonical_code_exists(shape: Outline) {
  require is_coverable(shape)
  claim any code: Walk { is_code_of(code, shape) }

  root = shape.labels.min() else 0
  start = Walk { root, steps: [] }
  prove Row { vertices: [shape.labels.find(root) else 0] }.embeds(start.shape(), shape)
  walk_can_finish(start, shape)
}

pub spec fn is_code_of(code: Walk, shape: Outline) -> Bool {
  is_canonical(code) and code.shape().contains(shape) and shape.contains(code.shape())
}

// The shape is connected, and its numbers fit in a Step.
pub spec fn is_coverable(shape: Outline) -> Bool {
  shape.labels.size > 0
    and shape.has_all_ends()
    and shape.is_connected()
    and shape.labels.size <= Size.max_items()
    and every label in shape.labels { Int.min_value() <= label <= Int.max_value() }
}

// The step is numbered as a next one would be, but it needn't keep to the rightmost path.
spec fn is_numbered_for(step: Step, walk: Walk) -> Bool {
  0 <= step.from < walk.vertex_count()
    and (0 <= step.to <= step.from or step.to == walk.vertex_count())
}

// However the walk lies in the graph, it may still take any unused edge that it touches.
spec fn leaves_nothing_behind(walk: Walk, graph: Outline) -> Bool {
  every move: Move {
    if is_unused_edge(move, walk, graph) { walk.allows(move.step) }
  }
}

spec fn is_unused_edge(move: Move, walk: Walk, graph: Outline) -> Bool {
  is_numbered_for(move.step, walk)
    and move.row.embeds(walk.shape(), graph)
    and has_room(move.row, walk.shape(), graph, move.step, move.end)
}

proof fn walk_can_finish(walk: Walk, shape: Outline) {
  require is_coverable(shape), walk.is_valid(), shape.contains(walk.shape())
  require is_smallest_in(walk, shape), leaves_nothing_behind(walk, shape)
  decreases max(shape.edges.size - walk.steps.size, 0)
  claim any code: Walk { is_code_of(code, shape) }

  if every step: Step { not walk.can_take(step, shape) } {
    stuck_walk_covers(walk, shape)
    smallest_in_a_part(walk, shape, walk.shape())
    return
  }

  prove every step: Step {
    if walk.can_take(step, shape) { has_smallest_step(walk, shape) }
  } by {
    smallest_step_exists(walk, shape, step)
  }

  prove every step: Step {
    if walk.can_take(step, shape) and is_smallest_step(walk, step, shape) {
      any code: Walk { is_code_of(code, shape) }
    }
  } by {
    one_more_step(walk, step)
    prove every move: Move {
      if is_unused_edge(move, walk.then(step), shape) { walk.then(step).allows(move.step) }
    } by {
      smallest_step_leaves_nothing(walk, shape, step, move)
    }

    prove every at in 0..=walk.steps.size { walk.then(step).prefix(at) == walk.prefix(at) }
    outline.parts_are_no_larger(shape, walk.then(step).shape())
    walk_can_finish(walk.then(step), shape)
  }
}

spec fn has_smallest_step(walk: Walk, graph: Outline) -> Bool {
  any step: Step {
    walk.can_take(step, graph) and is_smallest_step(walk, step, graph)
  }
}

proof fn smallest_step_exists(walk: Walk, graph: Outline, step: Step) {
  spec least = Int.min_value()

  require walk.can_take(step, graph)
  decreases (
    step.to - least,
    Int.max_value() - step.from,
    step.link.label - least,
    Int(step.link.heading),
    step.to_label - least,
  )

  claim has_smallest_step(walk, graph)

  prove every other: Step {
    if walk.can_take(other, graph) and is_before(other, step) { has_smallest_step(walk, graph) }
  } by {
    smallest_step_exists(walk, graph, other)
  }
}

proof fn unused_edge_can_be_taken(walk: Walk, graph: Outline, move: Move) {
  require walk.is_valid(), leaves_nothing_behind(walk, graph)
  claim if is_unused_edge(move, walk, graph) { walk.can_take(move.step, graph) }

  if is_unused_edge(move, walk, graph) {
    embedding_grows(walk, move.step, graph, move.row, move.end)
  }
}

// A forward step shortens the rightmost path. But an edge that this put out of reach would have
// made a smaller step.
proof fn smallest_step_leaves_nothing(walk: Walk, graph: Outline, taken: Step, move: Move) {
  require walk.is_valid(), leaves_nothing_behind(walk, graph)
  require walk.allows(taken), is_smallest_step(walk, taken, graph)
  require is_unused_edge(move, walk.then(taken), graph)
  claim walk.then(taken).allows(move.step)

  (step, row) = (move.step, row_before(move.row, taken))
  one_more_step(walk, taken)
  counts_after_step(walk.shape(), taken)
  embedding_shrinks(walk, taken, graph, move.row)
  unfold move.row.embeds(walk.then(taken).shape(), graph)
  if not taken.is_forward() {
    prove is_unused_edge(move, walk, graph)
  } else if step.from < taken.to {
    earlier = Move { row, step: Step { ..step, to: min(step.to, taken.to) }, end: move.end }
    prove is_unused_edge(earlier, walk, graph)
    unused_edge_can_be_taken(walk, graph, earlier)
  } else if step.to < taken.to {
    forward = Step { ..taken, from: step.to, link: step.link.reversed() }
    earlier = Move { row, step: forward, end: move.start() }
    outline.counts_from_either_end(graph, move.start(), move.end, step.link)
    prove is_unused_edge(earlier, walk, graph)
    unused_edge_can_be_taken(walk, graph, earlier)
  }
}

proof fn stuck_walk_covers(walk: Walk, shape: Outline) {
  require is_coverable(shape), walk.is_valid(), shape.contains(walk.shape())
  require leaves_nothing_behind(walk, shape), every step: Step { not walk.can_take(step, shape) }
  claim walk.shape().contains(shape)

  prove every move: Move { not is_unused_edge(move, walk, shape) } by {
    unused_edge_can_be_taken(walk, shape, move)
  }

  full_walk_covers(walk, shape)
}

// This is why it's enough to try one more edge, to find out if any larger shape contains a code's.
pub proof fn larger_shape_has_an_edge_to_gain(walk: Walk, larger: Outline) {
  require is_coverable(larger), walk.is_valid(), larger.contains(walk.shape())
  require larger.edges.size > walk.steps.size
  claim any edge: Step { walk.can_gain(edge, larger) }

  prove every move: Move {
    if is_unused_edge(move, walk, larger) { walk.can_gain(move.step, larger) }
  } by {
    embedding_grows(walk, move.step, larger, move.row, move.end)
  }

  if every move: Move { not is_unused_edge(move, walk, larger) } {
    full_walk_covers(walk, larger)
    outline.parts_are_no_larger(walk.shape(), larger)
  }
}

proof fn full_walk_covers(walk: Walk, shape: Outline) {
  require is_coverable(shape), walk.is_valid(), shape.contains(walk.shape())
  require every move: Move { not is_unused_edge(move, walk, shape) }
  claim walk.shape().contains(shape)

  outline.parts_are_no_larger(shape, walk.shape())
  prove every row: Row {
    if row.embeds(walk.shape(), shape) { walk.shape().contains(shape) }
  } by {
    prove every from, start in row.vertices {
      every end in 0..shape.labels.size {
        every link: Link {
          shape.edge_count(start, end, link)
            <= walk.shape().edge_count(from, position_in(row, end), link)
        }
      }
    } by {
      to = position_in(row, end)
      if from < to < row.vertices.size {
        back = Step { from: to, to: from, link: link.reversed(), to_label: shape.labels[start] }
        prove not is_unused_edge(Move { row, step: back, end: start }, walk, shape)
        outline.counts_from_either_end(shape, start, end, link)
      } else {
        step = Step { from, to, link, to_label: shape.labels[end] }
        prove not is_unused_edge(Move { row, step, end }, walk, shape)
      }
    }

    full_embedding_reverses(row, walk.shape(), shape)
  }
}

// The number of the graph's vertex in the shape, or the number that it would get.
spec fn position_in(row: Row, vertex: Vertex) -> Int {
  opaque

  claim if row.vertices.has(vertex) {
    row.vertices.get(result) == vertex
  } else {
    result == row.vertices.size
  }

  row.vertices.find(vertex) else row.vertices.size
}

// An embedding that uses each edge that it touches covers a connected graph.
proof fn full_embedding_reverses(row: Row, part: Outline, whole: Outline) {
  require row.embeds(part, whole), part.labels.size > 0, part.has_all_ends()
  require whole.has_all_ends(), whole.is_connected()
  require every from, start in row.vertices {
    every end in 0..whole.labels.size {
      every link: Link {
        whole.edge_count(start, end, link) <= part.edge_count(from, position_in(row, end), link)
      }
    }
  }

  claim part.contains(whole)

  prove every edge in whole.edges { row.vertices.has(edge.from) == row.vertices.has(edge.to) } by {
    outline.counts_from_either_end(whole, edge.from, edge.to, edge.link)
  }

  prove every vertex in 0..whole.labels.size { row.vertices.has(vertex) }

  back = Row { vertices: range_list(0, whole.labels.size).map(vertex => position_in(row, vertex)) }
  prove back.embeds(whole, part)
}
