// The terms and lemmas that the matcher's proof uses.
part of matcher

// Each of the row's vertices is still a choice.
spec fn allows(choices: [BitSet], row: Row) -> Bool {
  row.vertices.size == choices.size and every at, vertex in row.vertices {
    0 <= vertex <= Int.max_value() and choices[at].has(vertex)
  }
}

pub spec fn allow_every_embedding(choices: [BitSet], shape: Adjacency, graph: Adjacency) -> Bool {
  choices.size == shape.labels.size and every row: Row {
    if row.embeds(shape.outline(), graph.outline()) { allows(choices, row) }
  }
}

// Each choice is a vertex of the graph, and has the right label.
spec fn have_labels(choices: [BitSet], shape: Adjacency, graph: Adjacency) -> Bool {
  choices.size == shape.labels.size and every vertex, set in choices {
    every choice: Int {
      if set.has(choice) { graph.labels.get(choice) == shape.labels[vertex] }
    }
  }
}

// Each embedding that was possible before still is.
spec fn keeps_embeddings(
  before: [BitSet],
  after: [BitSet],
  shape: Outline,
  graph: Outline,
) -> Bool {
  every row: Row {
    if row.embeds(shape, graph) and allows(before, row) { allows(after, row) }
  }
}

// No vertex has gained a choice, and each that has lost one is in `changed`.
spec fn has_shrunk(before: [BitSet], after: [BitSet], changed: [Vertex]) -> Bool {
  after.size == before.size and every vertex, set in after {
    is_within(set, before[vertex]) and (changed.has(vertex) or is_within(before[vertex], set))
  }
}

// The vertex has a choice, and if that's its only one, no other vertex has it.
spec fn has_own_choice(vertex: Vertex, choices: [BitSet]) -> Bool {
  require 0 <= vertex < choices.size

  first = choices[vertex].first_from(0) else return false
  has_several(choices[vertex])
    or every other, set in choices { other == vertex or not set.has(first) }
}

// Each of `far` is joined to one of `near` by enough edges.
spec fn are_joined(near: BitSet, far: BitSet, wanted: Arc, graph: Outline) -> Bool {
  every to: Int {
    if far.has(to) {
      any from: Int {
        near.has(from) and graph.edge_count(from, to, wanted.link) >= wanted.count
      }
    }
  }
}

// `narrow` can learn nothing more from this vertex.
spec fn is_narrowed(vertex: Vertex, choices: [BitSet], shape: Adjacency, graph: Outline) -> Bool {
  0 <= vertex < choices.size
    and choices.size == shape.labels.size
    and has_own_choice(vertex, choices)
    and every arc in shape.arcs[vertex] { are_joined(choices[vertex], choices[arc.to], arc, graph) }
}

// An embedding takes different neighbors to different neighbors.
proof fn keeps_neighbors(
  row: Row,
  shape: Adjacency,
  graph: Adjacency,
  vertex: Vertex,
  link: Link,
  label: Label,
) {
  require row.embeds(shape.outline(), graph.outline()), 0 <= vertex < shape.labels.size
  claim neighbors(shape, vertex, link, label).size
    <= neighbors(graph, row.vertices[vertex], link, label).size

  near = neighbors(shape, vertex, link, label)
  far = neighbors(graph, row.vertices[vertex], link, label)
  pigeonhole(near, to => row.vertices.get(to) else -1, far)
}

// The embedding puts the vertex next to `end`, but puts none of its neighbors of this kind there.
pub spec fn is_spare(
  end: Vertex,
  vertex: Vertex,
  kind: ArcKind,
  row: Row,
  shape: Outline,
  graph: Outline,
) -> Bool {
  start = row.vertices.get(vertex) else return false
  row.embeds(shape, graph)
    and graph.edge_count(start, end, kind.link) > 0
    and graph.labels.get(end) == kind.to_label
    and every to, place in row.vertices {
      place != end or shape.edge_count(vertex, to, kind.link) == 0
    }
}

proof fn spare_adds_a_neighbor(
  end: Vertex,
  vertex: Vertex,
  kind: ArcKind,
  row: Row,
  shape: Adjacency,
  graph: Adjacency,
) {
  claim if is_spare(end, vertex, kind, row, shape.outline(), graph.outline()) {
    neighbors(shape, vertex, kind.link, kind.to_label).size
      < neighbors(graph, row.vertices[vertex], kind.link, kind.to_label).size
  }

  if is_spare(end, vertex, kind, row, shape.outline(), graph.outline()) {
    near = neighbors(shape, vertex, kind.link, kind.to_label)
    far = neighbors(graph, row.vertices[vertex], kind.link, kind.to_label)

    // The shape's neighbors land on different ones of the graph's, and none of them lands on this.
    prove far.has(end)
    pigeonhole(near, to => row.vertices.get(to) else -1, far)
  }
}

spec fn neighbors(graph: Adjacency, vertex: Vertex, link: Link, label: Label) -> List<Vertex> {
  opaque

  claim result.all_distinct(to => to)
  claim every to in result {
    graph.labels.get(to) == label and graph.outline().edge_count(vertex, to, link) > 0
  }

  claim every to, each in graph.labels {
    if each == label and graph.outline().edge_count(vertex, to, link) > 0 { result.has(to) }
  }

  arcs = graph.arcs.get(vertex) else return []
  arcs.filter(arc => arc.link == link and graph.labels[arc.to] == label).map(arc => arc.to)
}

// Each choice that has been tried since `before` is held by a vertex that has tried all its own.
spec fn are_dead_ends(before: BitSet, tried: BitSet, choices: [BitSet], held: [Vertex?]) -> Bool {
  every choice: Int {
    if tried.has(choice) and not before.has(choice) {
      any holder, set in choices {
        holder < held.size and held[holder] == choice and is_within(set, tried)
      }
    }
  }
}

spec fn is_within(part: BitSet, whole: BitSet) -> Bool {
  every number: Int {
    if part.has(number) { whole.has(number) }
  }
}

// Hall's argument. If a row gave each vertex its own choice, then the holders of the tried choices
// would use up all of those, and leave none for the vertex that's stuck.
proof fn too_few_choices(
  stuck: Vertex,
  choices: [BitSet],
  held: [Vertex?],
  before: BitSet,
  tried: BitSet,
  row: Row,
) {
  require 0 <= stuck < choices.size, held.size == choices.size, held[stuck] is none
  require every choice: Int { not before.has(choice) }
  require is_within(choices[stuck], tried), are_dead_ends(before, tried, choices, held)
  claim not (allows(choices, row) and row.vertices.all_distinct(vertex => vertex))

  if allows(choices, row) and row.vertices.all_distinct(vertex => vertex) {
    crowd = range_list(0, choices.size).filter(vertex => is_within(choices[vertex], tried))
    prove crowd.has(stuck)
    seats = crowd.map(vertex => held[vertex] else -1)

    pigeonhole(crowd, vertex => row.vertices.get(vertex) else -1, seats)

    // So the row uses every seat. But the stuck vertex holds nothing, and its seat isn't a vertex.
    prove seats.has(-1)
  }
}

// No embedding that's still possible puts the vertex there.
spec fn is_hopeless(
  vertex: Vertex,
  choice: Vertex,
  choices: [BitSet],
  shape: Outline,
  graph: Outline,
) -> Bool {
  every row: Row {
    if row.embeds(shape, graph) and allows(choices, row) { row.vertices.get(vertex) != choice }
  }
}

spec fn are_hopeless(
  vertex: Vertex,
  set: BitSet,
  choices: [BitSet],
  shape: Outline,
  graph: Outline,
) -> Bool {
  every choice: Int {
    if set.has(choice) { is_hopeless(vertex, choice, choices, shape, graph) }
  }
}

// A vertex that can't be at `a` can't be at `b` either.
spec fn are_choices_alike(a: Vertex, b: Vertex, choices: [BitSet], graph: Outline) -> Bool {
  every shape: Outline {
    every vertex: Vertex {
      if is_hopeless(vertex, a, choices, shape, graph) {
        is_hopeless(vertex, b, choices, shape, graph)
      }
    }
  }
}

// Where `a` can't be, `b` can't be either.
spec fn are_vertices_alike(a: Vertex, b: Vertex, choices: [BitSet], shape: Outline) -> Bool {
  every graph: Outline {
    every choice: Vertex {
      if is_hopeless(a, choice, choices, shape, graph) {
        is_hopeless(b, choice, choices, shape, graph)
      }
    }
  }
}

// Each vertex has all the choices of the one that it trades places with.
spec fn keeps_choices(places: [Vertex], choices: [BitSet]) -> Bool {
  every vertex, place in places {
    vertex < choices.size
      and 0 <= place < choices.size
      and is_within(choices[place], choices[vertex])
  }
}

// Swapping the graph's parts would turn an embedding that uses `b` into one that uses `a`.
proof fn swapping_choices(a: Vertex, b: Vertex, places: Row, choices: [BitSet], graph: Outline) {
  require places.embeds(graph, graph), places.vertices.get(b) == a
  require graph.labels.size <= Int.max_value()
  require every set in choices {
    every choice, place in places.vertices {
      if set.has(choice) { set.has(place) }
    }
  }

  claim are_choices_alike(a, b, choices, graph)

  prove every shape: Outline {
    every row: Row {
      every vertex, choice in row.vertices {
        if row.embeds(shape, graph) and allows(choices, row) and choice == b {
          not is_hopeless(vertex, a, choices, shape, graph)
        }
      }
    }
  } by {
    swapped = Row { vertices: row.vertices.map(each => places.vertices[each]) }
    prove swapped.embeds(shape, graph)
  }
}

// Swapping the shape's parts would turn an embedding with `b` somewhere into one with `a` there.
proof fn swapping_vertices(a: Vertex, b: Vertex, places: Row, choices: [BitSet], shape: Outline) {
  require places.embeds(shape, shape), places.vertices.get(a) == b
  require keeps_choices(places.vertices, choices)
  claim are_vertices_alike(a, b, choices, shape)

  prove every graph: Outline {
    every row: Row {
      if row.embeds(shape, graph) and allows(choices, row) {
        not is_hopeless(a, row.vertices[b], choices, shape, graph)
      }
    }
  } by {
    swapped = Row { vertices: places.vertices.map(place => row.vertices[place]) }
    prove swapped.embeds(shape, graph)
  }
}
