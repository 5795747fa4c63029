// Decides whether a graph contains a shape, without listing the ways that it does.
//
// Each vertex of the shape has a set of choices among the graph's vertices. The sets are narrowed
// after every guess, so that a hopeless guess is usually dropped at once. A guess that fails also
// rules out its mirror images, so that identical parts aren't tried in all their arrangements.
part proofs/matcher

import bitset { BitSet }
import ./adjacency { Adjacency, Arc, ArcKind, Label, Link, Vertex }
import ./outline { Outline, Row }
import ./symmetry { find_swap }

// Returns the graph's vertex for each of the shape's, or none if the graph doesn't contain it.
pub fn find_embedding(shape: Adjacency, graph: Adjacency) -> List<Vertex>? {
  claim if result is some(vertices) {
    Row { vertices }.embeds(shape.outline(), graph.outline())
  } else {
    not graph.outline().contains(shape.outline())
  }

  vertices = List.filled_by(shape.labels.size, vertex => vertex)
  solve(shape, graph, vertices.map(vertex => choices_for(vertex, shape, graph)), vertices)
}

// The graph's vertices where each of the shape's might be, as far as is quickly told.
pub fn narrowed_choices(shape: Adjacency, graph: Adjacency) -> List<BitSet> {
  claim allow_every_embedding(result, shape, graph)

  vertices = List.filled_by(shape.labels.size, vertex => vertex)
  var choices = vertices.map(vertex => choices_for(vertex, shape, graph))

  // A smaller shape has too few edges to rule out for this to pay. Chosen by timing bench/.
  if vertices.size > 12 { _ = narrow(shape, graph, edit choices, vertices) }
  choices
}

// Whether the vertex has a choice with more neighbors of this kind than the shape takes up.
pub fn has_spare_neighbor(
  vertex: Vertex,
  kind: ArcKind,
  choices: [BitSet],
  shape: Adjacency,
  graph: Adjacency,
) -> Bool {
  proved require allow_every_embedding(choices, shape, graph) and 0 <= vertex < choices.size
  claim result or every row: Row {
    every end: Vertex {
      not is_spare(end, vertex, kind, row, shape.outline(), graph.outline())
    }
  }

  taken = neighbor_count(shape, vertex, kind.link, kind.to_label)
  for choice in choices[vertex].iter() {
    invariant every each in 0..graph.labels.size {
      if choices[vertex].has(each) and not _rest.has(each) {
        neighbors(graph, each, kind.link, kind.to_label).size <= taken
      }
    }

    if neighbor_count(graph, choice, kind.link, kind.to_label) > taken { return true }
  }

  prove every row: Row {
    every end: Vertex {
      not is_spare(end, vertex, kind, row, shape.outline(), graph.outline())
    }
  } by {
    spare_adds_a_neighbor(end, vertex, kind, row, shape, graph)
  }

  false
}

// The graph's vertices that have the right label, and enough neighbors of each kind.
fn choices_for(vertex: Vertex, shape: Adjacency, graph: Adjacency) -> BitSet {
  claim every choice: Int {
    if result.has(choice) {
      0 <= choice < graph.labels.size and graph.labels.get(choice) == shape.labels.get(vertex)
    }
  }

  claim every row: Row {
    if row.embeds(shape.outline(), graph.outline()) and 0 <= vertex < shape.labels.size {
      result.has(row.vertices[vertex])
    }
  }

  needs = neighbors_needed(vertex, shape)
  var choices = BitSet.new()
  for choice, label in graph.labels {
    invariant every row: Row {
      if row.embeds(shape.outline(), graph.outline())
          and 0 <= vertex < shape.labels.size
          and 0 <= row.vertices[vertex] < choice {
        choices.has(row.vertices[vertex])
      }
    }

    if label != shape.labels[vertex] { continue }
    has_enough = needs.all(((kind, needed)) => {
      neighbor_count(graph, choice, kind.link, kind.to_label) >= needed
    })

    prove every row: Row {
      every need in needs {
        if row.embeds(shape.outline(), graph.outline()) and row.vertices[vertex] == choice {
          need.1 <= neighbors(graph, choice, need.0.link, need.0.to_label).size
        }
      }
    } by {
      keeps_neighbors(row, shape, graph, vertex, need.0.link, need.0.to_label)
    }

    if has_enough { choices.add(choice) }
  }

  choices
}

// How many neighbors of each kind the vertex has.
fn neighbors_needed(vertex: Vertex, shape: Adjacency) -> List<(ArcKind, Int)> {
  claim every need in result {
    need.1 == neighbors(shape, vertex, need.0.link, need.0.to_label).size
  }

  var needs = List<(ArcKind, Int)>()
  for arc in shape.arcs[vertex] {
    kind = shape.kind_of(arc)
    needs.push_unique((kind, neighbor_count(shape, vertex, kind.link, kind.to_label)))
  }

  needs
}

fn neighbor_count(graph: Adjacency, vertex: Vertex, link: Link, label: Label) -> Int {
  claim result == neighbors(graph, vertex, link, label).size

  graph.arcs[vertex].count(arc => arc.link == link and graph.labels[arc.to] == label)
}

// `changed` has the vertices whose choices have shrunk since the sets were last narrowed.
fn solve(
  shape: Adjacency,
  graph: Adjacency,
  take choices: List<BitSet>,
  take changed: List<Vertex>,
) -> List<Vertex>? {
  proved require have_labels(choices, shape, graph)
  proved require every vertex in 0..choices.size {
    changed.has(vertex) or is_narrowed(vertex, choices, shape, graph.outline())
  }

  claim if result is some(vertices) {
    Row { vertices }.embeds(shape.outline(), graph.outline())
  } else {
    every row: Row {
      not (row.embeds(shape.outline(), graph.outline()) and allows(old choices, row))
    }
  }

  loop {
    invariant have_labels(choices, shape, graph)
    invariant keeps_embeddings(old choices, choices, shape.outline(), graph.outline())

    if not narrow(shape, graph, edit choices, changed) { return none }
    if not can_all_differ(choices) { return none }

    vertex = most_constrained(choices) else return settled_choices(choices)
    choice = choices[vertex].first_from(0) else panic("narrowing leaves each vertex a choice")
    var guess = copy choices
    guess[vertex] = BitSet.of([choice])

    // allow(may-not-terminate): each level settles one more of the shape's vertices.
    if solve(shape, graph, guess, [vertex]) is some(embedding) { return embedding }
    changed = rule_out(vertex, choice, shape, graph, edit choices)
  }
}

// Removes a guess that failed, and those that differ from it only by swapping identical parts of
// the shape or of the graph. Returns the vertices whose choices may have shrunk.
fn rule_out(
  vertex: Vertex,
  choice: Size,
  shape: Adjacency,
  graph: Adjacency,
  edit choices: List<BitSet>,
) -> List<Vertex> {
  proved require is_hopeless(vertex, choice, choices, shape.outline(), graph.outline())
  claim has_shrunk(old choices, choices, result)
  claim keeps_embeddings(old choices, choices, shape.outline(), graph.outline())

  var hopeless = BitSet.of([choice])
  for other in choices[vertex].iter() {
    invariant are_hopeless(vertex, hopeless, choices, shape.outline(), graph.outline())

    if other != choice and can_swap_choices(choice, other, graph, choices) { hopeless.add(other) }
  }

  var alike: List<Vertex> = [vertex]
  for other in 0..choices.size {
    invariant every each in alike {
      are_hopeless(each, hopeless, choices, shape.outline(), graph.outline())
    }

    if other != vertex and can_swap_vertices(vertex, other, shape, choices) { alike.push(other) }
  }

  for each in alike { choices[each].remove_all(hopeless) }

  alike
}

// Whether two of the graph's vertices are in identical parts that no guess has told apart.
fn can_swap_choices(a: Vertex, b: Vertex, graph: Adjacency, choices: [BitSet]) -> Bool {
  claim if result { are_choices_alike(a, b, choices, graph.outline()) }

  places = find_swap(graph, b, a) else return false
  if not choices.all(set => set.list().all(choice => set.has(places[choice]))) { return false }

  proof swapping_choices(a, b, Row { vertices: places }, choices, graph.outline())
  true
}

// Whether two of the shape's vertices are in identical parts that no guess has told apart.
fn can_swap_vertices(a: Vertex, b: Vertex, shape: Adjacency, choices: [BitSet]) -> Bool {
  claim if result { are_vertices_alike(a, b, choices, shape.outline()) }

  places = find_swap(shape, a, b) else return false
  for vertex, place in places {
    if not choices[vertex].has_all(choices[place]) { return false }
  }

  proof swapping_vertices(a, b, Row { vertices: places }, choices, shape.outline())
  true
}

// The undecided vertex that has the fewest choices.
fn most_constrained(choices: [BitSet]) -> Vertex? {
  claim if result is none {
    every set in choices { not has_several(set) }
  }

  if not choices.any(has_several) { return none }
  choices.find_min_by(set => if has_several(set) { set.count() } else { Int.max_value() })
}

fn has_several(set: BitSet) -> Bool {
  set.first_from(0) is some(first) and set.first_from(first + 1) is not none
}

fn settled_choices(choices: [BitSet]) -> List<Vertex> {
  claim result.size == choices.size and every at, set in choices { set.first_from(0) == result[at] }

  choices.map(set => set.first_from(0) else panic("narrowing leaves each vertex a choice"))
}

// Removes the choices that no neighbor's choice is joined to, and those that another vertex has
// settled on. Returns false if that leaves a vertex with none.
fn narrow(
  shape: Adjacency,
  graph: Adjacency,
  edit choices: List<BitSet>,
  take changed: List<Vertex>,
) -> Bool {
  proved require choices.size == shape.labels.size
  proved require every vertex in 0..choices.size {
    changed.has(vertex) or is_narrowed(vertex, choices, shape, graph.outline())
  }

  claim choices.size == old choices.size
    and every at, set in choices { is_within(set, (old choices)[at]) }
  claim keeps_embeddings(old choices, choices, shape.outline(), graph.outline())
  claim if result {
    every vertex in 0..choices.size { is_narrowed(vertex, choices, shape, graph.outline()) }
  } else {
    every row: Row { not allows(choices, row) }
  }

  var joined = BitSet.new()
  while changed.pop() is some(vertex) {
    invariant choices.size == old choices.size
      and every at, set in choices { is_within(set, (old choices)[at]) }
    invariant keeps_embeddings(old choices, choices, shape.outline(), graph.outline())
    invariant every each in 0..choices.size {
      changed.has(each) or is_narrowed(each, choices, shape, graph.outline())
    }

    spec before = choices
    spec waiting = changed
    first = choices[vertex].first_from(0) else return false
    if not has_several(choices[vertex]) {
      for other in 0..choices.size {
        invariant has_shrunk(before, choices, changed)
          and every each in waiting { changed.has(each) }
        invariant keeps_embeddings(before, choices, shape.outline(), graph.outline())
        invariant every each in 0..other { each == vertex or not choices[each].has(first) }

        if other != vertex and choices[other].remove(first) { changed.push_unique(other) }
      }
    }

    spec reserved = choices
    for done, wanted in shape.arcs[vertex] {
      invariant has_shrunk(before, choices, changed) and every each in waiting { changed.has(each) }
      invariant every at, set in choices { is_within(set, reserved[at]) }
      invariant keeps_embeddings(before, choices, shape.outline(), graph.outline())
      invariant every arc in shape.arcs[vertex][..done] {
        are_joined(before[vertex], choices[arc.to], arc, graph.outline())
      }

      find_joined(graph, choices[vertex], wanted, edit joined)
      if not joined.has_all(choices[wanted.to]) {
        choices[wanted.to].retain_all(joined)
        changed.push_unique(wanted.to)
      }
    }
  }

  true
}

// Sets `joined` to the vertices that an arc like `wanted` leads to, from any of `near`.
fn find_joined(graph: Adjacency, near: BitSet, wanted: Arc, edit joined: BitSet) {
  proved require wanted.count > 0
  claim are_joined(near, joined, wanted, graph.outline())
  claim every from: Int {
    every to: Int {
      if near.has(from) and graph.outline().edge_count(from, to, wanted.link) >= wanted.count {
        joined.has(to)
      }
    }
  }

  joined.clear()
  for choice in near.iter() {
    invariant are_joined(near, joined, wanted, graph.outline())
    invariant every from: Int {
      every to: Int {
        if near.has(from)
            and not _rest.has(from)
            and graph.outline().edge_count(from, to, wanted.link) >= wanted.count {
          joined.has(to)
        }
      }
    }

    spec before = joined
    for done, arc in graph.arcs[choice] {
      invariant is_within(before, joined) and every each in graph.arcs[choice][..done] {
        if each.link == wanted.link and each.count >= wanted.count { joined.has(each.to) }
      }

      if arc.link == wanted.link and arc.count >= wanted.count { joined.add(arc.to) }
    }
  }
}

// Whether each vertex can have a choice to itself, by Kuhn's bipartite matching. Without this,
// finding that ten lanes don't fit into nine would take 9! guesses.
fn can_all_differ(choices: [BitSet]) -> Bool {
  claim result or every row: Row {
    not (allows(choices, row) and row.vertices.all_distinct(vertex => vertex))
  }

  var held = List<Vertex?>.filled(choices.size, none), tried = BitSet.new()
  for vertex in 0..choices.size {
    invariant held.size == choices.size and every later in vertex..held.size { held[later] is none }

    tried.clear()
    spec before = tried
    if not assign(vertex, choices, edit held, edit tried) {
      prove every row: Row {
        not (allows(choices, row) and row.vertices.all_distinct(each => each))
      } by {
        too_few_choices(vertex, choices, held, before, tried, row)
      }

      return false
    }
  }

  true
}

// Gives a vertex a choice that's free, or whose holder can move to another.
fn assign(vertex: Vertex, choices: [BitSet], edit held: [Vertex?], edit tried: BitSet) -> Bool {
  proved require held.size == choices.size
  claim every other, choice in old held {
    other == vertex or choice is not none or held[other] is none
  }

  claim if not result {
    held == old held
      and is_within(old tried, tried)
      and is_within(choices[vertex], tried)
      and are_dead_ends(old tried, tried, choices, held)
  }

  for choice in choices[vertex].iter() {
    invariant every each: Int {
      if choices[vertex].has(each) { _rest.has(each) or tried.has(each) }
    }

    if not tried.add(choice) { continue }

    // allow(may-not-terminate): each level moves the holder of a choice that wasn't tried before.
    if held.find(choice) is some(holder) and not assign(holder, choices, edit held, edit tried) {
      continue
    }

    held[vertex] = choice
    return true
  }

  false
}
