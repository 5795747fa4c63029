// Decides whether a graph contains a shape, without listing the ways that it does.
//
// Each vertex of the shape has a set of choices among the graph's vertices. The sets are narrowed
// after every guess, so that a hopeless guess is usually dropped at once, and not after trying all
// the arrangements of a graph's identical parts.
import bitset { BitSet }
import ./adjacency { Adjacency, Label, Link, Vertex }

// Returns the graph's vertex for each of the shape's, or none if the graph doesn't contain it.
pub fn find_embedding(shape: Adjacency, graph: Adjacency) -> List<Vertex>? {
  vertices = List.filled_by(shape.labels.size, vertex => vertex)
  solve(shape, graph, vertices.map(vertex => choices_for(vertex, shape, graph)), vertices)
}

// The graph's vertices that have the right label, and enough neighbors of each kind.
fn choices_for(vertex: Vertex, shape: Adjacency, graph: Adjacency) -> BitSet {
  var choices = BitSet.new()
  for choice, label in graph.labels {
    if label != shape.labels[vertex] { continue }
    has_enough = shape.arcs[vertex].all(arc => {
      far_label = shape.labels[arc.to]
      needed = neighbor_count(shape, vertex, arc.link, far_label)
      neighbor_count(graph, choice, arc.link, far_label) >= needed
    })

    if has_enough { choices.add(choice) }
  }

  choices
}

fn neighbor_count(graph: Adjacency, vertex: Vertex, link: Link, label: Label) -> Int {
  graph.arcs[vertex].count(arc => arc.link == link and graph.labels[arc.to] == label)
}

// `changed` has the vertices whose choices have shrunk since the sets were last narrowed.
fn solve(
  shape: Adjacency,
  graph: Adjacency,
  take choices: List<BitSet>,
  take changed: List<Vertex>,
) -> List<Vertex>? {
  if not narrow(shape, graph, edit choices, changed) { return none }
  if not can_all_differ(choices) { return none }

  vertex = most_constrained(choices) else return choices.flat_map(only => only.list())
  for choice in choices[vertex].iter() {
    var guess = copy choices
    guess[vertex] = BitSet.of([choice])

    // allow(may-not-terminate): each level settles one more of the shape's vertices.
    if solve(shape, graph, guess, [vertex]) is some(embedding) { return embedding }
  }

  none
}

// The undecided vertex that has the fewest choices.
fn most_constrained(choices: [BitSet]) -> Vertex? {
  counts = choices.map(set => set.count())
  counts.find(try counts.filter(count => count > 1).min())
}

// Removes the choices that no neighbor's choice is joined to, and those that another vertex has
// settled on. Returns false if that leaves a vertex with none.
fn narrow(
  shape: Adjacency,
  graph: Adjacency,
  edit choices: List<BitSet>,
  take changed: List<Vertex>,
) -> Bool {
  var joined = BitSet.new()
  while changed.pop() is some(vertex) {
    first = choices[vertex].first_from(0) else return false
    if choices[vertex].count() == 1 {
      for other in 0..choices.size {
        if other != vertex and choices[other].remove(first) { changed.push_unique(other) }
      }
    }

    for wanted in shape.arcs[vertex] {
      joined.clear()
      for choice in choices[vertex].iter() {
        for arc in graph.arcs[choice] {
          if arc.link == wanted.link and arc.count >= wanted.count { joined.add(arc.to) }
        }
      }

      if not joined.has_all(choices[wanted.to]) {
        choices[wanted.to].retain_all(joined)
        changed.push_unique(wanted.to)
      }
    }
  }

  true
}

// Whether each vertex can have a choice to itself, by Kuhn's bipartite matching. Without this,
// finding that ten lanes don't fit into nine would take 9! guesses.
fn can_all_differ(choices: [BitSet]) -> Bool {
  var held = List<Vertex?>.filled(choices.size, none), tried = BitSet.new()
  for vertex in 0..choices.size {
    tried.clear()
    if not assign(vertex, choices, edit held, edit tried) { return false }
  }

  true
}

// Gives a vertex a choice that's free, or whose holder can move to another.
fn assign(vertex: Vertex, choices: [BitSet], edit held: [Vertex?], edit tried: BitSet) -> Bool {
  for choice in choices[vertex].iter() {
    if not tried.add(choice) { continue }

    // allow(may-not-terminate): each level moves the holder of a choice that wasn't tried before.
    if held.find(choice) is some(holder) and not assign(holder, choices, edit held, edit tried) {
      continue
    }

    held[vertex] = choice
    return true
  }

  false
}
