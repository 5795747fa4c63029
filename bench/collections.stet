// Made-up graphs of the kinds that the package is meant for, which the benchmark and the tests
// share.
import gspan { Edge, Graph }
import random { Rng }

const elements: List<Text> = ["C", "C", "C", "C", "C", "C", "C", "N", "O", "S"]
const tasks: List<Text> = ["fetch", "parse", "check", "convert", "score", "store"]
const max_bonds = 4

// A ring of six carbons, with 10 to 29 more atoms in side chains.
pub fn molecule(edit rng: Rng) -> Graph {
  var graph = Graph {
    vertices: List.filled(6, "C"),
    edges: List.filled_by(6, atom => Edge { from: atom, to: (atom + 1) % 6, label: "aromatic" }),
  }

  for _ in 0..10 + rng.below(20) {
    newest = graph.vertices.size - 1
    nearby = newest - rng.below(4)
    from = if degree(graph, nearby) < max_bonds { nearby } else { newest }
    to = add_vertex(edit graph, elements[rng.below(elements.size)])
    graph.edges.push(Edge { from, to, label: if rng.chance(0.1) { "double" } else { "single" } })
  }

  graph
}

pub fn with_hydrogens(take graph: Graph) -> Graph {
  for from in 0..graph.vertices.size {
    for _ in degree(graph, from)..max_bonds {
      to = add_vertex(edit graph, "H")
      graph.edges.push(Edge { from, to, label: "single" })
    }
  }

  graph
}

// Three stages, each of which splits into identical lanes and joins them again.
pub fn workflow(edit rng: Rng, max_lanes: Int) -> Graph {
  var graph = Graph { vertices: ["gate"], edges: [] }, split = 0
  for _ in 0..3 {
    join = add_vertex(edit graph, "gate")
    lane = List.filled_by(1 + rng.below(2), _ => tasks[rng.below(tasks.size)])
    for _ in 0..=rng.below(max_lanes) {
      last = add_steps(edit graph, split, lane)
      graph.edges.push(Edge { from: last, to: join, is_directed: true })
    }

    split = join
  }

  graph
}

// A split into identical lanes of these steps, and a join.
pub fn rejoining_lanes(lanes: Int, steps: List<Text>) -> Graph {
  var graph = Graph { vertices: ["split", "join"], edges: [] }
  for _ in 0..lanes {
    last = add_steps(edit graph, 0, steps)
    graph.edges.push(Edge { from: last, to: 1, is_directed: true })
  }

  graph
}

// A checkout that starts some identical tasks, and a chain of steps.
pub fn pipeline(task: Text, task_count: Int, steps: List<Text>) -> Graph {
  var graph = Graph { vertices: ["checkout"] + List.filled(task_count, task), edges: [] }
  for to in 1..=task_count { graph.edges.push(Edge { from: 0, to, is_directed: true }) }
  _ = add_steps(edit graph, 0, steps)
  graph
}

// A split that starts some identical tests.
pub fn fan(tests: Int) -> Graph {
  edges = List.filled_by(tests, at => Edge { from: 0, to: at + 1, is_directed: true })
  Graph { vertices: ["split"] + List.filled(tests, "test"), edges }
}

// Gives each vertex with this label a log of its own, which is named by its number among them.
pub fn with_logs(take graph: Graph, label: Str, name: fn(Int) -> Text) -> Graph {
  var logs = 0
  for from in 0..graph.vertices.size {
    if graph.vertices[from] != label { continue }
    to = add_vertex(edit graph, name(logs))
    graph.edges.push(Edge { from, to, is_directed: true })
    logs += 1
  }

  graph
}

pub fn ring(size: Int) -> Graph {
  edges = List.filled_by(size, from => Edge { from, to: (from + 1) % size })
  Graph { vertices: List.filled(size, "C"), edges }
}

// A ring whose edges all point the same way.
pub fn cycle(size: Int) -> Graph {
  var graph = ring(size)
  for edit edge in graph.edges { edge.is_directed = true }
  graph
}

pub fn chain(vertices: List<Text>) -> Graph {
  Graph { vertices, edges: List.filled_by(vertices.size - 1, from => Edge { from, to: from + 1 }) }
}

// A hub whose spokes all differ, so that each set of them is a pattern. Each vertex is labeled with
// its position, so `hub` says where the hub's label sorts among the others.
pub fn star(spokes: Int, hub: Int = 0) -> Graph {
  Graph {
    vertices: List.filled_by(spokes + 1, vertex => vertex.zero_pad(2)),
    edges: List.filled_by(spokes, spoke => Edge {
      from: hub,
      to: (hub + 1 + spoke) % (spokes + 1),
    }),
  }
}

// Rings of one size, each joined to the next from its far side.
pub fn row_of_rings(count: Int, size: Int) -> Graph {
  var graph = Graph { vertices: List.filled(count * size, "C"), edges: [] }
  for from in 0..count * size {
    (first, at) = (from - from % size, from % size)
    graph.edges.push(Edge { from, to: first + (at + 1) % size })
    if at == size / 2 and first + size < count * size {
      graph.edges.push(Edge { from, to: first + size })
    }
  }

  graph
}

// Fused six-rings, like a flake of graphene.
pub fn sheet(rows: Int, columns: Int) -> Graph {
  var graph = Graph { vertices: List.filled(rows * columns, "C"), edges: [] }
  for from in 0..rows * columns {
    (row, column) = (from / columns, from % columns)
    if column + 1 < columns { graph.edges.push(Edge { from, to: from + 1 }) }
    if row + 1 < rows and (row + column) % 2 == 0 {
      graph.edges.push(Edge { from, to: from + columns })
    }
  }

  graph
}

// Twelve vertices with one label, and an edge between half of the pairs.
pub fn dense(edit rng: Rng) -> Graph {
  var graph = Graph { vertices: List.filled(12, ""), edges: [] }
  for to in 0..graph.vertices.size {
    for from in 0..to {
      if rng.chance(0.5) { graph.edges.push(Edge { from, to }) }
    }
  }

  graph
}

// The same graph, with its vertices and edges in another order.
pub fn renumbered(graph: Graph, edit rng: Rng) -> Graph {
  var numbers = List.filled_by(graph.vertices.size, vertex => vertex)
  rng.shuffle(edit numbers)
  var vertices = copy graph.vertices
  for vertex, label in graph.vertices { vertices[numbers[vertex]] = label }

  var edges =
    graph.edges.map(edge => Edge { ..edge, from: numbers[edge.from], to: numbers[edge.to] })
  rng.shuffle(edit edges)
  Graph { vertices, edges }
}

fn add_vertex(edit graph: Graph, label: Str) -> Int {
  graph.vertices.push(label)
  graph.vertices.size - 1
}

// Adds steps that follow one another from the vertex `start`, and returns the last.
fn add_steps(edit graph: Graph, start: Int, steps: [Text]) -> Int {
  var from = start
  for step in steps {
    to = add_vertex(edit graph, step)
    graph.edges.push(Edge { from, to, is_directed: true })
    from = to
  }

  from
}

fn degree(graph: Graph, vertex: Int) -> Int {
  graph.edges.count(edge => edge.from == vertex or edge.to == vertex)
}
