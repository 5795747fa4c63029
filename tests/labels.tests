// How labels are compared, and that they don't change how a shape is written.
import gspan { Edge, Graph, Options }
import random
import ./mining { all, patterns_in, shapes_in }
import ./samples { random_graphs }
import ./sketch { sketch }
import ../bench/collections { renumbered }

const small = Options { min_support: 1, max_edges: 4 }

// Folding case, trimming, normalizing, parsing or cutting short would make some of these equal.
fn lookalikes() -> List<Text> {
  long = "x".repeat(300)
  cases: List<Text> = ["C", "c", "Cl", "CL", "Ca", "lC"]
  spaces: List<Text> = ["", " ", " C", "C ", "C\n", "C\u{0}", "C l", "C  l"]
  accents: List<Text> = ["e", "\u{e9}", "e\u{301}", "\u{c9}", "\u{e8}"]
  others: List<Text> = ["1", "01", "*", long + "a", long + "b"]
  cases + spaces + accents + others
}

type Place = vertex | edge

fn with_label(label: Str, place: Place) -> Graph {
  match place {
    :vertex => Graph { vertices: [label, label], edges: [Edge { from: 0, to: 1, label: "C" }] }
    :edge => Graph { vertices: ["C", "C"], edges: [Edge { from: 0, to: 1, label }] }
  }
}

test "a label matches only the same bytes, and comes back as it was given" {
  place = each(Place.all)
  graphs = lookalikes().map(label => with_label(label, place))
  patterns = patterns_in(graphs + graphs, all).sorted_by(pattern => pattern.graphs[0])
  expect patterns.map(pattern => pattern.shape) == graphs
  for at, pattern in patterns { expect pattern.graphs == [at, at + graphs.size] }
}

test "a shape is written the same way whichever of its labels is met first, or is commonest" {
  graph = each(sketch("BDF", "0-1y 1>2w 2-0x"), sketch("FDB", "0-2x 1>0w 1-2y"))
  others: List<Graph> = each(
    [],
    [sketch("FFFD", "0-1y 1-2y 2-3x")],
    [sketch("GEDCA", "0-1z 1-2x 3>4a"), sketch("DD", "0-1w")],
  )

  shapes = shapes_in(others + [graph], small)
  expect shapes.has(sketch("BFD", "0-1x 2>1w 2-0y"))
}

// Other labels sort before, between and after those of `random_graphs`.
const more_labels: List<Text> = ["c", "b", "ab", "a", "B", " ", ""]

test "a shape is written the same way among other graphs and labels" (seed: u32) {
  var rng = random.new(seed)
  graphs = random_graphs(edit rng)
  var mixed = random_graphs(edit rng)
  for edit graph in mixed {
    for edit label in graph.vertices { label = more_labels[rng.below(more_labels.size)] }
    for edit edge in graph.edges { edge.label = more_labels[rng.below(more_labels.size)] }
  }

  mixed.append(graphs.map(graph => renumbered(graph, edit rng)))
  rng.shuffle(edit mixed)
  shapes = shapes_in(mixed, small)
  for shape in shapes_in(graphs, small) { expect shapes.has(shape) }
}
