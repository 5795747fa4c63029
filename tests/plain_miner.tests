import random
import ./mining { patterns_in }
import ./samples { random_graphs, random_vertex_limit }
import ./sketch { sketch }

// The brute-force model judges the package on the same kind of input, so this ties the two models.
test "the plain miner agrees with the package on small collections" (seed: u32, report: Report) {
  var rng = random.new(seed)
  options = Options {
    min_support: 1 + rng.below(3),
    max_edges: 1 + rng.below(7),
    report,
    max_vertices: random_vertex_limit(edit rng),
  }

  graphs = random_graphs(edit rng)
  expect mistake_in(patterns_in(graphs, options), graphs, options) is none
}

test "the plain miner notices a missed pattern, a repeat, a wrong list of graphs and a wrong mark" {
  graphs: List<Graph> = [sketch("AB", "0-1"), sketch("BA", "0-1")]
  options = Options { min_support: 1, max_edges: 1 }
  right = patterns_in(graphs, options)[0]
  (patterns, words): (List<Pattern>, Text) = each(
    ([], "was missed"),
    ([right, Pattern { ..right, shape: sketch("BA", "0-1") }], "is repeated"),
    ([Pattern { ..right, graphs: [0] }], "lists [0], not [0, 1]"),
    ([Pattern { ..right, is_cut_short: true }], "is marked wrongly"),
  )

  expect mistake_in(patterns, graphs, options) is some(mistake) and mistake.contains(words)
}
