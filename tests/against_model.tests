// Compares whole answers for small graphs with those of the brute-force miner in model.tests.
import gspan { Graph, Options, Report }
import random { Rng }
import ./mining { patterns_in }
import ./model { expect_right }
import ./samples { random_graphs }
import ./sketch { sketch }

fn expect_same_as_model(graphs: List<Graph>, options: Options) {
  expect_right(patterns_in(graphs, options), graphs, options)
}

fn random_options(report: Report, max_vertices: Int, edit rng: Rng) -> Options {
  max_edges = 1 + rng.below(7)
  Options {
    min_support: 1 + rng.below(3),
    max_edges,
    batch_size: 1 + rng.below(9),
    min_edges: if rng.chance(0.5) { 1 } else { 1 + rng.below(max_edges) },
    report,
    max_vertices,
  }
}

test "random collections give the model's patterns, with or without a vertex limit" (seed: u32) {
  var rng = random.new(seed)
  for report in [Report.all, :closed, :maximal] {
    for max_vertices in [Int.max_value(), 1 + rng.below(4)] {
      expect_same_as_model(random_graphs(edit rng), random_options(report, max_vertices, edit rng))
    }
  }
}

// One graph for each set of the edges.
fn parts_of(whole: Graph) -> List<Graph> {
  var parts: List<Graph> = [Graph { ..whole, edges: [] }]
  for edge in whole.edges {
    parts.append(parts.map(each => Graph { ..each, edges: each.edges + [edge] }))
  }

  parts
}

test "the parts of a small dense graph give the model's patterns" {
  whole = each(
    sketch("AAAA", "0-1 0-2 0-3 1-2 1-3 2-3"),
    sketch("BABA", "0-1x 0-2 0-3 1-2 1-3x 2-3"),
    sketch("AAA", "0>1 1>0 0>2 2>0 1>2 2>1 0>0"),
    sketch("AA", "0-1 1-0 0>1 0>1 0-0 0>0 1-1"),
  )

  options = Options {
    min_support: each(1, 16, 17),
    max_edges: 7,
    report: each(Report.all, :closed, :maximal),
    max_vertices: each(whole.vertices.size - 1, Int.max_value()),
  }

  expect_same_as_model(parts_of(whole), options)
}
