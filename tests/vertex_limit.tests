// The vertex limit, alone and with the other options.
import gspan { Graph, Options }
import random
import ./mining { all, closed, maximal, patterns_in, shapes_and_graphs, summaries, summary }
import ./samples { chains, random_graphs }
import ./sketch { sketch, sketch_chain }

test "a vertex limit leaves out the patterns that have more vertices" {
  expect gspan.mine(chains(), Options { ..all, max_vertices: 1 }).count() == 0
  expect summaries(chains(), Options { ..all, max_vertices: 2 })
    == ["AB/1 in [0, 1]", "BC/1 in [0, 1, 2]", "CD/1 in [0, 1]"]
  expect summaries(chains(), Options { ..all, max_vertices: 3 }) == [
    "AB/1 in [0, 1]", "ABC/2 in [0, 1]", "BC/1 in [0, 1, 2]", "BCD/2 in [0, 1]", "CD/1 in [0, 1]",
  ]
  expect summaries(chains(), Options { ..all, max_vertices: 4 }) == summaries(chains(), all)
}

test "batches are filled with the patterns that are within the vertex limit" {
  batches = gspan.mine(chains(), Options { ..all, max_vertices: 3, batch_size: 2 })
  expect batches.map(batch => batch.size) == [2, 2, 1]
}

fn phenols() -> List<Graph> {
  List.filled(2, sketch("CCCCCCO", "0-1 1-2 2-3 3-4 4-5 5-0 0-6"))
}

test "a pattern at the vertex limit can still close a ring" {
  (max_vertices, count, rings): (Int, Int, List<Text>) = each(
    (5, 10, []),
    (6, 15, ["CCCCCC/6 in [0, 1]"]),
    (7, 19, ["CCCCCC/6 in [0, 1]", "CCCCCCO/7 in [0, 1]"]),
  )

  patterns = patterns_in(phenols(), Options { ..all, max_vertices })
  expect patterns.size == count
  expect patterns
      .filter(pattern => pattern.shape.edges.size >= pattern.shape.vertices.size)
      .map(summary)
    == rings
}

fn tetrahedra() -> List<Graph> { List.filled(2, sketch("CCCC", "0-1 0-2 0-3 1-2 1-3 2-3")) }

test "a pattern has to meet the vertex limit, the size limit and the least size" {
  three = Options { ..all, max_vertices: 3 }
  expect summaries(tetrahedra(), three) == ["CC/1 in [0, 1]", "CCC/2 in [0, 1]", "CCC/3 in [0, 1]"]
  expect summaries(tetrahedra(), Options { ..three, min_edges: 3 }) == ["CCC/3 in [0, 1]"]
  expect gspan.mine(tetrahedra(), Options { ..three, min_edges: 4 }).count() == 0
  expect summaries(tetrahedra(), Options { ..all, max_vertices: 4 }).size == 9
  expect summaries(tetrahedra(), Options { ..all, max_vertices: 4, max_edges: 3 }).size == 5
}

test "a loop or a parallel edge adds no vertex" {
  graphs = List.filled(2, Graph { ..sketch("", "0>1 0>1 1>1"), vertices: ["build", "test"] })
  expect summaries(graphs, Options { ..all, max_vertices: 1 }) == ["test/1 in [0, 1]"]
  two = summaries(graphs, Options { ..all, max_vertices: 2 })
  expect two.size == 5 and two.has("buildtest/3 in [0, 1]")
}

test "one vertex can gain loops of either kind" {
  graphs: List<Graph> = [sketch("A", "0-0 0-0 0>0"), sketch("A", "0-0 0-0"), sketch("A", "0-0 0>0")]
  found: List<(Graph, List<Int>)> = [
    (sketch("A", "0-0"), [0, 1, 2]),
    (sketch("A", "0-0 0-0"), [0, 1]),
    (sketch("A", "0-0 0>0"), [0, 2]),
    (sketch("A", "0>0"), [0, 2]),
  ]

  (choice, first, end) = each((all, 0, 4), (closed, 0, 3), (maximal, 1, 3))
  options = Options { ..choice, max_vertices: 1 }
  expect shapes_and_graphs(graphs, options) == found[first..end]
  expect not patterns_in(graphs, options).any(pattern => pattern.is_cut_short)
}

test "a larger pattern that's at the vertex limit still leaves a smaller one out" {
  triangle = sketch("CCC", "0-1 1-2 2-0")
  graphs: List<Graph> = [triangle, triangle, sketch_chain("CCC")]
  expect summaries(graphs, Options { ..closed, max_vertices: 3 })
    == ["CCC/2 in [0, 1, 2]", "CCC/3 in [0, 1]"]
  expect summaries(graphs, Options { ..maximal, max_vertices: 3 }) == ["CCC/3 in [0, 1]"]
}

test "a pattern isn't left out, or marked, for one that has too many vertices" {
  max_edges = each(2, 99)
  expect summaries(chains(), Options { ..closed, max_edges, max_vertices: 3 })
    == ["ABC/2 in [0, 1]", "BC/1 in [0, 1, 2]", "BCD/2 in [0, 1]"]
  expect summaries(chains(), Options { ..maximal, max_edges, max_vertices: 3 })
    == ["ABC/2 in [0, 1]", "BCD/2 in [0, 1]"]
}

test "a pattern at both limits is marked if it can gain an edge between its own vertices" {
  options = Options { ..each(closed, maximal), max_vertices: 3 }
  expect summaries(tetrahedra(), Options { ..options, max_edges: 2 })
    == ["CCC/2 in [0, 1], cut short"]
  expect summaries(tetrahedra(), Options { ..options, max_edges: 3 }) == ["CCC/3 in [0, 1]"]
}

test "a vertex limit only removes the patterns that have more vertices" (seed: u32) {
  var rng = random.new(seed)
  graphs = random_graphs(edit rng)
  options = Options { min_support: 1 + rng.below(2), max_edges: 7, max_vertices: 1 + rng.below(5) }
  unlimited = patterns_in(graphs, Options { ..options, max_vertices: Int.max_value() })
  expect patterns_in(graphs, options)
    == unlimited.filter(pattern => pattern.shape.vertices.size <= options.max_vertices)
}
