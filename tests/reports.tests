// Worked cases of closed and maximal patterns, and of the least size.
import gspan { Graph, Location, Options, Report }
import ./mining { all, closed, maximal, patterns_in, shapes_and_graphs, summaries, summary }
import ./samples { chains }
import ./sketch { sketch, sketch_chain }
import ../bench/collections { rejoining_lanes }

test "a piece is closed if it's in more graphs than the whole, but is never maximal" {
  max_edges = each(3, 99, Int.max_value())
  expect summaries(chains(), Options { ..all, max_edges }).size == 6
  expect summaries(chains(), Options { ..closed, max_edges })
    == ["ABCD/3 in [0, 1]", "BC/1 in [0, 1, 2]"]
  expect summaries(chains(), Options { ..maximal, max_edges }) == ["ABCD/3 in [0, 1]"]
}

test "a pattern at the size limit is kept, and marked if a higher limit would leave it out" {
  expect summaries(chains(), Options { ..closed, max_edges: 2 })
    == ["ABC/2 in [0, 1], cut short", "BC/1 in [0, 1, 2]", "BCD/2 in [0, 1], cut short"]
  expect summaries(chains(), Options { ..maximal, max_edges: 2 })
    == ["ABC/2 in [0, 1], cut short", "BCD/2 in [0, 1], cut short"]
}

test "each choice marks only what it would leave out" {
  expect summaries(chains(), Options { ..all, max_edges: 1 })
    == ["AB/1 in [0, 1]", "BC/1 in [0, 1, 2]", "CD/1 in [0, 1]"]
  expect summaries(chains(), Options { ..closed, max_edges: 1 })
    == ["AB/1 in [0, 1], cut short", "BC/1 in [0, 1, 2]", "CD/1 in [0, 1], cut short"]
  expect summaries(chains(), Options { ..maximal, max_edges: 1 })
    == ["AB/1 in [0, 1], cut short", "BC/1 in [0, 1, 2], cut short", "CD/1 in [0, 1], cut short"]
}

test "batches are filled with the patterns that are kept" {
  batches = gspan.mine(chains(), Options { ..closed, max_edges: 2, batch_size: 2 })
  expect batches.map(batch => batch.size) == [2, 1]
}

test "a least size works with each choice" {
  expect summaries(chains(), Options { ..all, min_edges: 2 })
    == ["ABC/2 in [0, 1]", "ABCD/3 in [0, 1]", "BCD/2 in [0, 1]"]
  expect summaries(chains(), Options { ..closed, min_edges: 2 }) == ["ABCD/3 in [0, 1]"]
  expect gspan.mine(chains(), Options {
    ..all,
    min_edges: 4,
    report: each(Report.all, :closed, :maximal),
  }).count() == 0
}

test "each choice marks its own patterns, when the least size is the size limit" {
  graphs = ["ABCD", "ABCD", "ABC"].map(labels => sketch_chain(labels))
  (report, first, second): (Report, Text, Text) = each(
    (:all, "ABC/2 in [0, 1, 2]", "BCD/2 in [0, 1]"),
    (:closed, "ABC/2 in [0, 1, 2]", "BCD/2 in [0, 1], cut short"),
    (:maximal, "ABC/2 in [0, 1, 2], cut short", "BCD/2 in [0, 1], cut short"),
  )

  options = Options { ..all, min_edges: 2, max_edges: 2, batch_size: 1, report }
  expect gspan.mine(graphs, options).map(batch => batch.map(summary)) == [[first], [second]]
}

test "a pattern that has two ways to grow, each in just some of its graphs, is only closed" {
  graphs: List<Graph> = [sketch_chain("ABC"), sketch_chain("ABD"), sketch("ABCD", "0-1 1-2 1-3")]
  expect summaries(graphs, all).size == 5
  expect summaries(graphs, closed) == ["AB/1 in [0, 1, 2]", "ABC/2 in [0, 2]", "ABD/2 in [1, 2]"]
  expect summaries(graphs, maximal) == ["ABC/2 in [0, 2]", "ABD/2 in [1, 2]"]
  expect patterns_in(graphs, closed)[2].example.graph == 1
}

test "the separate pieces of a graph are never one pattern" {
  graphs: List<Graph> = [
    sketch("", ""),
    sketch("ABCD", "0-1 2-3"),
    sketch("DCBA", "3-2 1-0"),
    sketch("AB", ""),
  ]
  patterns = patterns_in(graphs, each(all, closed, maximal))
  expect patterns.map(summary) == ["AB/1 in [1, 2]", "CD/1 in [1, 2]"]
  expect patterns[1].example == Location { graph: 1, vertices: [2, 3], edges: [1] }
}

test "a pattern that grows differently in each graph is kept" {
  options = Options { ..each(closed, maximal), max_edges: each(1, 99) }
  expect summaries([sketch_chain("ABC"), sketch_chain("ABD")], options) == ["AB/1 in [0, 1]"]
}

test "a pattern is left out even if one of its repeats can't grow" {
  graphs: List<Graph> = [sketch("ABABC", "0-1 2-3 3-4"), sketch_chain("ABC")]
  expect summaries(graphs, each(closed, maximal)) == ["ABC/2 in [0, 1]"]
}

test "a larger pattern needn't have more vertices" {
  triangle = sketch("CCC", "0-1 1-2 2-0")
  graphs: List<Graph> = [triangle, triangle, sketch_chain("CCC")]
  expect summaries(graphs, closed) == ["CCC/2 in [0, 1, 2]", "CCC/3 in [0, 1]"]
  expect summaries(graphs, maximal) == ["CCC/3 in [0, 1]"]
}

test "an edge that points the other way doesn't make a cycle" {
  cycle = sketch("ABC", "0>1 1>2 2>0")
  graphs: List<Graph> = [cycle, sketch("ABC", "0>1 1>2 0>2"), cycle]
  expect patterns_in(graphs, all).size == 7
  expect shapes_and_graphs(graphs, closed)
    == [(sketch("ABC", "0>1 1>2"), [0, 1, 2]), (cycle, [0, 2])]
  expect shapes_and_graphs(graphs, maximal) == [(cycle, [0, 2])]
  expect not patterns_in(graphs, each(all, closed, maximal)).any(pattern => pattern.is_cut_short)
}

test "a loop or a parallel edge makes a pattern larger" {
  retried = Graph { ..sketch("", "0>1 0>1 1>1"), vertices: ["build", "test"] }
  graphs: List<Graph> = [retried, retried, Graph { ..retried, edges: sketch("", "0>1 1>0").edges }]
  expect summaries(graphs, all).size == 5
  expect summaries(graphs, closed) == ["buildtest/1 in [0, 1, 2]", "buildtest/3 in [0, 1]"]
  expect summaries(graphs, maximal) == ["buildtest/3 in [0, 1]"]
}

test "workflows with identical lanes come down to the whole ones" {
  graphs = [8, 9, 9].map(lanes => rejoining_lanes(lanes, ["test"]))
  eight = "jointestsplit{"test".repeat(7)}/16 in [0, 1, 2]"
  nine = "jointestsplit{"test".repeat(8)}/18 in [1, 2]"
  expect summaries(graphs, all).size == 183
  expect summaries(graphs, closed) == [eight, nine]
  expect summaries(graphs, maximal) == [nine]
}
