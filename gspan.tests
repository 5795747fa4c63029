import random
import ./bench/collections { fan, renumbered, star }
import ./tests/mining { all, patterns_in, shapes_in }
import ./tests/samples { random_graphs, random_vertex_limit }
import ./tests/sketch { sketch }

test "a triangle contains a path, and a path contains no triangle" {
  graphs: List<Graph> = [sketch("CCC", "0-1 1-2"), sketch("CCC", "0-1 1-2 0-2")]
  patterns = patterns_in(graphs, Options { ..all, min_support: 1 })
  expect patterns.map(pattern => pattern.shape.edges.size) == [1, 2, 3]
  expect patterns.map(pattern => pattern.graphs) == [[0, 1], [0, 1], [1]]
  expect patterns.map(pattern => pattern.support()) == [2, 2, 1]
}

test "edges match only if their labels and directions do" {
  other: Text = each("1>0x", "0-1x", "0>1y", "0>1")
  expect shapes_in([sketch("BA", "0>1x"), sketch("BA", other)], all) == []
  expect shapes_in([sketch("BA", "0>1x"), sketch("AB", "1>0x")], all) == [sketch("AB", "1>0x")]
}

test "an example names the vertices and edges of the first graph that has the pattern" {
  graphs: List<Graph> = [sketch("A", ""), sketch("CXBA", "1-0 0>2 2-3"), sketch("ABC", "0-1 2>1")]
  pattern = patterns_in(graphs, Options { min_support: 2, max_edges: 2 })[1]
  expect pattern.shape == sketch("ABC", "0-1 2>1")
  expect pattern.example == Location { graph: 1, vertices: [3, 2, 0], edges: [2, 1] }
}

test "an example uses each of two parallel edges once" {
  patterns = patterns_in([sketch("AB", "0-1 1-0")], Options { min_support: 1, max_edges: 2 })
  expect patterns[1].example.edges == [0, 1]
}

test "the size limit counts edges" {
  ring = sketch("CCCC", "0-1 1-2 2-3 3-0")
  (max_edges, sizes): (Int, List<Int>) = each((3, [1, 2, 3]), (Int.max_value(), [1, 2, 3, 4]))
  shapes = shapes_in([ring], Options { min_support: 1, max_edges })
  expect shapes.map(shape => shape.edges.size) == sizes
}

test "a least size only hides the smaller patterns" (seed: u32) {
  var rng = random.new(seed)
  graphs = random_graphs(edit rng)
  options = Options { min_support: 1 + rng.below(2), max_edges: 5, min_edges: 1 + rng.below(5) }
  unlimited = patterns_in(graphs, Options { ..options, min_edges: 1 })
  expect patterns_in(graphs, options)
    == unlimited.filter(pattern => pattern.shape.edges.size >= options.min_edges)
}

test "the patterns that are kept are as when all are reported, and in that order" (seed: u32) {
  var rng = random.new(seed)
  graphs = random_graphs(edit rng)
  options = Options {
    min_support: 1 + rng.below(2),
    max_edges: 1 + rng.below(7),
    batch_size: 1 + rng.below(4),
    report: if rng.chance(0.5) { :closed } else { :maximal },
    max_vertices: random_vertex_limit(edit rng),
  }

  batches = mine(graphs, options).list()
  kept = batches.flat_map(batch => batch)
  expect batches.map(batch => batch.size)
    == kept.chunks(options.batch_size).map(chunk => chunk.size)

  unlimited =
    patterns_in(graphs, Options { min_support: options.min_support, max_edges: options.max_edges })
  expect kept.map(pattern => Pattern { ..pattern, is_cut_short: false })
    == unlimited.filter(pattern => kept.any(each => each.shape == pattern.shape))
}

test "patterns come depth first, in the same order whatever the batch size" (seed: u32) {
  var rng = random.new(seed)
  graphs = random_graphs(edit rng)
  options = Options { min_support: 1 + rng.below(2), max_edges: 7, batch_size: 1 + rng.below(40) }
  patterns = patterns_in(graphs, options)
  expect patterns == patterns_in(graphs, Options { min_support: options.min_support, max_edges: 7 })

  // Each grew from the pattern just before it, or from one of that pattern's ancestors.
  var previous = List<Edge>()
  for pattern in patterns {
    edges = pattern.shape.edges
    expect previous.first_items(edges.size - 1) == edges[..edges.size - 1]
    previous = edges
  }
}

test "the batch size changes only how the patterns are grouped" {
  graphs: List<Graph> = [sketch("ABCD", "0-1 1-2 2-3")]
  batch_size = each(1, 2, 4, 6, 7, Int.max_value())
  batches = mine(graphs, Options { min_support: 1, max_edges: 3, batch_size }).list()
  expect batches.flat_map(batch => batch)
    == patterns_in(graphs, Options { min_support: 1, max_edges: 3 })
  expect batches.size == 6.ceil_div(batch_size)
  expect batches[..batches.size - 1].all(batch => batch.size == batch_size)
}

test "every batch but the last is full, however large" {
  batch_size = each(11, 256, 1022, 1023, 1024)
  batches = mine([star(10)], Options { min_support: 1, max_edges: 10, batch_size }).list()
  expect batches.map(batch => batch.size)
    == List.filled(1023, 0).chunks(batch_size).map(chunk => chunk.size)
  expect batches.flat_map(batch => batch)
    == patterns_in([star(10)], Options { min_support: 1, max_edges: 10 })
}

test "a batch has 100 patterns unless another size is given" {
  batches = mine([star(8)], Options { min_support: 1, max_edges: 8 })
  expect batches.map(batch => batch.size) == [100, 100, 55]
}

test "a search that has ended stays ended" {
  var miner = mine([sketch("AB", "0-1")], Options { min_support: 1, max_edges: 1 })
  expect miner.next()?.size == 1
  expect miner.next() is none
  expect miner.next() is none
}

test "there are no batches if nothing recurs" {
  options = Options { min_support: 2, max_edges: 3 }
  expect mine([], options).count() == 0
  expect mine([sketch("AB", "0-1")], options).count() == 0
  expect mine([sketch("", ""), sketch("A", ""), sketch("A", "")], options).count() == 0
}

test "an option below 1 is refused" {
  low = each(0, -1, Int.min_value())
  good = Options { min_support: 1, max_edges: 1 }
  expect mine([], Options { ..good, min_support: low }) fails :min_support_below_one
  expect mine([], Options { ..good, max_edges: low }) fails :max_edges_below_one
  expect mine([], Options { ..good, batch_size: low }) fails :batch_size_below_one
  expect mine([], Options { ..good, min_edges: low }) fails :min_edges_below_one
  expect mine([], Options { ..good, max_vertices: low }) fails :max_vertices_below_one
}

test "a least size above the size limit is refused" {
  options = Options { min_support: 2, max_edges: 2, min_edges: each(3, Int.max_value()) }
  expect mine([], options) fails :min_edges_above_max_edges
}

test "the least size is blamed only if nothing else is at fault" {
  options = Options { min_support: 1, max_edges: 1, min_edges: each(0, 2) }
  expect mine([], Options { ..options, min_support: 0 }) fails :min_support_below_one
  expect mine([], Options { ..options, max_edges: 0 }) fails :max_edges_below_one
  expect mine([], Options { ..options, batch_size: 0 }) fails :batch_size_below_one
  expect mine([], Options { ..options, max_vertices: 0 }) fails :max_vertices_below_one
  expect mine([sketch("A", "0-1")], options) fails :no_such_vertex(BadEdge { graph: 0, edge: 0 })
}

test "a refusal's message says which option is at fault" {
  expect "{Problem.min_support_below_one}" == "min_support has to be at least 1"
  expect "{Problem.max_edges_below_one}" == "max_edges has to be at least 1"
  expect "{Problem.batch_size_below_one}" == "batch_size has to be at least 1"
  expect "{Problem.min_edges_below_one}" == "min_edges has to be at least 1"
  expect "{Problem.min_edges_above_max_edges}" == "min_edges can't be more than max_edges"
  expect "{Problem.max_vertices_below_one}" == "max_vertices has to be at least 1"
}

test "an edge to a vertex that isn't there is refused, and named" {
  (from, to) = each((0, 2), (2, 0), (-1, 0), (0, -1))
  graphs: List<Graph> = [
    sketch("AB", "0-1"),
    Graph { vertices: ["A", "B"], edges: [Edge { from, to }] },
  ]
  expect mine(graphs, Options { min_support: 1, max_edges: 1 }) fails :no_such_vertex(BadEdge {
    graph: 1,
    edge: 0,
  })
}

test "a refusal's message says which edge of which graph is at fault" {
  graphs: List<Graph> = [sketch("A", ""), sketch("AB", "0-1 1-1 1-2")]
  _ = mine(graphs, Options { min_support: 1, max_edges: 1 }) catch problem {
    expect "{problem}" == "edge 2 of graph 1 names a vertex that isn't there"
    return
  }

  panic("the graph was accepted")
}

test "support is exact for a pattern that fits a graph in more ways than could be listed" {
  var rng = random.new(1)
  patterns = patterns_in([30, 19, 20].map(width => renumbered(fan(width), edit rng)), all)
  expect patterns.map(pattern => pattern.shape.edges.size) == List.filled_by(20, at => at + 1)
  expect patterns[18].graphs == [0, 1, 2] and patterns[19].graphs == [0, 2]
}
