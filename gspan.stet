// Finds the connected patterns that recur in a collection of labeled graphs, by the gSpan method.
//
//     for batch in gspan.mine(graphs, gspan.Options { min_support: 20, max_edges: 6 }) {
//       for pattern in batch {
//         Console.print("{pattern.support()} graphs have a pattern of {pattern.shape.vertices}")
//       }
//     }

pub module

part proofs/gspan, proofs/left_out

import ./core/adjacency { Adjacency }
import ./core/alphabet {
  Alphabet, numbering_keeps_containment, part_can_be_written, parts_are_known,
}
import ./core/dfs_code { Step }
import ./core/labeled
import ./core/location { contains, locate }
import ./core/outline { Outline }
import ./core/search {
  Found, Search, Settings, are_graphs_with, is_outgrown, is_rising, support_of,
}
import ./core/smallest
import ./core/walk { Walk, grown }

pub type Graph = labeled.Graph
pub type Edge = labeled.Edge
pub type Location = location.Location
pub type Report = search.Report

// Each of the numbers has to be at least 1.
pub data Options {
  // How many graphs have to contain a pattern.
  min_support: Int,
  // The size limit. The number of patterns can grow exponentially with it, so start small.
  max_edges: Int,
  batch_size: Int = 100,
  // The least size, which can't be above the size limit. It only hides the smaller patterns.
  min_edges: Int = 1,
  // With :closed or :maximal, the patterns that are left out are still searched, and cost time.
  report: Report = :all,
  // The vertex limit. The search never visits a pattern with more. By default there's no limit.
  max_vertices: Int = Int.max_value(),
}

pub data Pattern {
  // A shape is always written the same way, so `==` can compare shapes from different searches.
  shape: Graph,
  // The positions in the collection of the graphs that contain the shape, in rising order.
  graphs: List<Int>,
  // One place where the shape occurs, in the first of those graphs.
  example: Location,
  // Whether the same search would leave this pattern out if the size limit were one higher.
  is_cut_short: Bool = false,
}

// The number of graphs that contain the pattern.
pub fn Pattern.support(self) -> Int {
  claim result == @graphs.size

  @graphs.size
}

pub type Problem =
  | min_support_below_one
  | max_edges_below_one
  | batch_size_below_one
  | no_such_vertex(BadEdge)
  | min_edges_below_one
  | min_edges_above_max_edges
  | max_vertices_below_one

// A graph's position in the collection, and an edge's position in that graph.
pub data BadEdge { graph: Int, edge: Int }

Problem is Shown {
  fn text(self) -> Text {
    match self {
      :min_support_below_one => "min_support has to be at least 1"
      :max_edges_below_one => "max_edges has to be at least 1"
      :batch_size_below_one => "batch_size has to be at least 1"
      :no_such_vertex(bad) => "edge {bad.edge} of graph {bad.graph} names a vertex that isn't there"
      :min_edges_below_one => "min_edges has to be at least 1"
      :min_edges_above_max_edges => "min_edges can't be more than max_edges"
      :max_vertices_below_one => "max_vertices has to be at least 1"
    }
  }
}

// A search in progress. Loop over it for its batches, or call `next` for one at a time.
pub type Miner {
  graphs: List<Graph>,
  options: Options,
  alphabet: Alphabet,
  search: Search,
  // The shapes of all the batches so far.
  reported: ProofOnly<List<Graph>> = proof_only([]),
}
  // No shape is reported twice.
  claim every later, shape in @reported {
    every earlier in 0..later { not is_same_shape(@reported[earlier], shape) }
  }
  claim are_decoded(@reported, @alphabet, @search.history)
  claim @options.batch_size >= 1 and @search.settings == settings_of(@options)
  claim are_numbered(@graphs, @alphabet, @search.graphs) and @search.is_on_track()

// Checks the input and starts a search. Patterns are only looked for when a batch is asked for, so
// stopping early saves the rest of the work.
pub fn mine(take graphs: List<Graph>, options: Options) -> Miner fails Problem {
  claim succeeds
    == (options.min_support >= 1
      and options.max_edges >= 1
      and options.batch_size >= 1
      and options.max_vertices >= 1
      and 1 <= options.min_edges <= options.max_edges
      and every graph in old graphs {
        every edge in graph.edges {
          0 <= edge.from < graph.vertices.size and 0 <= edge.to < graph.vertices.size
        }
      })

  claim if succeeds {
    result.options == options and result.graphs == old graphs and result.reported.size == 0
  }

  // A refusal blames something that's really at fault.
  claim if fails :min_support_below_one { options.min_support < 1 }
  claim if fails :max_edges_below_one { options.max_edges < 1 }
  claim if fails :batch_size_below_one { options.batch_size < 1 }
  claim if fails :max_vertices_below_one { options.max_vertices < 1 }
  claim if fails :no_such_vertex(bad) { lacks_an_end(bad, old graphs) }
  claim if fails :min_edges_below_one { options.min_edges < 1 }
  claim if fails :min_edges_above_max_edges { options.min_edges > options.max_edges }

  claim never uses Search.next

  if options.min_support < 1 { fail :min_support_below_one }
  if options.max_edges < 1 { fail :max_edges_below_one }
  if options.batch_size < 1 { fail :batch_size_below_one }
  if options.max_vertices < 1 { fail :max_vertices_below_one }
  for position, graph in graphs {
    if graph.edges.find_where(each => not graph.has_ends_of(each)) is some(edge) {
      fail :no_such_vertex(BadEdge { graph: position, edge })
    }
  }

  // These come last, so that any other fault is blamed first.
  if options.min_edges < 1 { fail :min_edges_below_one }
  if options.min_edges > options.max_edges { fail :min_edges_above_max_edges }

  alphabet = Alphabet.of(graphs)
  encoded = graphs.map(graph => alphabet.encode(graph))
  Miner { graphs, options, alphabet, search: Search.new(encoded, settings_of(options)) }
}

// The search needs all of the options but the batch size.
fn settings_of(options: Options) -> Settings {
  Options { min_support, max_edges, min_edges, report, max_vertices, .. } = options
  Settings { min_support, max_edges, min_edges, report, max_vertices }
}

pub Miner is Iterator {
  // Every batch but the last is full, and none is empty.
  fn next(edit self) -> List<Pattern>? {
    claim @options == old @options and @graphs == old @graphs
    claim @reported == old @reported + (result else []).map(pattern => pattern.shape)
    claim if result is some(patterns) {
      1 <= patterns.size <= @options.batch_size
        and every pattern in patterns { is_right(pattern, @graphs, @options) }
    }

    claim if result is none { misses_nothing(@reported, @graphs, @options) }
    claim if result is none { loses_nothing(@reported, @graphs, @options) }

    // Only the end of the search cuts a batch short, and nothing comes after that.
    claim result?.size == @options.batch_size or @search.is_over()
    claim if (old @search).is_over() { result is none }

    // It doesn't look for patterns beyond this batch.
    claim Search.next.calls.size <= @options.batch_size

    var batch = List<Pattern>()
    while batch.size < @options.batch_size { batch.push(@next_pattern() else break) }

    proof if @search.is_over() { nothing_is_missed(self) }
    proof if @search.is_over() { nothing_is_lost(self) }
    if batch.is_empty() { none } else { batch }
  }
}

fn Miner.next_pattern(edit self) -> Pattern? {
  claim @options == old @options and @graphs == old @graphs
  claim if result is some(pattern) {
    is_right(pattern, @graphs, @options)
      and @reported == old @reported + [pattern.shape]
      and not (old @search).is_over()
  } else {
    @reported == old @reported and @search.is_over()
  }

  found = try @search.next()
  shape = @alphabet.decode(found.code)
  proof labeled.in_order_is_connected(shape)
  proof decoding_keeps_support(shape, found, @graphs, @alphabet, @search.graphs)
  proof left_out_means_outgrown(
    shape,
    found.code.walk(),
    @graphs,
    @alphabet,
    @search.graphs,
    @options,
  )
  @reported = proof_only(@reported + [shape])
  proof shapes_differ(@reported, @alphabet, @search)

  example = locate(shape, @graphs, found.graphs[0], found.example)
  Pattern { shape, graphs: found.graphs, example, is_cut_short: found.is_cut_short }
}

spec fn lacks_an_end(bad: BadEdge, graphs: [Graph]) -> Bool {
  graph = graphs.get(bad.graph) else return false
  edge = graph.edges.get(bad.edge) else return false
  graph.vertices.get(edge.from) is none or graph.vertices.get(edge.to) is none
}

spec fn is_right(pattern: Pattern, graphs: [Graph], options: Options) -> Bool {
  meets(pattern, options)
    and pattern.shape.is_connected_in_order()
    and pattern.shape.is_connected()
    and has_true_example(pattern, graphs)
    and has_exact_support(pattern, graphs)
    and not is_left_out(pattern.shape, graphs, options, options.max_edges)
    and pattern.is_cut_short == is_left_out(pattern.shape, graphs, options, options.max_edges + 1)
}

// The pattern lists enough different graphs, and is within the sizes and the vertex limit.
spec fn meets(pattern: Pattern, options: Options) -> Bool {
  pattern.graphs.size >= options.min_support
    and is_rising(pattern.graphs)
    and max(1, options.min_edges) <= pattern.shape.edges.size <= options.max_edges
    and pattern.shape.vertices.size <= options.max_vertices
}

spec fn has_true_example(pattern: Pattern, graphs: [Graph]) -> Bool {
  pattern.graphs.first() == pattern.example.graph and pattern.example.holds(pattern.shape, graphs)
}

// The pattern lists each graph that contains its shape, and nothing else.
spec fn has_exact_support(pattern: Pattern, graphs: [Graph]) -> Bool {
  (every position in pattern.graphs { 0 <= position < graphs.size })
    and every position, graph in graphs {
      pattern.graphs.has(position) == contains(graph, pattern.shape)
    }
}

// Each is the other with its vertices and edges in some order.
spec fn is_same_shape(a: Graph, b: Graph) -> Bool { contains(a, b) and contains(b, a) }

// Any connected shape that's within the limits, in enough graphs and not left out has been
// reported.
spec fn misses_nothing(reported: [Graph], graphs: [Graph], options: Options) -> Bool {
  every shape: Graph {
    if is_wanted(shape, graphs, options) {
      any each in reported { is_same_shape(each, shape) }
    }
  }
}

// Even if it was left out, a frequent shape that's within the limits is inside a reported one.
spec fn loses_nothing(reported: [Graph], graphs: [Graph], options: Options) -> Bool {
  every shape: Graph {
    if qualifies(shape, graphs, options) { is_covered(shape, reported, graphs, options.report) }
  }
}

spec fn is_covered(shape: Graph, reported: [Graph], graphs: [Graph], report: Report) -> Bool {
  any each in reported {
    contains(each, shape) and (report is :maximal or are_in_same_graphs(each, shape, graphs))
  }
}

spec fn is_wanted(shape: Graph, graphs: [Graph], options: Options) -> Bool {
  qualifies(shape, graphs, options) and not is_left_out(shape, graphs, options, options.max_edges)
}

spec fn qualifies(shape: Graph, graphs: [Graph], options: Options) -> Bool {
  shape.is_connected()
    and max(1, options.min_edges) <= shape.edges.size <= options.max_edges
    and shape.vertices.size <= options.max_vertices
    and graphs.count(graph => contains(graph, shape)) >= options.min_support
}

// With this size limit, the choice of what to report leaves the shape out.
spec fn is_left_out(shape: Graph, graphs: [Graph], options: Options, size_limit: Int) -> Bool {
  opaque

  any larger: Graph {
    larger.edges.size <= size_limit and replaces(larger, shape, graphs, options)
  }
}

spec fn replaces(larger: Graph, shape: Graph, graphs: [Graph], options: Options) -> Bool {
  larger.edges.size > shape.edges.size
    and larger.vertices.size <= options.max_vertices
    and larger.is_connected()
    and graphs.count(graph => contains(graph, larger)) >= options.min_support
    and contains(larger, shape)
    and match options.report {
      :all => false
      :closed => are_in_same_graphs(larger, shape, graphs)
      :maximal => true
    }
}

spec fn are_in_same_graphs(a: Graph, b: Graph, graphs: [Graph]) -> Bool {
  every graph in graphs { contains(graph, a) == contains(graph, b) }
}
