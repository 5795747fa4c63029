// Mines a collection in one call, for the tests here and the scripts in test/.
import gspan { Graph, Options, Pattern }

// The options that most cases use. The size limit is too high to matter.
pub const all = Options { min_support: 2, max_edges: 99 }
pub const closed = Options { ..all, report: :closed }
pub const maximal = Options { ..all, report: :maximal }

// Asks for every connected part of every graph.
pub const unlimited = Options { min_support: 1, max_edges: Int.max_value() }

// The patterns of every batch, in order.
pub fn patterns_in(graphs: List<Graph>, options: Options) -> List<Pattern> {
  gspan.mine(graphs, options).list().flat_map(batch => batch)
}

pub fn shapes_in(graphs: List<Graph>, options: Options) -> List<Graph> {
  patterns_in(graphs, options).map(pattern => pattern.shape)
}

pub fn shapes_and_graphs(graphs: List<Graph>, options: Options) -> List<(Graph, List<Int>)> {
  patterns_in(graphs, options).map(pattern => (pattern.shape, pattern.graphs))
}

pub fn summaries(graphs: List<Graph>, options: Options) -> List<Text> {
  patterns_in(graphs, options).map(summary)
}

// "ABC/2 in [0, 1]" is a pattern with those labels and two edges.
pub fn summary(pattern: Pattern) -> Text {
  mark = if pattern.is_cut_short { ", cut short" } else { "" }
  "{pattern.shape.vertices.join("")}/{pattern.shape.edges.size} in {pattern.graphs}{mark}"
}

// The size of each ring among the patterns, and the graphs that it lists.
pub fn rings_in(patterns: [Pattern]) -> List<(Int, List<Int>)> {
  rings = patterns.filter(pattern => is_ring(pattern.shape))
  rings.map(pattern => (pattern.shape.edges.size, pattern.graphs)).sorted()
}

fn is_ring(shape: Graph) -> Bool {
  ends = shape.edges.map(edge => edge.from) + shape.edges.map(edge => edge.to)
  ends.all(vertex => ends.count(end => end == vertex) == 2)
}
