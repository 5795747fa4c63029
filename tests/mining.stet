// Mines a collection in one call, for the tests here and the scripts in test/.
import gspan { Graph, Options, Pattern }

// The options that most cases use. The size limit is too high to matter.
pub const all = Options { min_support: 2, max_edges: 99 }
pub const closed = Options { ..all, report: :closed }
pub const maximal = Options { ..all, report: :maximal }

// The patterns of every batch, in order.
pub fn patterns_in(graphs: List<Graph>, options: Options) -> List<Pattern> {
  gspan.mine(graphs, options).list().flat_map(batch => batch)
}

pub fn shapes_in(graphs: List<Graph>, options: Options) -> List<Graph> {
  patterns_in(graphs, options).map(pattern => pattern.shape)
}

pub fn summaries(graphs: List<Graph>, options: Options) -> List<Text> {
  patterns_in(graphs, options).map(summary)
}

// "ABC/2 in [0, 1]" is a pattern with those labels and two edges.
pub fn summary(pattern: Pattern) -> Text {
  mark = if pattern.is_cut_short { ", cut short" } else { "" }
  "{pattern.shape.vertices.join("")}/{pattern.shape.edges.size} in {pattern.graphs}{mark}"
}
