// Small searches whose time mustn't depend on what the labels are called, on the order of the
// graphs, or on labels that are in no pattern. These tests rely on stet's limit on a test's steps,
// so don't give them a time limit instead.
import gspan { Graph, Options, Pattern }
import ../bench/collections { pipeline }

const all = Options { min_support: 2, max_edges: 99 }
const closed = Options { ..all, report: :closed }

fn patterns_in(graphs: List<Graph>, options: Options) -> List<Pattern> {
  gspan.mine(graphs, options).list().flat_map(batch => batch)
}

// The number of edges, the graphs and the mark of each pattern.
fn summaries(graphs: List<Graph>, options: Options) -> List<(Int, List<Int>, Bool)> {
  patterns = patterns_in(graphs, options)
  patterns.map(pattern => (pattern.shape.edges.size, pattern.graphs, pattern.is_cut_short))
}

test "a long pipeline beside identical tasks is mined quickly, whatever they're called" {
  task: Text = each("lint", "test")
  (task_count, step_count, count, with_checkout) = each((6, 40, 325, 286), (5, 30, 214, 185))
  graphs = List.filled(2, pipeline(task, task_count, List.filled(step_count, "step")))
  patterns = patterns_in(graphs, all)
  expect patterns.size == count and patterns.all(pattern => pattern.graphs == [0, 1])
  expect patterns.count(pattern => pattern.shape.vertices.has("checkout")) == with_checkout
  expect summaries(graphs, closed) == [(task_count + step_count, [0, 1], false)]
}
