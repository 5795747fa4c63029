// Compares the patterns of 500 graphs, and the graphs that each lists, with the plain miner's.
import gspan { Graph, Options, Report }
import random { Rng }
import ../bench/collections
import ../tests/mining { patterns_in }
import ../tests/plain_miner { Frequent, frequent_shapes, mistake_given }

fn compare(name: Str, max_edges: Int, sample: fn(edit Rng) -> Graph) {
  var rng = random.new(1)
  graphs = List.filled_by(500, _ => sample(edit rng))
  options = Options { min_support: 50, max_edges }
  frequent = frequent_shapes(graphs, options)
  compare_search(name, graphs, options, frequent)

  // To check the marks, the plain miner needs the shapes that are one edge past the size limit.
  for report in [Report.closed, :maximal] {
    compare_search(name, graphs, Options { ..options, max_edges: max_edges - 1, report }, frequent)
  }

  // One vertex limit stops a tree just at the size limit, and the other stops it sooner.
  for max_vertices in [max_edges, max_edges - 1] {
    for report in [Report.all, :closed, :maximal] {
      limited = Options { ..options, max_edges: max_edges - 1, max_vertices, report }
      compare_search("{name} of up to {max_vertices} vertices", graphs, limited, frequent)
    }
  }
}

fn compare_search(name: Str, graphs: List<Graph>, options: Options, frequent: [Frequent]) {
  patterns = patterns_in(graphs, options)
  Console.print("{name}, {options.report.name}: {patterns.size} patterns")
  if not patterns.any(pattern => is_at_a_limit(pattern.shape, options)) {
    panic("no pattern reached a limit")
  }

  if mistake_given(frequent, patterns, options) is some(mistake) {
    Console.print(mistake)
    panic("the plain miner disagrees")
  }
}

fn is_at_a_limit(shape: Graph, options: Options) -> Bool {
  shape.edges.size == options.max_edges or shape.vertices.size == options.max_vertices
}

// The plain miner tries identical lanes in every order, so it takes either many lanes or large
// patterns, and not both. Either is enough to make the package keep samples.
fn main() {
  compare("molecules", 6, collections.molecule)
  compare("workflows", 6, (edit rng) => collections.workflow(edit rng, 6))
  compare("wide workflows", 3, (edit rng) => collections.workflow(edit rng, 30))
  compare("dense graphs", 4, collections.dense)
}
