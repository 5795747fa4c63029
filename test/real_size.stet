// Mines collections that are far too large for the model. Renumbering the vertices of each graph
// changes no shape, so it mustn't change the patterns or the graphs that they list.
import gspan { Graph, Options }
import random { Rng }
import ../bench/collections { renumbered }
import ../tests/mining { shapes_and_graphs }

fn findings(graphs: List<Graph>, max_edges: Int) -> List<(Graph, List<Int>)> {
  shapes_and_graphs(graphs, Options { min_support: 50, max_edges })
}

fn try_collection(name: Str, max_edges: Int, sample: fn(edit Rng) -> Graph) {
  var rng = random.new(1)
  graphs = List.filled_by(500, _ => sample(edit rng))
  found = findings(graphs, max_edges)
  Console.print("{name}: {found.size} patterns")
  if not found.any(((shape, _)) => shape.edges.size == max_edges) {
    panic("no pattern reached the size limit")
  }

  if findings(graphs.map(graph => renumbered(graph, edit rng)), max_edges) != found {
    panic("renumbering changed the patterns")
  }
}

fn main() {
  try_collection("molecules", 8, collections.molecule)
  try_collection("wide workflows", 8, (edit rng) => collections.workflow(edit rng, 30))
  try_collection("dense graphs", 6, collections.dense)
}
