// Small collections that several files of tests mine.
import gspan { Edge, Graph }
import random { Rng }
import ./sketch { sketch_chain }

pub fn chains() -> List<Graph> {
  [sketch_chain("ABCD"), sketch_chain("ABCD"), sketch_chain("BC")]
}

const labels: List<Text> = ["b", "a", ""]

// A few graphs that are small enough for the model. They have loops, parallel edges and separate
// pieces, and so few labels that shapes recur and are often symmetric.
pub fn random_graphs(edit rng: Rng) -> List<Graph> {
  vertex_labels = 1 + rng.below(3)
  edge_labels = 1 + rng.below(2)
  directed_share = [0.0, 0.5, 1.0][rng.below(3)]
  List.filled_by(1 + rng.below(5), _ => {
    vertices = List.filled_by(1 + rng.below(6), _ => labels[rng.below(vertex_labels)])
    edges = List.filled_by(rng.below(8), _ => Edge {
      from: rng.below(vertices.size),
      to: rng.below(vertices.size),
      label: labels[rng.below(edge_labels)],
      is_directed: rng.chance(directed_share),
    })

    Graph { vertices, edges }
  })
}

// No limit half of the time, and otherwise one that those graphs often exceed.
pub fn random_vertex_limit(edit rng: Rng) -> Int {
  if rng.chance(0.5) { Int.max_value() } else { 1 + rng.below(4) }
}
