// Short ways for tests to write graphs.
import ../core/labeled { Edge, Graph }

// Each letter of `vertices` is a vertex's label. In `edges`, "0-1" is undirected, "0>1" is
// directed, and "0-1x" has the label x.
pub fn sketch(vertices: Text, edges: Text) -> Graph {
  Graph {
    vertices: vertices.chars.map(letter => "{letter}"),
    edges: edges.words().map(word => edge_of(word)),
  }
}

fn edge_of(word: Str) -> Edge {
  Edge { from: word[0] - '0', to: word[2] - '0', label: word[3..], is_directed: word[1] == '>' }
}
