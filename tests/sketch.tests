// Short ways for tests to write graphs.
import ../bench/collections { chain }
import ../core/adjacency { Adjacency, Link }
import ../core/dfs_code { Code, Step }
import ../core/labeled { Edge, Graph }

// Each letter of `vertices` is a vertex's label. In `edges`, "0-1" is undirected, "0>1" is
// directed, and "0-1x" has the label x.
pub fn sketch(vertices: Text, edges: Text) -> Graph {
  Graph {
    vertices: vertices.chars.map(letter => "{letter}"),
    edges: edges.words().map(word => edge_of(word)),
  }
}

// "ABC" is the chain A-B-C.
pub fn sketch_chain(vertices: Text) -> Graph { chain(sketch(vertices, "").vertices) }

fn edge_of(word: Str) -> Edge {
  Edge { from: word[0] - '0', to: word[2] - '0', label: word[3..], is_directed: word[1] == '>' }
}

// Takes the edges as the steps of a walk. A label's number is its letter's.
pub fn code_of(vertices: Text, edges: Text) -> Code {
  var code = Code.of_vertex(vertices[0])
  for edge in sketch(vertices, edges).edges {
    code = code.then(Step {
      from: edge.from,
      to: edge.to,
      link: link_of(edge),
      to_label: vertices[edge.to],
    })
  }

  code
}

// Numbers the labels as `code_of` does.
pub fn encoded(vertices: Text, edges: Text) -> Adjacency {
  var graph = Adjacency.new(vertices.bytes.map(letter => Int(letter)))
  for edge in sketch(vertices, edges).edges { graph.add_edge(edge.from, edge.to, link_of(edge)) }
  graph
}

fn link_of(edge: Edge) -> Link {
  Link {
    label: edge.label.get(0) else 0,
    heading: if edge.is_directed { :outward } else { :undirected },
  }
}
