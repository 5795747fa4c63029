// Numbers a collection's labels, so that the search never compares text.
import ./adjacency { Adjacency, Label, Link }
import ./dfs_code { Code, Step }
import ./labeled { Edge, Graph }

// The numbers follow the order of the texts. So a shape's smallest description is the same whatever
// else is in the collection.
pub type Alphabet { texts: List<Text>, labels: Map<Text, Label> }

pub fn Alphabet.of(graphs: [Graph]) -> Alphabet {
  var seen = Set<Text>()
  for graph in graphs {
    seen.extend(graph.vertices)
    for edge in graph.edges { seen.add(edge.label) }
  }

  texts = seen.keys().sorted()
  var labels = Map<Text, Label>()
  for label, text in texts { labels[text] = label }
  Alphabet { texts, labels }
}

pub fn Alphabet.text(self, label: Label) -> Str { @texts[label] }

fn Alphabet.label(self, text: Str) -> Label {
  @labels.get(text) else panic("a graph is encoded by its own collection's alphabet")
}

pub fn Alphabet.encode(self, graph: Graph) -> Adjacency {
  var encoded = Adjacency.new(graph.vertices.map(text => @label(text)))
  for edge in graph.edges {
    link = Link {
      label: @label(edge.label),
      heading: if edge.is_directed { :outward } else { :undirected },
    }

    encoded.add_edge(edge.from, edge.to, link)
  }

  encoded
}

pub fn Alphabet.decode(self, code: Code) -> Graph {
  claim result.is_connected_in_order()

  Graph {
    vertices: code.shape.labels.map(label => @texts[label]),
    edges: code.steps.map(step => @edge_of(step)),
  }
}

fn Alphabet.edge_of(self, step: Step) -> Edge {
  label = @text(step.link.label)
  match step.link.heading {
    :undirected => Edge { from: step.from, to: step.to, label }
    :outward => Edge { from: step.from, to: step.to, label, is_directed: true }
    :inward => Edge { from: step.to, to: step.from, label, is_directed: true }
  }
}
