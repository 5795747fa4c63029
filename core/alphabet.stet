// Numbers a collection's labels, so that the search never compares text.
part proofs/alphabet

import ./adjacency { Adjacency, Label, Link }
import ./dfs_code { Code, Step }
import ./labeled { Edge, Graph }
import ./location { Place, contains, edges_match }
import ./outline { Join, Outline, Row }
import ./walk

// The numbers follow the order of the texts. So a shape's smallest description is the same whatever
// else is in the collection.
pub type Alphabet { texts: List<Text>, labels: Map<Text, Label> }
  claim every label, text in @texts { @labels.get(text) == label }
  claim every text, label in @labels { @texts.get(label) == text }

pub fn Alphabet.of(graphs: [Graph]) -> Alphabet {
  var seen = Set<Text>()
  for graph in graphs {
    seen.extend(graph.vertices)
    for edge in graph.edges { seen.add(edge.label) }
  }

  texts = seen.keys().sorted()
  var labels = Map<Text, Label>()
  for label, text in texts { labels[text] = label }
  Alphabet { texts, labels }
}

pub fn Alphabet.text(self, label: Label) -> Str { @texts[label] }

fn Alphabet.label(self, text: Str) -> Label {
  @labels.get(text) else panic("a graph is encoded by its own collection's alphabet")
}

pub fn Alphabet.encode(self, graph: Graph) -> Adjacency {
  claim @knows(graph) and result.outline() == @outline_of(graph)

  var encoded = Adjacency.new(graph.vertices.map(text => @label(text)))
  for done, edge in graph.edges {
    invariant encoded.outline()
      == Outline { ..@outline_of(graph), edges: @outline_of(graph).edges[..done] }
    invariant every each in graph.edges[..done] { @labels.has(each.label) }

    link = Link {
      label: @label(edge.label),
      heading: if edge.is_directed { :outward } else { :undirected },
    }

    encoded.add_edge(edge.from, edge.to, link)
  }

  encoded
}

pub fn Alphabet.decode(self, code: Code) -> Graph {
  claim result.is_connected_in_order() and result.has_all_ends() and @knows(result)
  claim if code.walk().shape().has_no_inward_loop() {
    @outline_of(result).is_like(code.walk().shape())
  }

  proof walk.edges_are_steps(code.walk())
  Graph {
    vertices: code.shape.labels.map(label => @texts[label]),
    edges: code.steps.map(step => @edge_of(step)),
  }
}

fn Alphabet.edge_of(self, step: Step) -> Edge {
  label = @text(step.link.label)
  match step.link.heading {
    :undirected => Edge { from: step.from, to: step.to, label }
    :outward => Edge { from: step.from, to: step.to, label, is_directed: true }
    :inward => Edge { from: step.to, to: step.from, label, is_directed: true }
  }
}

pub spec fn Alphabet.knows(self, graph: Graph) -> Bool {
  (every text in graph.vertices { @labels.has(text) })
    and every edge in graph.edges { @labels.has(edge.label) }
}

// A label that the alphabet lacks becomes -1, which is in none of the collection's graphs.
pub spec fn Alphabet.outline_of(self, graph: Graph) -> Outline {
  Outline {
    labels: graph.vertices.map(text => @labels.get(text) else -1),
    edges: graph.edges.map(edge => @join_of(edge)),
  }
}

spec fn Alphabet.join_of(self, edge: Edge) -> Join {
  link = Link {
    label: @labels.get(edge.label) else -1,
    heading: if edge.is_directed { :outward } else { :undirected },
  }

  Join { from: edge.from, to: edge.to, link }
}

// Numbering the labels changes nothing about what a graph contains.
pub proof fn numbering_keeps_containment(alphabet: Alphabet, graph: Graph, shape: Graph) {
  require alphabet.knows(graph), shape.has_all_ends()
  claim contains(graph, shape) == alphabet.outline_of(graph).contains(alphabet.outline_of(shape))

  (part, whole) = (alphabet.outline_of(shape), alphabet.outline_of(graph))
  prove every place: Place {
    if place.holds(shape, graph) { whole.contains(part) }
  } by {
    location_embeds(alphabet, graph, shape, place)
  }

  prove every row: Row {
    if row.embeds(part, whole) { contains(graph, shape) }
  } by {
    embedding_locates(alphabet, graph, shape, row, [])
  }
}
