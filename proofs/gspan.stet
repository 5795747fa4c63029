// Carries what's proved of the search, which reads numbered graphs, over to the caller's graphs.
part of gspan

spec fn are_numbered(graphs: [Graph], alphabet: Alphabet, numbered: [Adjacency]) -> Bool {
  numbered.size == graphs.size and every position, graph in graphs {
    alphabet.knows(graph) and numbered[position].outline() == alphabet.outline_of(graph)
  }
}

proof fn same_graphs_contain(
  shape: Graph,
  same: Outline,
  graphs: [Graph],
  alphabet: Alphabet,
  numbered: [Adjacency],
) {
  require are_numbered(graphs, alphabet, numbered), shape.has_all_ends()
  require same.contains(alphabet.outline_of(shape)), alphabet.outline_of(shape).contains(same)
  claim every position, graph in graphs {
    contains(graph, shape) == numbered[position].outline().contains(same)
  } by {
    numbering_keeps_containment(alphabet, graph, shape)
    outline.containment_is_transitive(
      numbered[position].outline(),
      same,
      alphabet.outline_of(shape),
    )
    outline.containment_is_transitive(
      numbered[position].outline(),
      alphabet.outline_of(shape),
      same,
    )
  }
}
