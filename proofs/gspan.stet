// Carries what's proved of the search, which reads numbered graphs, over to the caller's graphs.
part of gspan

spec fn are_numbered(graphs: [Graph], alphabet: Alphabet, numbered: [Adjacency]) -> Bool {
  numbered.size == graphs.size and every position, graph in graphs {
    alphabet.knows(graph) and numbered[position].outline() == alphabet.outline_of(graph)
  }
}

proof fn same_graphs_contain(
  shape: Graph,
  same: Outline,
  graphs: [Graph],
  alphabet: Alphabet,
  numbered: [Adjacency],
) {
  require are_numbered(graphs, alphabet, numbered), shape.has_all_ends()
  require same.contains(alphabet.outline_of(shape)), alphabet.outline_of(shape).contains(same)
  claim every position, graph in graphs {
    contains(graph, shape) == numbered[position].outline().contains(same)
  } by {
    numbering_keeps_containment(alphabet, graph, shape)
    outline.containment_is_transitive(
      numbered[position].outline(),
      same,
      alphabet.outline_of(shape),
    )
  }
}

spec fn is_decoded(shape: Graph, alphabet: Alphabet, code: Walk) -> Bool {
  alphabet.knows(shape)
    and shape.has_all_ends()
    and alphabet.outline_of(shape).contains(code.shape())
    and code.shape().contains(alphabet.outline_of(shape))
}

spec fn are_decoded(shapes: [Graph], alphabet: Alphabet, codes: [Walk]) -> Bool {
  shapes.size == codes.size and every at, shape in shapes { is_decoded(shape, alphabet, codes[at]) }
}

proof fn decoding_keeps_support(
  shape: Graph,
  found: Found,
  graphs: [Graph],
  alphabet: Alphabet,
  numbered: [Adjacency],
) {
  spec walked = found.code.walk().shape()

  require are_numbered(graphs, alphabet, numbered), alphabet.knows(shape), shape.has_all_ends()
  require found.graphs.size >= 1, are_graphs_with(found.graphs, walked, numbered)
  require if walked.has_no_inward_loop() { alphabet.outline_of(shape).is_like(walked) }

  claim is_decoded(shape, alphabet, found.code.walk())
  claim every position, graph in graphs { found.graphs.has(position) == contains(graph, shape) }

  outline.parts_have_no_inward_loop(numbered[found.graphs[0]].outline(), walked)
  outline.contains_its_like(alphabet.outline_of(shape), walked)
  same_graphs_contain(shape, walked, graphs, alphabet, numbered)
}

// The search returns no code twice, and a shape has only one smallest code.
proof fn shapes_differ(shapes: [Graph], alphabet: Alphabet, search: Search) {
  require search.is_on_track(), are_decoded(shapes, alphabet, search.history)
  claim every later, shape in shapes {
    every earlier in 0..later { not is_same_shape(shapes[earlier], shape) }
  } by {
    (a, b) = (search.history[earlier], search.history[later])
    numbering_keeps_containment(alphabet, shapes[earlier], shape)
    sameness_is_transitive(
      a.shape(),
      alphabet.outline_of(shapes[earlier]),
      alphabet.outline_of(shape),
    )
    smallest.canonical_code_is_unique(a, b)
  }
}

proof fn sameness_is_transitive(a: Outline, b: Outline, c: Outline) {
  require a.contains(b), b.contains(a), b.contains(c), c.contains(b)
  claim a.contains(c) and c.contains(a)

  outline.containment_is_transitive(a, b, c)
  outline.containment_is_transitive(c, b, a)  // The same holds the other way round.
}

// A shape that qualifies has a smallest code, which the search has to come to before it's over.
proof fn nothing_is_missed(miner: Miner) {
  require miner.search.is_over()
  claim misses_nothing(miner.reported, miner.graphs, miner.options)

  prove every shape: Graph {
    if is_wanted(shape, miner.graphs, miner.options) {
      any each in miner.reported { is_same_shape(each, shape) }
    }
  } by {
    numbered = miner.alphabet.outline_of(shape)

    smallest.canonical_code_exists(numbered)
    prove every code: Walk {
      if smallest.is_code_of(code, numbered) {
        any each in miner.reported { is_same_shape(each, shape) }
      }
    } by {
      code_was_reported(miner, shape, code)
    }
  }
}

proof fn code_was_reported(miner: Miner, shape: Graph, code: Walk) {
  require miner.search.is_over(),
    shape.has_all_ends(),
    is_wanted(shape, miner.graphs, miner.options)
  require smallest.is_code_of(code, miner.alphabet.outline_of(shape))
  claim any each in miner.reported { is_same_shape(each, shape) }

  (alphabet, search) = (miner.alphabet, miner.search)
  numbered = alphabet.outline_of(shape)

  // The code is in the same graphs as the shape, and has no more vertices.
  same_graphs_contain(shape, code.shape(), miner.graphs, alphabet, search.graphs)
  outline.parts_are_no_larger(numbered, code.shape())

  frequent_shapes_are_known(shape, miner.graphs, alphabet)
  left_out_means_outgrown(shape, code, miner.graphs, alphabet, search.graphs, miner.options)

  // A search that's over has nothing ahead of it, so each code that it wants is in its history.
  prove search.wants(code)
  prove search.history.has(code)
  prove every at, each in miner.reported {
    if search.history[at] == code { is_same_shape(each, shape) }
  } by {
    sameness_is_transitive(alphabet.outline_of(each), code.shape(), numbered)
    numbering_keeps_containment(alphabet, each, shape)
  }
}
