// Why the search, which only tries one more edge, leaves out just the shapes that it should.
part of gspan

proof fn left_out_means_outgrown(
  shape: Graph,
  code: Walk,
  graphs: [Graph],
  alphabet: Alphabet,
  numbered: [Adjacency],
  options: Options,
) {
  spec outgrown = is_outgrown(code, numbered, settings_of(options))

  require are_numbered(graphs, alphabet, numbered),
    is_decoded(shape, alphabet, code),
    code.is_valid()
  require 1 <= options.min_support <= support_of(code.shape(), numbered)
  require code.vertex_count() <= options.max_vertices

  claim shape.edges.size == code.steps.size
  claim every size_limit: Int {
    is_left_out(shape, graphs, options, size_limit) == (outgrown and shape.edges.size < size_limit)
  }

  outline.parts_are_no_larger(alphabet.outline_of(shape), code.shape())
  outline.parts_are_no_larger(code.shape(), alphabet.outline_of(shape))
  prove every larger: Graph {
    if replaces(larger, shape, graphs, options) { outgrown }
  } by {
    replaced_means_outgrown(larger, shape, code, graphs, alphabet, numbered, options)
  }

  if outgrown {
    outgrown_means_replaced(shape, code, graphs, alphabet, numbered, options)
  }
}

proof fn frequent_shapes_are_known(shape: Graph, graphs: [Graph], alphabet: Alphabet) {
  require every graph in graphs { alphabet.knows(graph) }
  require graphs.count(graph => contains(graph, shape)) >= 1
  claim alphabet.knows(shape) and shape.has_all_ends()
}

proof fn replaced_means_outgrown(
  larger: Graph,
  shape: Graph,
  code: Walk,
  graphs: [Graph],
  alphabet: Alphabet,
  numbered: [Adjacency],
  options: Options,
) {
  require are_numbered(graphs, alphabet, numbered),
    is_decoded(shape, alphabet, code),
    code.is_valid()
  require 1 <= options.min_support <= support_of(code.shape(), numbered)
  require replaces(larger, shape, graphs, options), shape.edges.size == code.steps.size
  claim is_outgrown(code, numbered, settings_of(options))

  whole = alphabet.outline_of(larger)
  numbering_keeps_containment(alphabet, larger, shape)
  outline.containment_is_transitive(whole, alphabet.outline_of(shape), code.shape())
  smallest.larger_shape_has_an_edge_to_gain(code, whole)

  outline.contains_its_like(whole, whole)
  same_graphs_contain(larger, whole, graphs, alphabet, numbered)
  same_graphs_contain(shape, code.shape(), graphs, alphabet, numbered)
  prove support_of(whole, numbered) == graphs.count(graph => contains(graph, larger))
  prove if options.report is :closed {
    support_of(whole, numbered) == support_of(code.shape(), numbered)
  }

  prove every edge: Step {
    if code.can_gain(edge, whole) {
      edge.stays_within(options.max_vertices)
        and support_of(grown(code.shape(), edge), numbered) >= support_of(whole, numbered)
    }
  } by {
    outline.parts_are_no_larger(whole, grown(code.shape(), edge))
    search.parts_are_as_frequent(whole, grown(code.shape(), edge), numbered)
  }
}

proof fn outgrown_means_replaced(
  shape: Graph,
  code: Walk,
  graphs: [Graph],
  alphabet: Alphabet,
  numbered: [Adjacency],
  options: Options,
) {
  require are_numbered(graphs, alphabet, numbered),
    is_decoded(shape, alphabet, code),
    code.is_valid()
  require 1 <= options.min_support <= support_of(code.shape(), numbered)
  require is_outgrown(code, numbered, settings_of(options))
  require shape.edges.size == code.steps.size, code.vertex_count() <= options.max_vertices
  claim is_left_out(shape, graphs, options, shape.edges.size + 1)

  needed = if options.report is :closed {
    support_of(code.shape(), numbered)
  } else {
    options.min_support
  }

  prove options.report is not :all and search.grows_in(code, numbered, needed, options.max_vertices)
  prove every edge: Step {
    if code.can_add(edge)
        and edge.stays_within(options.max_vertices)
        and support_of(grown(code.shape(), edge), numbered) >= needed {
      is_left_out(shape, graphs, options, shape.edges.size + 1)
    }
  } by {
    whole = grown(code.shape(), edge)
    walk.grown_shape_contains(code, edge)
    walk.grown_shape_is_connected(code, edge)
    if options.report is :closed {
      same_support_means_same_graphs(whole, code.shape(), numbered)
    }

    frequent_part_can_be_written(whole, graphs, alphabet, numbered)
    prove every larger: Graph {
      if alphabet.knows(larger) and alphabet.outline_of(larger).is_like(whole) {
        larger.edges.size == shape.edges.size + 1 and replaces(larger, shape, graphs, options)
      }
    } by {
      written = alphabet.outline_of(larger)
      writing_keeps_connection(larger, whole, alphabet)
      outline.contains_its_like(written, whole)
      outline.containment_is_transitive(written, code.shape(), alphabet.outline_of(shape))
      numbering_keeps_containment(alphabet, larger, shape)
      same_graphs_contain(larger, whole, graphs, alphabet, numbered)
      same_graphs_contain(shape, code.shape(), graphs, alphabet, numbered)
    }
  }
}

proof fn frequent_part_can_be_written(
  part: Outline,
  graphs: [Graph],
  alphabet: Alphabet,
  numbered: [Adjacency],
) {
  require are_numbered(graphs, alphabet, numbered),
    part.has_all_ends(),
    support_of(part, numbered) >= 1
  claim any shape: Graph {
    alphabet.knows(shape) and alphabet.outline_of(shape).is_like(part)
  }

  position = numbered.find_where(graph => graph.outline().contains(part)) else -1
  part_can_be_written(alphabet, graphs[position], part)
}

proof fn writing_keeps_connection(shape: Graph, part: Outline, alphabet: Alphabet) {
  require alphabet.outline_of(shape).is_like(part), part.has_all_ends(), part.is_connected()
  claim shape.has_all_ends() and shape.is_connected()
}

proof fn same_support_means_same_graphs(whole: Outline, part: Outline, graphs: [Adjacency]) {
  require whole.contains(part), support_of(whole, graphs) >= support_of(part, graphs)
  decreases graphs.size
  claim every graph in graphs {
    graph.outline().contains(whole) == graph.outline().contains(part)
  }

  if graphs.last() is some(last) {
    rest = graphs[..graphs.size - 1]
    outline.containment_is_transitive(last.outline(), whole, part)
    same_support_means_same_graphs(whole, part, rest)
  }
}

proof fn nothing_is_lost(miner: Miner) {
  require misses_nothing(miner.reported, miner.graphs, miner.options)
  claim loses_nothing(miner.reported, miner.graphs, miner.options)

  prove every shape: Graph {
    if qualifies(shape, miner.graphs, miner.options) {
      is_covered(shape, miner.reported, miner.graphs, miner.options.report)
    }
  } by {
    shape_is_covered(shape, miner.reported, miner.graphs, miner.alphabet, miner.options)
  }
}

// Follows the shapes that replace one another. Each is larger than the last, so one of them is
// kept.
proof fn shape_is_covered(
  shape: Graph,
  reported: [Graph],
  graphs: [Graph],
  alphabet: Alphabet,
  options: Options,
) {
  require misses_nothing(reported, graphs, options), qualifies(shape, graphs, options)
  require options.min_support >= 1, every graph in graphs { alphabet.knows(graph) }
  require every each in reported { alphabet.knows(each) }
  decreases options.max_edges - shape.edges.size
  claim is_covered(shape, reported, graphs, options.report)

  if is_wanted(shape, graphs, options) {
    prove every each in reported {
      every graph in graphs {
        if is_same_shape(each, shape) { contains(graph, each) == contains(graph, shape) }
      }
    } by {
      contains_parts_of_parts(graph, each, shape, alphabet)
    }

    return
  }

  prove every larger: Graph {
    if larger.edges.size <= options.max_edges and replaces(larger, shape, graphs, options) {
      is_covered(shape, reported, graphs, options.report)
    }
  } by {
    shape_is_covered(larger, reported, graphs, alphabet, options)

    // Whatever covers the larger shape covers this one too.
    prove every each in reported {
      if contains(each, larger) { contains(each, shape) }
    } by {
      contains_parts_of_parts(each, larger, shape, alphabet)
    }
  }
}

proof fn contains_parts_of_parts(whole: Graph, middle: Graph, part: Graph, alphabet: Alphabet) {
  require alphabet.knows(whole)
  claim if contains(whole, middle) and contains(middle, part) { contains(whole, part) }

  if contains(whole, middle) and contains(middle, part) {
    parts_are_known(alphabet, whole, middle)
    numbering_keeps_containment(alphabet, whole, middle)
    outline.containment_is_transitive(
      alphabet.outline_of(whole),
      alphabet.outline_of(middle),
      alphabet.outline_of(part),
    )
  }
}
