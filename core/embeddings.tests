import ../tests/sketch { code_of, encoded }

fn embeddings_of(code: Code, graph: Adjacency, sample_size: Int = 100) -> Embeddings? {
  var prefix = Code.of_vertex(code.shape.labels[0])
  var found = try Embeddings.of_root(prefix, graph)
  for step in code.steps {
    prefix = prefix.then(step)
    found = try found.extended(
      prefix,
      graph,
      Listing { sample_size }.max_rows_in_search(found, prefix, graph),
    )
  }

  found
}

fn ends_of_steps(code: Code, graph: Adjacency, oldest: Vertex = 0) -> List<(Int, Int)> {
  found = embeddings_of(code, graph) else panic("the graph contains the code")
  var steps = Set<Step>()
  found.find_edges(Scope.of_steps(code, oldest: oldest), code, graph, edit steps)
  Set.of(steps.map(step => (step.from, step.to))).keys().sorted()
}

test "an edge is found each way that its direction allows" {
  expect embeddings_of(code_of("AA", "0-1"), encoded("AAA", "0-1 1>2"))?.rows == [0, 1, 1, 0]
  expect embeddings_of(code_of("AA", "0>1"), encoded("AAA", "0-1 1>2"))?.rows == [1, 2]
}

test "no vertex or edge is used twice" {
  expect embeddings_of(code_of("ABA", "0-1 1-2"), encoded("AB", "0-1 0-1")) is none
  expect embeddings_of(code_of("AB", "0-1 1-0"), encoded("AB", "0-1")) is none
  expect embeddings_of(code_of("AB", "0-1 1-0"), encoded("AB", "0-1 0-1"))?.rows == [0, 1]
}

test "a code grows from its rightmost path, and steps back only from its newest vertex" {
  graph = encoded("ABCD", "0-1 0-2 0-3 1-2 1-3 2-3 0-0 2-2")
  expect ends_of_steps(code_of("ABC", "0-1 1-2"), graph) == [(0, 3), (1, 3), (2, 0), (2, 2), (2, 3)]
  expect ends_of_steps(code_of("ABC", "0-1 0-2"), graph) == [(0, 3), (2, 2), (2, 3)]
}

test "the steps from a code's older vertices can be passed over" {
  graph = encoded("ABCD", "0-1 0-2 0-3 1-2 1-3 2-3 0-0 2-2")
  expect ends_of_steps(code_of("ABC", "0-1 1-2"), graph, oldest: 2) == [(2, 0), (2, 2), (2, 3)]
}

test "at the vertex limit, a code has only the steps and edges that lead back" {
  (code, graph) = (code_of("ABC", "0-1 0-2"), encoded("ABCD", "0-1 0-2 0-3 1-2 2-3 0-0 2-2"))
  found = embeddings_of(code, graph) else panic("the graph contains the code")
  var edges = Set<Step>()
  found.find_edges(Scope.of_steps(code, max_vertices: 3), code, graph, edit edges)
  expect edges.map(edge => (edge.from, edge.to)) == [(2, 2)]
  found.find_edges(Scope.of_further_edges(code, max_vertices: 3), code, graph, edit edges)
  expect edges.map(edge => (edge.from, edge.to)).sorted() == [(0, 0), (2, 1), (2, 2)]
}

test "an embedding that a sample left out is still found" {
  graph = encoded("ABABC", "0-1 2-3 3-4")
  expect embeddings_of(code_of("AB", "0-1"), graph, 1)?.rows == [0, 1]
  expect embeddings_of(code_of("ABC", "0-1 1-2"), graph, 1)?.rows == [2, 3, 4]
}

fn ends_of_further_edges(code: Code, graph: Adjacency, sample_size: Int) -> List<(Int, Int)> {
  found = embeddings_of(code, graph, sample_size) else panic("the graph contains the code")
  scope = Scope.of_further_edges(code, Int.max_value())
  listed = found.further_edges(scope, code, graph, max_rows: each(0, 100)).keys()
  gained = listed.filter(edge => found.can_gain(edge, code, graph, :rows_or_match))
  Set.of(gained.map(edge => (edge.from, edge.to))).keys().sorted()
}

test "a code can gain an edge at any of its vertices" {
  graph = encoded("ABCD", "0-1 0-2 0-3 1-2 1-3 2-3 0-0 1-0")
  expect ends_of_further_edges(code_of("ABC", "0-1 0-2"), graph, each(1, 100))
    == [(0, 0), (0, 3), (1, 0), (1, 3), (2, 1), (2, 3)]
}

test "a code can gain an edge that its sample has no room for, but not one that's elsewhere" {
  graph = encoded("ABABCBD", "0-1 2-3 2-4 3-3 3-2 5-6")
  expect ends_of_further_edges(code_of("AB", "0-1"), graph, each(1, 100))
    == [(0, 2), (1, 0), (1, 1)]
}

test "a sample offers only the edges that it can gain, if there's room to list the rest" {
  (code, ring) = (code_of("AAA", "0-1 1-2"), encoded("AAAAA", "0-1 1-2 2-3 3-4 4-0"))
  sample = embeddings_of(code, ring, 1) else panic("the graph contains the code")
  scope = Scope.of_further_edges(code, 3)
  expect sample.further_edges(scope, code, ring, max_rows: 0).map(edge => (edge.from, edge.to))
    == [(2, 0)]
  expect sample.further_edges(scope, code, ring, max_rows: 100).is_empty()
}

// Two like leaves, and a directed chain of this many vertices, all from one root.
fn broom(length: Int) -> List<Step> {
  link = adjacency.Link { label: 0, heading: :outward }
  List.filled_by(2 + length, at => Step {
    from: if at <= 2 { 0 } else { at },
    to: at + 1,
    link,
    to_label: if at < 2 { 1 } else { 2 },
  })
}

fn code_from(steps: [Step]) -> Code {
  var code = Code.of_vertex(0)
  for step in steps { code = code.then(step) }
  code
}

test "a sample of a long code offers no step that its place in the graph rules out" {
  (code, graph) = (code_from(broom(15)), code_from(broom(20)).shape)
  sample = embeddings_of(code, graph, 1) else panic("the graph contains the code")
  var steps = Set<Step>()
  sample.find_edges(Scope.of_steps(code), code, graph, edit steps)
  expect sample.is_sample and steps.keys() == [broom(16)[17]]
}

test "a short list is easiest, then a long one, then a sample, and then one among more rings" {
  code = code_of("AA", "0-1")
  in_order: List<(Text, Int)> = [
    ("0-1", 100),
    ("0-1 1-2 2-3 3-0", 100),
    ("0-1 1-2", 1),
    ("0-1 1-2 2-0", 1),
  ]
  difficulties = in_order.map(((edges, sample_size)) => {
    graph = encoded("AAAA", edges)
    found = embeddings_of(code, graph, sample_size) else panic("the graph contains the code")
    found.difficulty(graph)
  })

  for at in 1..difficulties.size { expect difficulties[at - 1] < difficulties[at] }
}
