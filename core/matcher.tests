import ../tests/sketch { encoded }

test "labels, directions, loops and parallel edges all have to match" {
  shape = encoded("AAB", "0>1 1-2x 1-2x 0-0")
  expect find_embedding(shape, encoded("BAA", "2>1 1-0x 0-1x 2-2 0-2")) == [2, 1, 0]

  edges: Text = each("1>2 1-0x 0-1x 2-2", "2>1 1-0x 0-1y 2-2", "2>1 1-0x 2-2", "2>1 1-0x 0-1x 2-1")
  expect find_embedding(shape, encoded("BAA", edges)) is none
}

test "a bad guess is taken back" {
  triangle = encoded("AAA", "0-1 1-2 2-0")
  expect find_embedding(triangle, encoded("AAAA", "0-1 1-2 2-3 3-0")) is none
  expect find_embedding(triangle, encoded("AAAAAAA", "0-1 1-2 2-3 3-0 4-5 5-6 6-4")) == [4, 5, 6]
}

// A hub with a leg of each length. A vertex's label is its distance from the hub.
fn spider(legs: [Int]) -> Adjacency {
  var graph = Adjacency.new([0])
  for length in legs {
    for distance in 1..=length {
      vertex = graph.labels.size
      graph.add_vertex(distance)
      graph.add_edge(if distance == 1 { 0 } else { vertex - 1 }, vertex, Link {
        label: 0,
        heading: :outward,
      })
    }
  }

  graph
}

test "identical legs are counted, and not tried in every order" {
  graph = spider(List.filled(10, 2) + List.filled(20, 3))
  expect find_embedding(spider(List.filled(20, 3)), graph) is not none
  expect find_embedding(spider(List.filled(21, 3)), graph) is none
}
