// Graphs with many identical parts, which must not be tried in every order. These tests rely on
// stet's limit on a test's steps, so don't give them a time limit instead.
import gspan { Edge, Graph, Options }
import ./sketch { sketch }

// Joins the lanes at their first vertex, which they all share.
fn joined(lanes: [Graph]) -> Graph {
  var graph = Graph { vertices: [lanes[0].vertices[0]], edges: [] }
  for lane in lanes {
    places = List.filled_by(lane.vertices.size, at => if at == 0 {
      0
    } else {
      graph.vertices.size + at - 1
    })

    graph.vertices.extend(lane.vertices[1..])
    graph.edges.append(lane.edges.map(edge => Edge {
      ..edge,
      from: places[edge.from],
      to: places[edge.to],
    }))
  }

  graph
}

fn shared_shapes(a: Graph, b: Graph) -> List<Graph> {
  batches = gspan.mine([a, b], Options { min_support: 2, max_edges: Int.max_value() }).list()
  batches.flat_map(batch => batch.map(pattern => pattern.shape))
}

test "a workflow with a fork and a merge doesn't have room for one more lane" {
  lane = sketch("abc", "0>1 1>2")
  fork = sketch("abcc", "0>1 1>2 1>3")
  merge = sketch("abbc", "0>1 0>2 1>3 2>3")
  uneven = joined(List.filled(12, lane) + [fork, merge])

  // From 0 to 14 whole lanes, with half lanes to make at most 15. The empty one gives way to b>c.
  expect shared_shapes(uneven, joined(List.filled(15, lane))).size == 135
}
