// Graphs with many identical parts, which must not be tried in every order. These tests rely on
// stet's limit on a test's steps, so don't give them a time limit instead.
import gspan { Edge, Graph, Options }
import random { Rng }
import ./mining { shapes_in }
import ./sketch { sketch }
import ../bench/collections { renumbered }

// Joins the lanes at their first vertex, which they all share.
fn joined(lanes: [Graph]) -> Graph {
  var graph = Graph { vertices: [lanes[0].vertices[0]], edges: [] }
  for lane in lanes {
    places = List.filled_by(lane.vertices.size, at => if at == 0 {
      0
    } else {
      graph.vertices.size + at - 1
    })

    graph.vertices.extend(lane.vertices[1..])
    graph.edges.append(lane.edges.map(edge => Edge {
      ..edge,
      from: places[edge.from],
      to: places[edge.to],
    }))
  }

  graph
}

fn shared_shapes(a: Graph, b: Graph) -> List<Graph> {
  shapes_in([a, b], Options { min_support: 2, max_edges: Int.max_value() })
}

test "a workflow with a fork and a merge doesn't have room for one more lane" {
  lane = sketch("abc", "0>1 1>2")
  fork = sketch("abcc", "0>1 1>2 1>3")
  merge = sketch("abbc", "0>1 0>2 1>3 2>3")
  uneven = joined(List.filled(12, lane) + [fork, merge])

  // From 0 to 14 whole lanes, with half lanes to make at most 15. The empty one gives way to b>c.
  expect shared_shapes(uneven, joined(List.filled(15, lane))).size == 135
}

// A chain of two or three steps, each with its own label, and each joined either way or neither.
fn random_lane(edit rng: Rng) -> Graph {
  var lane = sketch("abcd", "")
  rng.shuffle(edit lane.vertices)
  lane.vertices.truncate(3 + rng.below(2))
  for far in 1..lane.vertices.size {
    (from, to) = if rng.chance(0.5) { (far - 1, far) } else { (far, far - 1) }
    lane.edges.push(Edge { from, to, is_directed: rng.chance(0.7) })
  }

  lane
}

// The lane with a second vertex that can stand in for the one at `step`.
fn with_spare(take lane: Graph, step: Int) -> Graph {
  spare = lane.vertices.size
  lane.vertices.push(lane.vertices[step])
  for edge in copy lane.edges {
    if edge.from == step { lane.edges.push(Edge { ..edge, from: spare }) }
    if edge.to == step { lane.edges.push(Edge { ..edge, to: spare }) }
  }

  lane
}

// There's a spare for each step, so there seem to be enough vertices for one more lane. But they're
// in different lanes, so only the spare for the first step is of any use.
test "spare steps in different lanes don't add up to another lane" {
  var rng = random.new(u32(each(0..24)))
  lane = random_lane(edit rng)
  width = if lane.edges.size == 2 { 14 } else { 11 }
  var lanes = List.filled(width, lane)
  for step in 1..lane.vertices.size { lanes[step] = with_spare(lane, step) }

  stub = Graph { vertices: lane.vertices[..2], edges: lane.edges[..1] }
  wider = joined(List.filled(width + 1, lane))
  expect shared_shapes(renumbered(joined(lanes), edit rng), wider)
    == shared_shapes(joined(List.filled(width, lane) + [stub]), wider)
}

// Each of the 9 parts has room for a triangle and one more vertex, but never for two triangles.
test "identical parts that have rings in them aren't tried in every order either" {
  cliques = joined(List.filled(9, sketch("abbb", "0-1 0-2 0-3 1-2 1-3 2-3")))
  triangles = joined(List.filled(10, sketch("abb", "0-1 0-2 1-2")))
  shapes = shared_shapes(cliques, triangles)
  expect shapes.map(shape => shape.edges.size - shape.vertices.size + 1).max() == 9
}
