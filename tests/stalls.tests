// Searches that would take minutes, or never end, if the package did needless work. They're grouped
// by what could stall them.
//
// Every test here relies on stet's limit on a test's steps, which is the same on any machine. Don't
// give one a time limit, since that lifts the limit on steps.
import gspan { Edge, Graph, Options, Pattern, Report }
import random { Rng }
import ./mining { all, closed, maximal, patterns_in, rings_in, shapes_in, unlimited }
import ./sketch { sketch }
import ../bench/collections {
  chain, cycle, fan, pipeline, renumbered, ring, row_of_rings, sheet, star, with_logs,
}

// Says less than `summaries` does, which would spell out dozens of labels here.
fn sizes_graphs_and_marks(graphs: List<Graph>, options: Options) -> List<(Int, List<Int>, Bool)> {
  patterns = patterns_in(graphs, options)
  patterns.map(pattern => (pattern.shape.edges.size, pattern.graphs, pattern.is_cut_short))
}

fn first_graphs(count: Int) -> List<Int> { List.filled_by(count, position => position) }

// ---- Patterns that nobody has asked for

// There are 2^60 patterns, so this runs out of steps if anything searches ahead.
test "the first batches of a search that could never finish come at once" {
  var miner = gspan.mine([star(60)], Options { min_support: 1, max_edges: 60, batch_size: 3 })
  for _ in 0..2 { expect miner.next()?.size == 3 }
}

// There are 2^40 patterns, so this runs out of steps if anything searches ahead.
test "the first batch doesn't wait for the patterns that are left out after it" {
  options = Options { ..each(closed, maximal), min_support: 1, max_edges: 40, batch_size: 1 }
  var miner = gspan.mine([star(40, hub: each(0, 17, 40))], options)
  expect miner.next() is some([whole]) and whole.shape.edges.size == 40
}

// This runs out of steps if the search visits the 2^40 patterns, and only hides them.
test "the search doesn't wait for the patterns that have too many vertices" {
  options = Options { min_support: 1, max_edges: each(40, Int.max_value()), max_vertices: 3 }
  (report, count): (Report, Int) = each((:all, 820), (:closed, 780), (:maximal, 780))
  expect patterns_in([star(40, hub: each(0, 17, 40))], Options { ..options, report }).size == count
}

// ---- Identical parts, which mustn't be tried in every order

// Joins the lanes at their first vertex, which they all share.
fn joined(lanes: [Graph]) -> Graph {
  var graph = Graph { vertices: [lanes[0].vertices[0]], edges: [] }
  for lane in lanes {
    places = List.filled_by(lane.vertices.size, at => if at == 0 {
      0
    } else {
      graph.vertices.size + at - 1
    })

    graph.vertices.extend(lane.vertices[1..])
    graph.edges.append(lane.edges.map(edge => Edge {
      ..edge,
      from: places[edge.from],
      to: places[edge.to],
    }))
  }

  graph
}

fn shared_shapes(a: Graph, b: Graph) -> List<Graph> {
  shapes_in([a, b], Options { min_support: 2, max_edges: Int.max_value() })
}

test "a workflow with a fork and a merge doesn't have room for one more lane" {
  lane = sketch("abc", "0>1 1>2")
  fork = sketch("abcc", "0>1 1>2 1>3")
  merge = sketch("abbc", "0>1 0>2 1>3 2>3")
  uneven = joined(List.filled(12, lane) + [fork, merge])

  // From 0 to 14 whole lanes, with half lanes to make at most 15. The empty one gives way to b>c.
  expect shared_shapes(uneven, joined(List.filled(15, lane))).size == 135
}

// A chain of two or three steps, each with its own label, and each joined either way or neither.
fn random_lane(edit rng: Rng) -> Graph {
  var lane = sketch("abcd", "")
  rng.shuffle(edit lane.vertices)
  lane.vertices.truncate(3 + rng.below(2))
  for far in 1..lane.vertices.size {
    (from, to) = if rng.chance(0.5) { (far - 1, far) } else { (far, far - 1) }
    lane.edges.push(Edge { from, to, is_directed: rng.chance(0.7) })
  }

  lane
}

// The lane with a second vertex that can stand in for the one at `step`.
fn with_spare(take lane: Graph, step: Int) -> Graph {
  spare = lane.vertices.size
  lane.vertices.push(lane.vertices[step])
  for edge in copy lane.edges {
    if edge.from == step { lane.edges.push(Edge { ..edge, from: spare }) }
    if edge.to == step { lane.edges.push(Edge { ..edge, to: spare }) }
  }

  lane
}

// There's a spare for each step, so there seem to be enough vertices for one more lane. But they're
// in different lanes, so only the spare for the first step is of any use.
test "spare steps in different lanes don't add up to another lane" {
  var rng = random.new(u32(each(0..24)))
  lane = random_lane(edit rng)
  width = if lane.edges.size == 2 { 14 } else { 11 }
  var lanes = List.filled(width, lane)
  for step in 1..lane.vertices.size { lanes[step] = with_spare(lane, step) }

  stub = Graph { vertices: lane.vertices[..2], edges: lane.edges[..1] }
  wider = joined(List.filled(width + 1, lane))
  expect shared_shapes(renumbered(joined(lanes), edit rng), wider)
    == shared_shapes(joined(List.filled(width, lane) + [stub]), wider)
}

// Each of the 9 parts has room for a triangle and one more vertex, but never for two triangles.
test "identical parts that have rings in them aren't tried in every order either" {
  cliques = joined(List.filled(9, sketch("abbb", "0-1 0-2 0-3 1-2 1-3 2-3")))
  triangles = joined(List.filled(10, sketch("abb", "0-1 0-2 1-2")))
  shapes = shared_shapes(cliques, triangles)
  expect shapes.map(shape => shape.edges.size - shape.vertices.size + 1).max() == 9
}

test "a long pipeline beside identical tasks is mined quickly, whatever they're called" {
  task: Text = each("lint", "test")
  (task_count, step_count, count, with_checkout) = each((6, 40, 325, 286), (5, 30, 214, 185))
  graphs = List.filled(2, pipeline(task, task_count, List.filled(step_count, "step")))
  patterns = patterns_in(graphs, all)
  expect patterns.size == count and patterns.all(pattern => pattern.graphs == [0, 1])
  expect patterns.count(pattern => pattern.shape.vertices.has("checkout")) == with_checkout
  expect sizes_graphs_and_marks(graphs, closed) == [(task_count + step_count, [0, 1], false)]
}

// These sort before, between and after "checkout" and the steps.
const task_names: List<Text> = ["build", "lint", "scan", "test"]
const step_names: List<Text> = ["step", "parse", "run", "score"]

fn random_steps(edit rng: Rng) -> List<Text> {
  variety = 1 + rng.below(step_names.size)
  List.filled_by(30 + rng.below(16), _ => step_names[rng.below(variety)])
}

test "any pipeline beside identical tasks is mined quickly" {
  seed = each(0..12)
  var rng = random.new(u32(seed))
  (task, task_count) = (task_names[seed % task_names.size], 5 + rng.below(4))
  steps = random_steps(edit rng)
  graphs = List.filled_by(2, position => {
    var graph = pipeline(task, task_count + position, steps)

    // With logs the tasks are no longer interchangeable, though no log is in a pattern.
    if rng.chance(0.5) {
      graph = with_logs(graph, task, log => "log-{position}-{log}")
    }

    renumbered(graph, edit rng)
  })

  // A pattern is a run of steps, or the checkout with some tasks and the first few steps.
  var runs = Set<List<Text>>()
  for end in 2..=steps.size {
    for start in 0..end - 1 { runs.add(steps[start..end]) }
  }

  expect patterns_in(graphs, all).size == runs.size + (task_count + 1) * (steps.size + 1) - 1
  expect sizes_graphs_and_marks(graphs, closed) == [(task_count + steps.size, [0, 1], false)]
}

// Each embedding that's listed costs a look at every spoke.
test "hubs with very many spokes are mined quickly" {
  spokes = 5000
  edges = List.filled_by(spokes, spoke => Edge { from: 0, to: spoke + 1 })
  hub = Graph { vertices: List.filled(spokes + 1, "C"), edges }
  batches = gspan.mine(List.filled(60, hub), Options { min_support: 1, max_edges: 2 })
  expect batches.map(batch => batch.size) == [2]
}

// ---- Long rings, and many rings

test "long rings and chains are mined quickly, with or without directions" {
  whole = each(ring(51), ring(75), ring(110), cycle(110))
  size = whole.edges.size
  opened = Graph { ..whole, edges: whole.edges[1..] }
  patterns = patterns_in([whole, opened], unlimited)
  expect patterns.map(pattern => (pattern.shape.edges.size, pattern.support()))
    == List.filled_by(size - 1, at => (at + 1, 2)) + [(size, 1)]
}

test "two large fused rings are mined quickly" {
  (size, bridge) = each((28, 5), (30, 15), (32, 2))
  var graph = ring(size)
  graph.edges.push(Edge { from: 0, to: bridge })
  expect rings_in(patterns_in([graph], unlimited)).map(((edges, _)) => edges)
    == Set.of([bridge + 1, size - bridge + 1, size]).keys()
}

fn first_batch(graphs: List<Graph>) -> List<Pattern> {
  var miner = gspan.mine(graphs, all)
  miner.next() else panic("the graphs share patterns")
}

test "the first batch from a row of 8 rings comes quickly, and has the right patterns" {
  batch = first_batch(List.filled(2, row_of_rings(8, 6)))
  expect batch.size == 100 and batch.all(pattern => pattern.graphs == [0, 1])
  expect batch.map(pattern => pattern.shape.edges.size).max() == 55

  // This pins how the patterns are written, and their order.
  var checksum = 0
  for edge in batch.flat_map(pattern => pattern.shape.edges) {
    checksum = (checksum * 10_000 + edge.from * 100 + edge.to) % 1_000_000_007
  }

  expect checksum == 965_634_303
}

type RingKind = row | row_with_side_groups | fused

// A molecule of about 50 carbons that's nearly all rings.
fn random_rings(kind: RingKind, edit rng: Rng) -> Graph {
  if kind is :fused {
    rows = 2 + rng.below(5)
    return sheet(rows, (48 + rng.below(8)) / rows)
  }

  size = 5 + rng.below(3)
  count = 48 / size + rng.below(2)
  var graph = row_of_rings(count, size)
  if kind is :row_with_side_groups {
    for ring in 0..count {
      graph.edges.push(Edge { from: ring * size + 1, to: graph.vertices.size })
      graph.vertices.push("C")
    }
  }

  graph
}

test "the first batch from any molecule of many rings comes quickly" {
  var rng = random.new(u32(each(0..3)))
  graph = random_rings(each(RingKind.all), edit rng)
  batch = first_batch([renumbered(graph, edit rng), renumbered(graph, edit rng)])
  expect batch.size == 100 and batch.all(pattern => pattern.graphs == [0, 1])

  // Patterns come depth first, so the first ones build up the whole molecule.
  expect batch[..graph.edges.size].map(pattern => pattern.shape.edges.size)
    == List.filled_by(graph.edges.size, at => at + 1)
}

test "the chain that a sheet contains is found quickly, whichever comes first" {
  size = each(40, 45)
  var graphs: List<Graph> = [sheet(6, 9), chain(List.filled(size, "C"))]
  if each(false, true) { graphs.reverse() }
  expect sizes_graphs_and_marks(graphs, each(closed, maximal)) == [(size - 1, [0, 1], false)]
}

test "what sheets share with a chain is found quickly, in any order" {
  var rng = random.new(u32(each(0..8)))
  size = 35 + rng.below(11)

  // In a sheet it's slow to show that a long path can't gain some edge.
  var graphs = List.filled_by(1 + rng.below(4), _ => sheet(6 + rng.below(2), 9))
    + [chain(List.filled(size, "C"))]
  rng.shuffle(edit graphs)
  graphs = graphs.map(graph => renumbered(graph, edit rng))
  options = Options { ..each(closed, maximal), min_support: graphs.size }
  expect sizes_graphs_and_marks(graphs, options) == [(size - 1, first_graphs(graphs.size), false)]
}

// ---- Labels that are in few graphs

// A chain of 100 vertices, whose labels are only in chains of the same name.
fn chain_named(name: Int) -> Graph { chain(List.filled_by(100, vertex => "{name}/{vertex}")) }

test "it's quick to find that graphs with no label in common have no pattern in common" {
  expect patterns_in(List.filled_by(1500, chain_named), all) == []
}

// Skipping only the labels that are too rare wouldn't pass this.
test "a label costs time only in the graphs that have it" {
  (sharing, min_support) = each((1, 1), (2, 2), (2, 3))
  graphs = List.filled_by(2000, position => chain_named(position / sharing))
  supports = gspan.mine(graphs, Options { min_support, max_edges: 1 })
    .map(batch => batch.sum(pattern => pattern.support()))
  expect supports.sum() == if sharing >= min_support { 2000 * 99 } else { 0 }
}

// Each test writes a log whose name is in no other graph, apart from one in the first few graphs.
fn logged_workflows(sharing: Int) -> List<Graph> {
  List.filled_by(500, graph => with_logs(fan(15), "test", log => {
    if graph < sharing and log == 0 { "log" } else { "log-{graph}-{log}" }
  }))
}

test "labels that are in too few workflows don't hold up their maximal pattern" {
  expect sizes_graphs_and_marks(logged_workflows(each(0, 24)), Options {
    ..maximal,
    min_support: 25,
  }) == [(15, first_graphs(500), false)]
}

test "a label that's in just enough workflows is in their maximal pattern" {
  graphs = logged_workflows(25)
  with_log = (16, first_graphs(25), false)
  without = (15, first_graphs(500), false)
  expect sizes_graphs_and_marks(graphs, Options { ..maximal, min_support: 25 }) == [with_log]
  expect sizes_graphs_and_marks(graphs, Options { ..closed, min_support: 25 }).sorted()
    == [without, with_log]
  expect patterns_in(graphs, Options { ..all, min_support: 25 }).size == 31
}

type RareLabel = on_vertex | on_edge

test "no rare label holds up a maximal pattern, whatever the minimum" {
  var rng = random.new(u32(each(0..4)))
  place = each(RareLabel.all)
  (count, tests, min_support) = (400 + rng.below(200), 12 + rng.below(5), 2 + rng.below(100))

  // Each name is shared by a few graphs, but by too few to be in a pattern.
  sharing = 1 + rng.below(min(min_support - 1, 4))
  var graphs = List.filled_by(count, position => {
    var graph = with_logs(fan(tests), "test", log => "log-{position / sharing}-{log}")
    if place is :on_edge {
      for edit edge in graph.edges[tests..] {
        edge.label = replace(edit graph.vertices[edge.to], "log")
      }
    }

    renumbered(graph, edit rng)
  })

  rng.shuffle(edit graphs)
  expect sizes_graphs_and_marks(graphs, Options { ..maximal, min_support })
    == [(tests, first_graphs(count), false)]
}
