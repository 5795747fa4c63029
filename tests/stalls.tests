// Small searches whose time mustn't depend on what the labels are called, on the order of the
// graphs, or on labels that are in no pattern. These tests rely on stet's limit on a test's steps,
// so don't give them a time limit instead.
import gspan { Edge, Graph, Options, Pattern }
import random { Rng }
import ./mining { all, closed, maximal, patterns_in }
import ../bench/collections { chain, fan, pipeline, renumbered, row_of_rings, sheet, with_logs }

// Says less than `summaries` does, which would spell out dozens of labels here.
fn sizes_graphs_and_marks(graphs: List<Graph>, options: Options) -> List<(Int, List<Int>, Bool)> {
  patterns = patterns_in(graphs, options)
  patterns.map(pattern => (pattern.shape.edges.size, pattern.graphs, pattern.is_cut_short))
}

test "a long pipeline beside identical tasks is mined quickly, whatever they're called" {
  task: Text = each("lint", "test")
  (task_count, step_count, count, with_checkout) = each((6, 40, 325, 286), (5, 30, 214, 185))
  graphs = List.filled(2, pipeline(task, task_count, List.filled(step_count, "step")))
  patterns = patterns_in(graphs, all)
  expect patterns.size == count and patterns.all(pattern => pattern.graphs == [0, 1])
  expect patterns.count(pattern => pattern.shape.vertices.has("checkout")) == with_checkout
  expect sizes_graphs_and_marks(graphs, closed) == [(task_count + step_count, [0, 1], false)]
}

// These sort before, between and after "checkout" and the steps.
const task_names: List<Text> = ["build", "lint", "scan", "test"]
const step_names: List<Text> = ["step", "parse", "run", "score"]

fn random_steps(edit rng: Rng) -> List<Text> {
  variety = 1 + rng.below(step_names.size)
  List.filled_by(30 + rng.below(16), _ => step_names[rng.below(variety)])
}

test "any pipeline beside identical tasks is mined quickly" {
  seed = each(0..12)
  var rng = random.new(u32(seed))
  (task, task_count) = (task_names[seed % task_names.size], 5 + rng.below(4))
  steps = random_steps(edit rng)
  graphs = List.filled_by(2, position => {
    var graph = pipeline(task, task_count + position, steps)

    // With logs the tasks are no longer interchangeable, though no log is in a pattern.
    if rng.chance(0.5) {
      graph = with_logs(graph, task, log => "log-{position}-{log}")
    }

    renumbered(graph, edit rng)
  })

  // A pattern is a run of steps, or the checkout with some tasks and the first few steps.
  var runs = Set<List<Text>>()
  for end in 2..=steps.size {
    for start in 0..end - 1 { runs.add(steps[start..end]) }
  }

  expect patterns_in(graphs, all).size == runs.size + (task_count + 1) * (steps.size + 1) - 1
  expect sizes_graphs_and_marks(graphs, closed) == [(task_count + steps.size, [0, 1], false)]
}

fn first_batch(graphs: List<Graph>) -> List<Pattern> {
  var miner = gspan.mine(graphs, all)
  miner.next() else panic("the graphs share patterns")
}

test "the first batch from a row of 8 rings comes quickly, and has the right patterns" {
  batch = first_batch(List.filled(2, row_of_rings(8, 6)))
  expect batch.size == 100 and batch.all(pattern => pattern.graphs == [0, 1])
  expect batch.map(pattern => pattern.shape.edges.size).max() == 55

  // This pins how the patterns are written, and their order.
  var checksum = 0
  for edge in batch.flat_map(pattern => pattern.shape.edges) {
    checksum = (checksum * 10_000 + edge.from * 100 + edge.to) % 1_000_000_007
  }

  expect checksum == 965_634_303
}

type RingKind = row | row_with_side_groups | fused

// A molecule of about 50 carbons that's nearly all rings.
fn random_rings(kind: RingKind, edit rng: Rng) -> Graph {
  if kind is :fused {
    rows = 2 + rng.below(5)
    return sheet(rows, (48 + rng.below(8)) / rows)
  }

  size = 5 + rng.below(3)
  count = 48 / size + rng.below(2)
  var graph = row_of_rings(count, size)
  if kind is :row_with_side_groups {
    for ring in 0..count {
      graph.edges.push(Edge { from: ring * size + 1, to: graph.vertices.size })
      graph.vertices.push("C")
    }
  }

  graph
}

test "the first batch from any molecule of many rings comes quickly" {
  var rng = random.new(u32(each(0..3)))
  graph = random_rings(each(RingKind.all), edit rng)
  batch = first_batch([renumbered(graph, edit rng), renumbered(graph, edit rng)])
  expect batch.size == 100 and batch.all(pattern => pattern.graphs == [0, 1])

  // Patterns come depth first, so the first ones build up the whole molecule.
  expect batch[..graph.edges.size].map(pattern => pattern.shape.edges.size)
    == List.filled_by(graph.edges.size, at => at + 1)
}

test "the chain that a sheet contains is found quickly, whichever comes first" {
  size = each(40, 45)
  var graphs: List<Graph> = [sheet(6, 9), chain(List.filled(size, "C"))]
  if each(false, true) { graphs.reverse() }
  expect sizes_graphs_and_marks(graphs, each(closed, maximal)) == [(size - 1, [0, 1], false)]
}

test "what sheets share with a chain is found quickly, in any order" {
  var rng = random.new(u32(each(0..8)))
  size = 35 + rng.below(11)

  // In a sheet it's slow to show that a long path can't gain some edge.
  var graphs = List.filled_by(1 + rng.below(4), _ => sheet(6 + rng.below(2), 9))
    + [chain(List.filled(size, "C"))]
  rng.shuffle(edit graphs)
  graphs = graphs.map(graph => renumbered(graph, edit rng))
  options = Options { ..each(closed, maximal), min_support: graphs.size }
  expect sizes_graphs_and_marks(graphs, options) == [(size - 1, first_graphs(graphs.size), false)]
}

fn first_graphs(count: Int) -> List<Int> { List.filled_by(count, position => position) }

// Each test writes a log whose name is in no other graph, apart from one in the first few graphs.
fn logged_workflows(sharing: Int) -> List<Graph> {
  List.filled_by(500, graph => with_logs(fan(15), "test", log => {
    if graph < sharing and log == 0 { "log" } else { "log-{graph}-{log}" }
  }))
}

test "labels that are in too few workflows don't hold up their maximal pattern" {
  expect sizes_graphs_and_marks(logged_workflows(each(0, 24)), Options {
    ..maximal,
    min_support: 25,
  }) == [(15, first_graphs(500), false)]
}

test "a label that's in just enough workflows is in their maximal pattern" {
  graphs = logged_workflows(25)
  with_log = (16, first_graphs(25), false)
  without = (15, first_graphs(500), false)
  expect sizes_graphs_and_marks(graphs, Options { ..maximal, min_support: 25 }) == [with_log]
  expect sizes_graphs_and_marks(graphs, Options { ..closed, min_support: 25 }).sorted()
    == [without, with_log]
  expect patterns_in(graphs, Options { ..all, min_support: 25 }).size == 31
}

type RareLabel = on_vertex | on_edge

test "no rare label holds up a maximal pattern, whatever the minimum" {
  var rng = random.new(u32(each(0..4)))
  place = each(RareLabel.all)
  (count, tests, min_support) = (400 + rng.below(200), 12 + rng.below(5), 2 + rng.below(100))

  // Each name is shared by a few graphs, but by too few to be in a pattern.
  sharing = 1 + rng.below(min(min_support - 1, 4))
  var graphs = List.filled_by(count, position => {
    var graph = with_logs(fan(tests), "test", log => "log-{position / sharing}-{log}")
    if place is :on_edge {
      for edit edge in graph.edges[tests..] {
        edge.label = replace(edit graph.vertices[edge.to], "log")
      }
    }

    renumbered(graph, edit rng)
  })

  rng.shuffle(edit graphs)
  expect sizes_graphs_and_marks(graphs, Options { ..maximal, min_support })
    == [(tests, first_graphs(count), false)]
}
