// Patterns and graphs that are larger than the brute-force model can take.
import gspan { Edge, Graph, Options, Pattern }
import random { Rng }
import ./mining { all, patterns_in, rings_in, unlimited }
import ./plain_miner { mistake_in }
import ./sketch { sketch }
import ../bench/collections { cycle, ring }

// Mines with no size limit, and compares the patterns with the plain miner's.
fn checked_patterns(graphs: List<Graph>, min_support: Int) -> List<Pattern> {
  options = Options { ..unlimited, min_support }
  patterns = patterns_in(graphs, options)
  expect mistake_in(patterns, graphs, options) is none
  patterns
}

test "two fused rings contain the ring that goes around both" {
  pentalene = sketch("CCCCCCCC", "0-1 1-2 2-3 3-4 4-0 4-5 5-6 6-7 7-0")
  naphthalene = sketch("CCCCCCCCCC", "0-1 1-2 2-3 3-4 4-5 5-0 5-6 6-7 7-8 8-9 9-0")
  azulene = sketch("CCCCCCCCCC", "0-1 1-2 2-3 3-4 4-0 4-5 5-6 6-7 7-8 8-9 9-0")
  expect rings_in(checked_patterns([pentalene, naphthalene, azulene, ring(8)], 1))
    == [(5, [0, 2]), (6, [1]), (7, [2]), (8, [0, 3]), (10, [1, 2])]
}

// This is too large even for the plain miner, but a cycle's only other parts are paths.
test "a cycle of 70 is found, and only in a cycle of that size" {
  patterns = patterns_in([cycle(70), cycle(71), cycle(70)], all)
  expect patterns.map(pattern => (pattern.shape.edges.size, pattern.support()))
    == List.filled_by(69, at => (at + 1, 3)) + [(70, 2)]
  expect rings_in(patterns) == [(70, [0, 2])]
}

test "a ring of 52 has its 51 paths and itself" {
  patterns = patterns_in([ring(52)], unlimited)
  expect patterns.map(pattern => pattern.shape.edges.size) == List.filled_by(52, at => at + 1)
  expect rings_in(patterns) == [(52, [0])]
}

test "a pattern is found at the far end of a large graph" {
  var large = ring(300)
  large.vertices[298] = "N"
  large.edges.push(Edge { from: 290, to: 293 })
  patterns = checked_patterns([large, sketch("CCCCN", "0-1 1-2 2-3 3-0 3-4")], 2)
  expect rings_in(patterns) == [(4, [0, 1])]
}

// A ring of 8 to 10 atoms, with one or two more bonds and perhaps a nitrogen.
fn bridged_ring(edit rng: Rng) -> Graph {
  size = 8 + rng.below(3)
  var graph = ring(size)
  if rng.chance(0.5) { graph.vertices[rng.below(size)] = "N" }
  for _ in 0..=rng.below(2) {
    is_directed = rng.chance(0.2)
    graph.edges.push(Edge { from: rng.below(size), to: rng.below(size), is_directed })
  }

  graph
}

test "random fused rings give the plain miner's patterns" (seed: u32) {
  set_time_limit(120s)
  var rng = random.new(seed)
  _ = checked_patterns(List.filled_by(3, _ => bridged_ring(edit rng)), 2)
}

test "random fused rings give the plain miner's closed and maximal patterns" (seed: u32) {
  set_time_limit(120s)
  var rng = random.new(seed)
  graphs = List.filled_by(3, _ => bridged_ring(edit rng))
  options = Options {
    min_support: 2,
    max_edges: 5 + rng.below(7),
    report: if rng.chance(0.5) { :closed } else { :maximal },
  }

  patterns = patterns_in(graphs, options)
  expect mistake_in(patterns, graphs, options) is none
}
