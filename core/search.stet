// gSpan's depth-first search of the tree of codes. It keeps its own stack, so that it can stop
// after any pattern and go on later.
part proofs/search

import ./adjacency { Adjacency, Label, Vertex }
import ./dfs_code { Code, Step }
import ./embeddings { Embeddings, default_max_rows }
import ./outline { Outline }
import ./smallest { is_smallest }
import ./walk { Walk, grown, one_more_step }

pub type Search {
  pub readonly graphs: List<Adjacency>,
  pub readonly min_support: Int,
  pub readonly max_edges: Int,
  // How many embeddings in one graph are listed before a sample is kept instead.
  max_rows: Int,
  // The labels that no code has started from yet, with the smallest last.
  roots: List<Label>,
  // The codes that are being extended. Each is the parent of the next.
  branches: List<Branch>,
}
  // A code that's below the minimum, or at the size limit, is never extended.
  claim every branch in @branches {
    branch.occurrences.size >= @min_support and branch.code.steps.size < @max_edges
  }
  claim @min_support >= 1 and @max_edges >= 1
  claim every branch in @branches { branch.is_true_to(@graphs) }

// `candidates` are the steps that are still to be tried, with the smallest last.
type Branch { code: Code, occurrences: List<Occurrence>, candidates: List<Candidate> }
  claim has_rising_graphs(@occurrences)

// A graph that contains a code. Each has one Occurrence, however often the code repeats in it.
type Occurrence { graph: Int, embeddings: Embeddings }

// A step, and the positions among its branch's occurrences of those that have room for it.
type Candidate { step: Step, positions: List<Int> }
  claim is_rising(@positions)

// `example` is an embedding of the code in the first of its graphs.
pub data Found { code: Code, graphs: List<Int>, example: List<Vertex> }

pub fn Search.new(
  take graphs: List<Adjacency>,
  min_support: Int,
  max_edges: Int,
  max_rows: Int = default_max_rows,
) -> Search {
  require min_support >= 1 and max_edges >= 1
  claim result.min_support == min_support and result.max_edges == max_edges
  claim identical(result.graphs, graphs)

  var labels = Set<Label>()
  for graph in graphs { labels.extend(graph.labels) }
  roots = labels.keys().sorted().reversed()
  Search { graphs, min_support, max_edges, max_rows, roots, branches: [] }
}

// Returns the next frequent code that's the smallest for its shape, or none if there are no more.
pub fn Search.next(edit self) -> Found? {
  claim @min_support == old @min_support and @max_edges == old @max_edges
  claim identical(@graphs, old @graphs)
  claim if result is some(found) {
    are_graphs_with(found.graphs, found.code.walk().shape(), @graphs)
  }

  claim if result is some(found) {
    found.graphs.size >= @min_support and is_rising(found.graphs)
  }

  claim if result is some(found) { 1 <= found.code.steps.size <= @max_edges }
  claim if result is none { @is_over() } else { not (old self).is_over() }

  loop {
    edit branch = @branches.last() else {
      @start_from(try @roots.pop())
      continue
    }

    candidate = branch.candidates.pop() else {
      @branches.pop()
      continue
    }

    proof one_more_step(branch.code.walk(), candidate.step)
    code = branch.code.then(candidate.step)
    if not is_smallest(code, @max_rows) { continue }
    occurrences = @frequent_occurrences(code, branch.occurrences, candidate.positions) else continue

    found = Found {
      code,
      graphs: occurrences.map(occurrence => occurrence.graph),
      example: occurrences[0].embeddings.first(code),
    }

    if code.steps.size < @max_edges { @extend(code, occurrences) }
    return found
  }
}

pub spec fn Search.is_over(self) -> Bool { @roots.size == 0 and @branches.size == 0 }

fn Search.start_from(edit self, label: Label) {
  root = Code.of_vertex(label)
  var occurrences = List<Occurrence>()
  for graph, adjacency in @graphs {
    invariant every occurrence in occurrences { occurrence.is_of(root.walk().shape(), @graphs) }
    invariant every earlier in 0..graph {
      if @graphs[earlier].outline().contains(root.walk().shape()) {
        any occurrence in occurrences { occurrence.graph == earlier }
      }
    }

    embeddings = Embeddings.of_root(root, adjacency) else continue
    occurrences.push(Occurrence { graph, embeddings })
  }

  if occurrences.size >= @min_support { @extend(root, occurrences) }
}

fn Search.extend(edit self, take code: Code, take occurrences: List<Occurrence>) {
  proved require occurrences.size >= @min_support and has_rising_graphs(occurrences)
  proved require code.steps.size < @max_edges
  proved require are_occurrences(occurrences, code.walk().shape(), @graphs)

  candidates = @candidates_after(code, occurrences)
  @branches.push(Branch { code, occurrences, candidates })
}

fn Search.candidates_after(self, code: Code, occurrences: [Occurrence]) -> List<Candidate> {
  proved require are_occurrences(occurrences, code.walk().shape(), @graphs)
  claim every candidate in result { candidate.follows(code.walk(), occurrences, @graphs) }

  var positions_by_step = Map<Step, List<Int>>(), steps = Set<Step>()
  for position, occurrence in occurrences {
    invariant every step, seen in positions_by_step {
      code.walk().allows(step) and rises_below(seen, position)
    }

    invariant has_noted(positions_by_step, code.walk(), occurrences[..position], @graphs)

    occurrence.embeddings.find_steps(code, @graphs[occurrence.graph], edit steps)
    for step in steps {
      invariant every each, seen in positions_by_step {
        code.walk().allows(each) and rises_below(seen, position + 1)
      }

      invariant has_noted(positions_by_step, code.walk(), occurrences[..position], @graphs)
      invariant every each in steps {
        _rest.has(each) or (positions_by_step.get(each) is some(seen) and seen.has(position))
      }

      edit positions = positions_by_step.get_or_insert(step, [])
      if positions.last() != position { positions.push(position) }
    }
  }

  var candidates = List<Candidate>()
  for step, positions in positions_by_step {
    if positions.size >= @min_support { candidates.push(Candidate { step, positions }) }
  }

  candidates.sort_with((a, b) => a.step.rank() > b.step.rank())
  candidates
}

// Looks for a code in some of its parent's occurrences. Returns none if it's below the minimum.
fn Search.frequent_occurrences(
  self,
  code: Code,
  parents: [Occurrence],
  positions: [Int],
) -> List<Occurrence>? {
  spec shape = code.walk().shape()

  proved require has_rising_graphs(parents) and is_rising(positions)
  proved require are_occurrences(parents, code.walk().parent().shape(), @graphs)
  proved require leaves_none_out(positions, parents, shape, @graphs)
  claim if result is some(found) { found.size >= @min_support and has_rising_graphs(found) }
  claim if result is some(found) { are_occurrences(found, shape, @graphs) }

  proof walk.parent_is_contained(code.walk())
  var occurrences = List<Occurrence>()
  for tried, position in positions {
    invariant if tried < positions.size and 0 <= positions[tried] < parents.size {
      every occurrence in occurrences { occurrence.graph < parents[positions[tried]].graph }
    }

    invariant every occurrence in occurrences { occurrence.is_of(shape, @graphs) }
    invariant every at, each in parents {
      if positions[..tried].has(at) and @graphs[each.graph].outline().contains(shape) {
        any occurrence in occurrences { occurrence.graph == each.graph }
      }
    }

    // The rest are too few to reach the minimum.
    if occurrences.size + positions.size - tried < @min_support { return none }

    parent = parents[position]
    embeddings = parent.embeddings.extended(code, @graphs[parent.graph], @max_rows) else continue
    occurrences.push(Occurrence { graph: parent.graph, embeddings })
  }

  if occurrences.size < @min_support { none } else { occurrences }
}

// Each number is larger than all those before it, so none is there twice.
pub spec fn is_rising(numbers: [Int]) -> Bool {
  every later in 0..numbers.size {
    every earlier in 0..later { numbers[earlier] < numbers[later] }
  }
}

// These are the positions of all the graphs that contain the shape, and of no others.
pub spec fn are_graphs_with(positions: [Int], shape: Outline, graphs: [Adjacency]) -> Bool {
  (every position in positions { 0 <= position < graphs.size })
    and every position, graph in graphs {
      positions.has(position) == graph.outline().contains(shape)
    }
}
