// gSpan's depth-first search of the tree of codes. It keeps its own stack, so that it can stop
// after any pattern and go on later.
part offers, reporting, proofs/search, proofs/frontier, proofs/reporting

import ./adjacency { Adjacency, Label, Vertex }
import ./dfs_code { Code, Step }
import ./embeddings { Embeddings, Evidence, Listing, Scope, is_time_to_try }
import ./outline { Outline }
import ./smallest { is_canonical, is_smallest }
import ./walk { Walk, grown, one_more_step, parent_is_contained }

// What the search is asked to find. These never change once it has begun.
pub data Settings {
  min_support: Int,
  max_edges: Int,
  // Shorter codes are extended, but not returned.
  min_edges: Int = 1,
  report: Report = :all,
  // A code that has this many vertices is only extended by steps between them.
  max_vertices: Int = Int.max_value(),
}

pub type Search {
  pub readonly graphs: List<Adjacency>,
  pub readonly settings: Settings,
  // This only tunes the search.
  listing: Listing,
  // The positions of the graphs that have a vertex with each label.
  graphs_by_label: Map<Label, List<Int>>,
  // The labels that no code has started from yet, with the smallest last.
  roots: List<Label>,
  // The codes that are being extended. Each is the parent of the next.
  branches: List<Branch>,
  // The codes that `next` has returned.
  pub readonly history: ProofOnly<List<Walk>> = proof_only([]),
}
  // A code that's below the minimum, or at the size limit, is never extended.
  claim every branch in @branches {
    branch.occurrences.size >= @settings.min_support
      and branch.code.steps.size < @settings.max_edges
  }
  // No code that's past the vertex limit is extended, or even tried.
  claim every branch in @branches { branch.stays_within(@settings.max_vertices) }
  claim @settings.min_support >= 1 and @settings.max_edges >= 1 and @settings.max_vertices >= 1
  claim every branch in @branches { branch.is_true_to(@graphs) }
  claim is_index_of(@graphs_by_label, @graphs)

// `candidates` are the steps that are still to be tried, with the smallest last.
type Branch { code: Code, occurrences: List<Occurrence>, candidates: List<Candidate> }
  claim has_rising_graphs(@occurrences)
  claim @candidates.all_distinct(candidate => candidate.step)

// A graph that contains a code. Each has one Occurrence, however often the code repeats in it.
type Occurrence { graph: Int, embeddings: Embeddings }

// A step, and the positions among its branch's occurrences of those that have room for it.
type Candidate { step: Step, positions: List<Int> }
  claim is_rising(@positions)

// `example` is an embedding of the code in the first of its graphs.
pub data Found { code: Code, graphs: List<Int>, example: List<Vertex>, is_cut_short: Bool = false }

pub fn Search.new(
  take graphs: List<Adjacency>,
  settings: Settings,
  listing: Listing = Listing {},
) -> Search {
  require settings.min_support >= 1 and settings.max_edges >= 1 and settings.max_vertices >= 1
  claim result.settings == settings
  claim identical(result.graphs, graphs) and result.history.size == 0
  claim result.is_on_track()

  graphs_by_label = index_by_label(graphs)
  roots = graphs_by_label.keys().sorted().reversed()
  prove every walk: Walk {
    if support_of(walk.shape(), graphs) > 0 { roots.has(walk.root) }
  } by {
    root_is_somewhere(walk, graphs)
  }

  Search { graphs, settings, listing, graphs_by_label, roots, branches: [] }
}

fn index_by_label(graphs: [Adjacency]) -> Map<Label, List<Int>> {
  claim is_index_of(result, graphs)

  var index = Map<Label, List<Int>>()
  for position, graph in graphs {
    invariant is_index_of(index, graphs[..position])

    for done, label in graph.labels {
      invariant every _, seen in index { rises_below(seen, position + 1) }
      invariant every earlier, each in graphs[..position] { is_listed(index, earlier, each.labels) }
      invariant is_listed(index, position, graph.labels[..done])

      edit positions = index.get_or_insert(label, [])
      if positions.last() != position { positions.push(position) }
    }
  }

  index
}

// Returns the next code that's wanted, or none if there are no more.
pub fn Search.next(edit self) -> Found? {
  proved require @is_on_track()
  claim @is_on_track()
  claim @settings == old @settings and identical(@graphs, old @graphs)
  claim if result is some(found) {
    are_graphs_with(found.graphs, found.code.walk().shape(), @graphs)
      and found.graphs.size == support_of(found.code.walk().shape(), @graphs)
  }

  claim if result is some(found) {
    found.graphs.size >= @settings.min_support and is_rising(found.graphs)
  }

  claim if result is some(found) {
    max(1, @settings.min_edges) <= found.code.steps.size <= @settings.max_edges
  }

  claim if result is some(found) { found.code.vertex_count() <= @settings.max_vertices }
  claim if result is some(found) {
    found.is_cut_short == is_outgrown(found.code.walk(), @graphs, @settings)
      and (found.code.steps.size == @settings.max_edges or not found.is_cut_short)
  }

  claim @history
    == if result is some(found) { old @history + [found.code.walk()] } else { old @history }
  claim if result is none { @is_over() } else { not (old self).is_over() }

  loop {
    invariant @is_on_track() and (@is_over() or not (old self).is_over())

    edit branch = @branches.last() else {
      @start_from(try @roots.pop())
      continue
    }

    candidate = branch.candidates.pop() else {
      @branches.pop()
      continue
    }

    proof one_more_step(branch.code.walk(), candidate.step)
    proof where_a_step_leads(branch.code.walk(), candidate.step)
    code = branch.code.then(candidate.step)
    prove @can_open(code.walk()) and not @is_ahead(code.walk()) and not @history.has(code.walk())
    proof wanted_codes_grow_from(code.walk(), self)
    if not is_smallest(code, @listing) { continue }
    occurrences = @frequent_occurrences(code, branch.occurrences, candidate.positions) else continue

    found = @finding(code, occurrences)
    if found is not none { @history = proof_only(@history + [code.walk()]) }
    if code.steps.size < @settings.max_edges { @extend(code, occurrences) }
    if found is not none { return found }
  }
}

pub spec fn Search.is_over(self) -> Bool { @roots.size == 0 and @branches.size == 0 }

// Each code that's been returned is a smallest one, and can't come up again. Every other wanted
// code is still to come.
pub spec fn Search.is_on_track(self) -> Bool {
  opaque

  @has_no_overlap()
    and @history.all_distinct(walk => walk)
    and (every walk in @history { is_canonical(walk) and not @is_ahead(walk) })
    and every walk: Walk {
      if @wants(walk) { @history.has(walk) or @is_ahead(walk) }
    }
}

pub spec fn Search.wants(self, walk: Walk) -> Bool {
  is_canonical(walk)
    and max(1, @settings.min_edges) <= walk.steps.size <= @settings.max_edges
    and walk.vertex_count() <= @settings.max_vertices
    and support_of(walk.shape(), @graphs) >= @settings.min_support
    and (walk.steps.size == @settings.max_edges or not is_outgrown(walk, @graphs, @settings))
}

pub spec fn support_of(shape: Outline, graphs: [Adjacency]) -> Int {
  opaque

  graphs.count(graph => graph.outline().contains(shape))
}

fn Search.start_from(edit self, label: Label) {
  proved require @can_open(Walk { root: label, steps: [] })
  claim has_opened(old self, self, Walk { root: label, steps: [] })

  root = Code.of_vertex(label)
  graphs = @graphs_by_label.get(label) else panic("each root is in the index")
  var occurrences = List<Occurrence>()
  for graph in graphs {
    embeddings = Embeddings.of_root(root, @graphs[graph])
      else panic("a graph has the labels that it's indexed by")
    occurrences.push(Occurrence { graph, embeddings })
  }

  proof support_is_limited(root.walk().shape(), @graphs, occurrences, [], [])
  proof wanted_codes_grow_from(root.walk(), self)
  if occurrences.size >= @settings.min_support { @extend(root, occurrences) }
}

fn Search.extend(edit self, take code: Code, take occurrences: List<Occurrence>) {
  proved require occurrences.size >= @settings.min_support and has_rising_graphs(occurrences)
  proved require code.steps.size < @settings.max_edges
    and code.vertex_count() <= @settings.max_vertices
  proved require are_occurrences(occurrences, code.walk().shape(), @graphs)
  proved require @can_open(code.walk())
  claim has_opened(old self, self, code.walk())

  proof wanted_codes_grow_from(code.walk(), self)
  candidates = @candidates_after(code, occurrences)
  @branches.push(Branch { code, occurrences, candidates })
}

fn Search.candidates_after(self, code: Code, occurrences: [Occurrence]) -> List<Candidate> {
  proved require are_occurrences(occurrences, code.walk().shape(), @graphs)
  proved require code.vertex_count() <= @settings.max_vertices
  claim every candidate in result { candidate.follows(code.walk(), occurrences, @graphs) }
  claim every candidate in result { candidate.step.stays_within(@settings.max_vertices) }
  claim result.all_distinct(candidate => candidate.step)
  claim every step: Step {
    if code.walk().allows(step)
        and step.stays_within(@settings.max_vertices)
        and support_of(grown(code.walk().shape(), step), @graphs) >= @settings.min_support {
      any candidate in result { candidate.step == step }
    }
  }

  scope = Scope.of_steps(code, @settings.max_vertices)
  var offers = Offers {}, steps = Set<Step>()
  for position, occurrence in occurrences {
    invariant every step, seen in offers.positions_by_edge {
      scope.has(step, code.walk()) and rises_below(seen, position)
    }

    invariant offers.miss_none(scope, code.walk(), occurrences[..position], @graphs)

    occurrence.embeddings.find_edges(scope, code, @graphs[occurrence.graph], edit steps)
    offers.add(steps, position)
  }

  prove every step: Step {
    if scope.has(step, code.walk()) {
      support_of(grown(code.walk().shape(), step), @graphs) <= offers.positions_of(step).size
    }
  } by {
    step_needs_positions(code.walk(), step, @graphs, occurrences, offers.positions_of(step))
  }

  frequent_candidates(offers.positions_by_edge, @settings.min_support)
}

fn frequent_candidates(
  positions_by_step: Map<Step, List<Int>>,
  min_support: Int,
) -> List<Candidate> {
  proved require every _, positions in positions_by_step { is_rising(positions) }
  claim result.all_distinct(candidate => candidate.step)
  claim every candidate in result { positions_by_step.get(candidate.step) == candidate.positions }
  claim every step, positions in positions_by_step {
    positions.size < min_support or any candidate in result { candidate.step == step }
  }

  var candidates = List<Candidate>()
  for step, positions in positions_by_step {
    invariant candidates.all_distinct(candidate => candidate.step)

    if positions.size >= min_support { candidates.push(Candidate { step, positions }) }
  }

  candidates.sort_with((a, b) => a.step.rank() > b.step.rank())
  candidates
}

// Looks for a code in some of its parent's occurrences. Returns none if it's below the minimum.
fn Search.frequent_occurrences(
  self,
  code: Code,
  parents: [Occurrence],
  positions: [Int],
) -> List<Occurrence>? {
  spec shape = code.walk().shape()

  proved require has_rising_graphs(parents) and is_rising(positions)
  proved require are_occurrences(parents, code.walk().parent().shape(), @graphs)
  proved require leaves_none_out(positions, parents, shape, @graphs)
  claim if result is some(found) {
    found.size >= @settings.min_support and has_rising_graphs(found)
  }

  claim if result is some(found) {
    are_occurrences(found, shape, @graphs)
  } else {
    support_of(shape, @graphs) < @settings.min_support
  }

  proof parent_is_contained(code.walk())
  var occurrences = List<Occurrence>()
  for tried, position in positions {
    invariant if tried < positions.size and 0 <= positions[tried] < parents.size {
      every occurrence in occurrences { occurrence.graph < parents[positions[tried]].graph }
    }

    proof support_is_limited(shape, @graphs, occurrences, parents, positions[tried..])

    // The rest are too few to reach the minimum.
    if occurrences.size + positions.size - tried < @settings.min_support { return none }

    parent = parents[position]
    graph = @graphs[parent.graph]
    max_rows = @listing.max_rows_in_search(parent.embeddings, code, graph)
    embeddings = parent.embeddings.extended(code, graph, max_rows) else continue
    occurrences.push(Occurrence { graph: parent.graph, embeddings })
  }

  proof support_is_limited(shape, @graphs, occurrences, [], [])
  if occurrences.size < @settings.min_support { none } else { occurrences }
}

// Each number is larger than all those before it, so none is there twice.
pub spec fn is_rising(numbers: [Int]) -> Bool {
  every later in 0..numbers.size {
    every earlier in 0..later { numbers[earlier] < numbers[later] }
  }
}

// These are the positions of all the graphs that contain the shape, and of no others.
pub spec fn are_graphs_with(positions: [Int], shape: Outline, graphs: [Adjacency]) -> Bool {
  (every position in positions { 0 <= position < graphs.size })
    and every position, graph in graphs {
      positions.has(position) == graph.outline().contains(shape)
    }
}
