import random { Rng }
import ../bench/collections
import ../tests/samples { random_graphs }
import ../tests/sketch { code_of, encoded }
import ./alphabet { Alphabet }
import ./labeled { Graph }

fn all_found(
  graphs: List<Adjacency>,
  settings: Settings,
  listing: Listing = Listing {},
) -> List<Found> {
  var search = Search.new(graphs, settings, listing), all = List<Found>()
  while search.next() is some(found) { all.push(found) }
  all
}

test "repeats within one graph don't add to a code's support" {
  graphs: List<Adjacency> = [
    encoded("ABBBCC", "0-1 0-2 0-3 0-4 0-5"),
    encoded("", ""),
    encoded("BA", "0-1"),
  ]
  expect all_found(graphs, Settings { min_support: 2, max_edges: 9 })
    == [Found { code: code_of("AB", "0-1"), graphs: [0, 2], example: [0, 1] }]
}

test "a code below the minimum, or at the size limit, is never extended" {
  graphs: List<Adjacency> = [encoded("ABCD", "0-1 1-2 0-3"), encoded("ABC", "0-1 1-2 0-2")]
  var search = Search.new(graphs, Settings { min_support: 2, max_edges: 2 })
  var extended = List<Code>()
  while search.next() is not none {
    for branch in search.branches { extended.push_unique(branch.code) }
  }

  expect extended
    == [code_of("A", ""), code_of("AB", "0-1"), code_of("B", ""), code_of("BC", "0-1")]
}

// The expected numbers are the connected graphs on six vertices, by their edges (OEIS A054924).
test "a complete graph yields every connected graph once" {
  complete = encoded("AAAAAA", "0-1 0-2 0-3 0-4 0-5 1-2 1-3 1-4 1-5 2-3 2-4 2-5 3-4 3-5 4-5")
  spanning = all_found([complete], Settings { min_support: 1, max_edges: 15 })
    .filter(found => found.code.vertex_count() == 6)
  counts = List.filled_by(11, extra => spanning.count(found => found.code.steps.size == 5 + extra))
  expect counts == [6, 13, 19, 22, 20, 14, 9, 5, 2, 1, 1]
}

// Compares a search whose samples are tiny with one that lists every embedding.
fn expect_sampling_changes_nothing(graphs: [Graph], settings: Settings, edit rng: Rng) {
  alphabet = Alphabet.of(graphs)
  numbered = graphs.map(graph => alphabet.encode(graph))
  sampled = all_found(numbered, settings, Listing { sample_size: 1 + rng.below(3) })
  listed = all_found(numbered, settings, Listing { sample_size: 1_000_000_000 })
  expect sampled.map(found => (found.code.steps, found.graphs))
    == listed.map(found => (found.code.steps, found.graphs))
}

test "sampling changes no answer for random graphs, with or without a vertex limit" (seed: u32) {
  var rng = random.new(seed)
  for report in [Report.all, :closed, :maximal] {
    large = Settings { min_support: 1 + rng.below(2), max_edges: 7, report }
    small = Settings { ..large, max_edges: 1 + rng.below(5) }
    few_vertices = Settings { ..large, max_edges: 99, max_vertices: 1 + rng.below(4) }
    for settings in [large, small, few_vertices] {
      graphs = random_graphs(edit rng) + List.filled_by(2, _ => collections.workflow(edit rng, 3))
      expect_sampling_changes_nothing(graphs, settings, edit rng)
    }
  }
}

test "sampling changes no answer for molecules and workflows" (seed: u32) {
  set_time_limit(120s)
  var rng = random.new(seed)
  molecules = List.filled_by(3, _ => collections.molecule(edit rng))
  workflows = List.filled_by(4, _ => collections.workflow(edit rng, 4))
  settings = Settings { min_support: 2, max_edges: 7 }
  expect_sampling_changes_nothing(molecules + workflows, settings, edit rng)
}
