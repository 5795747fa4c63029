// Where every graph has the same patterns, closed and maximal mean the same, and maximal should
// take at most about twice as long.
import gspan { Graph, Miner, Options, Pattern }
import random
import ../bench/collections { renumbered, sheet }

type Timed { miner: Miner, patterns: List<Pattern> = [], time: Duration = 0s }

// Returns false once the search is over.
fn Timed.take_batch(edit self) -> Bool {
  start = Clock.monotonic()
  batch = @miner.next()
  @time += Clock.monotonic() - start
  @patterns.append(batch else return false)
  true
}

// The two searches take turns, a pattern at a time, so that a busy machine slows both alike.
fn race(name: Str, graphs: List<Graph>, min_support: Int, max_vertices: Int) -> List<Pattern> {
  options = Options { min_support, max_edges: 99, max_vertices, batch_size: 1 }
  var closed = Timed { miner: gspan.mine(graphs, Options { ..options, report: :closed }) }
  var maximal = Timed { miner: gspan.mine(graphs, Options { ..options, report: :maximal }) }
  while closed.take_batch() | maximal.take_batch() {}

  Console.print("{name}: closed took {closed.time}, and maximal took {maximal.time}")
  if maximal.patterns != closed.patterns { panic("closed and maximal differ") }
  if maximal.time > closed.time * 5 / 2 { panic("maximal took far longer than closed") }
  maximal.patterns
}

fn race_on_500_sheets() {
  patterns = race("500 sheets", List.filled(500, sheet(6, 9)), 25, max_vertices: 11)
  is_whole = patterns.all(each => {
    each.shape.vertices.size == 11 and each.support() == 500 and not each.is_cut_short
  })

  sizes = patterns.map(each => each.shape.edges.size).sorted()
  if not is_whole or sizes != List.filled(29, 11) + [12, 12] { panic("the patterns are wrong") }
}

// The sheets differ in size and numbering, but each is large enough to have every pattern.
fn race_on_random_sheets(max_vertices: Int) {
  var rng = random.new(u32(max_vertices))
  graphs = List.filled_by(100, _ => renumbered(sheet(6 + rng.below(2), 9 + rng.below(2)), edit rng))
  _ = race("up to {max_vertices} vertices", graphs, 2 + rng.below(20), max_vertices)
}

fn main() {
  for max_vertices in 7..=12 { race_on_random_sheets(max_vertices) }
  race_on_500_sheets()
}
