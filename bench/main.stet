// Times a search of one of the collections that README.md lists.
import gspan { Graph, Options, Report }
import random { Rng }
import ./collections

type Kind = molecules | hydrogens | workflows | wide_workflows | dense | ring | long_ring | lanes

// The graphs, and the minimum to mine them with.
fn Kind.collection(self) -> (List<Graph>, Int) {
  match self {
    :molecules => made_up(collections.molecule)
    :hydrogens => made_up((edit rng) => collections.with_hydrogens(collections.molecule(edit rng)))
    :workflows => made_up((edit rng) => collections.workflow(edit rng, 3))
    :wide_workflows => made_up((edit rng) => collections.workflow(edit rng, 30))
    :dense => made_up(collections.dense)
    :ring => ([collections.ring(100)], 1)
    :long_ring => ([collections.ring(200)], 1)
    :lanes => ([12, 13].map(lanes => collections.rejoining_lanes(lanes, ["build", "test"])), 2)
  }
}

// 500 graphs, for the patterns that are in 5% of them.
fn made_up(sample: fn(edit Rng) -> Graph) -> (List<Graph>, Int) {
  var rng = random.new(1)
  (List.filled_by(500, _ => sample(edit rng)), 25)
}

fn usage() -> u8 {
  kinds = Kind.all.map(kind => kind.name).join("|")
  Console.print("usage: bench {kinds} MAX_EDGES [all|closed|maximal [MAX_VERTICES]]")
  2
}

fn main() -> u8 {
  var args = Env.args().map(arg => "{arg}")
  if args.size == 2 { args.push("all") }
  if args.size == 3 { args.push("{Int.max_value()}") }
  [name, limit, choice, vertex_limit] = args else return usage()
  kind = Kind.from_name(name) else return usage()
  max_edges = limit.to_int() else return usage()
  report = Report.from_name(choice) else return usage()
  max_vertices = vertex_limit.to_int() else return usage()

  (graphs, min_support) = kind.collection()
  var patterns = 0, cut_short = 0, supports = 0
  start = Clock.monotonic()
  for batch in gspan.mine(graphs, Options { min_support, max_edges, report, max_vertices }) {
    patterns += batch.size
    cut_short += batch.count(pattern => pattern.is_cut_short)
    supports += batch.sum(pattern => pattern.support())
  }

  time = Clock.monotonic() - start
  Console.print(
    "{patterns} patterns, {cut_short} cut short, with a total support of {supports}, in {time}"
  )
  0
}
