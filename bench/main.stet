// Times a search of 500 made-up graphs, for the patterns that are in 5% of them.
import gspan { Graph, Options }
import random { Rng }
import ./collections

type Kind = molecules | hydrogens | workflows | wide_workflows | dense

fn Kind.sample(self, edit rng: Rng) -> Graph {
  match self {
    :molecules => collections.molecule(edit rng)
    :hydrogens => collections.with_hydrogens(collections.molecule(edit rng))
    :workflows => collections.workflow(edit rng, 3)
    :wide_workflows => collections.workflow(edit rng, 30)
    :dense => collections.dense(edit rng)
  }
}

fn usage() -> u8 {
  Console.print("usage: bench {Kind.all.map(kind => kind.name).join("|")} MAX_EDGES")
  2
}

fn main() -> u8 {
  [name, limit] = Env.args() else return usage()
  kind = Kind.from_name("{name}") else return usage()
  max_edges = limit.to_int() else return usage()

  var rng = random.new(1), patterns = 0, supports = 0
  graphs = List.filled_by(500, _ => kind.sample(edit rng))
  start = Clock.monotonic()
  for batch in gspan.mine(graphs, Options { min_support: 25, max_edges }) {
    patterns += batch.size
    supports += batch.sum(pattern => pattern.support())
  }

  Console.print(
    "{patterns} patterns, with a total support of {supports}, in {Clock.monotonic() - start}"
  )
  0
}
