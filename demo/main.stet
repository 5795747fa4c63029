// Prints the fragments that at least two of four small molecules share.
import gspan { Edge, Graph, Options }

data Molecule { name: Text, graph: Graph }

// A bond is the positions of its two atoms, and between them "-" or "=".
fn molecule(name: Str, atoms: Str, bonds: [(Int, Str, Int)]) -> Molecule {
  graph = Graph {
    vertices: atoms.words().map(atom => "{atom}"),
    edges: bonds.map(((from, label, to)) => Edge { from, to, label }),
  }

  Molecule { name, graph }
}

fn describe(shape: Graph) -> Text {
  atoms = shape.vertices
  shape.edges
    .map(bond => "{atoms[bond.from]}{bond.from}{bond.label}{atoms[bond.to]}{bond.to}")
    .join(" ")
}

fn main() {
  molecules = [
    molecule("ethanol", "C C O", [(0, "-", 1), (1, "-", 2)]),
    molecule("acetone", "C C C O", [(0, "-", 1), (1, "-", 2), (1, "=", 3)]),
    molecule("acetic acid", "C C O O", [(0, "-", 1), (1, "=", 2), (1, "-", 3)]),
    molecule("glycine", "N C C O O", [(0, "-", 1), (1, "-", 2), (2, "=", 3), (2, "-", 4)]),
  ]

  options = Options { min_support: 2, max_edges: 3, batch_size: 4 }
  for batch in gspan.mine(molecules.map(each => each.graph), options) {
    Console.print("A batch of {batch.size}:")
    for pattern in batch {
      names = pattern.graphs.map(at => molecules[at].name).join(", ")
      example = "atoms {pattern.example.vertices} of {molecules[pattern.example.graph].name}"
      Console.print("  {describe(pattern.shape)} is in {names} (see {example})")
    }
  }
}
