# gspan

A Stet package that finds the connected patterns that recur in a collection of small labeled graphs,
such as workflows or molecules. It grows patterns an edge at a time by the gSpan method, and reports
each shape once, with the graphs that contain it and an example location.

## Using it

Add the package to your project with `stet add PATH/TO/THIS/FOLDER local/gspan`.

```stet
import local/gspan { Edge, Graph, Options }

fn arrow(from: Int, to: Int) -> Edge { Edge { from, to, is_directed: true } }

fn main() {
  workflows: List<Graph> = [
    Graph { vertices: ["build", "test", "ship"], edges: [arrow(0, 1), arrow(1, 2)] },
    Graph { vertices: ["lint", "test", "build"], edges: [arrow(0, 2), arrow(2, 1)] },
  ]

  for batch in gspan.mine(workflows, Options { min_support: 2, max_edges: 5 }) {
    for pattern in batch {
      // Prints "build, test: in graphs [0, 1]".
      Console.print("{pattern.shape.vertices.join(", ")}: in graphs {pattern.graphs}")
    }
  }
}
```

A `Graph` is a list of vertex labels and a list of edges. An `Edge` names its ends by their
positions, and may have a `label` and a direction. Loops and parallel edges are allowed.

| Option | Meaning |
|-|-|
| `min_support` | How many graphs have to contain a pattern |
| `max_edges` | The most edges that a pattern may have |
| `batch_size` | How many patterns come in each batch but the last. It's 100 if you leave it out |

| A `Pattern` has | Meaning |
|-|-|
| `shape` | The pattern, as a `Graph` with at least one edge |
| `graphs` | The positions of the graphs that contain it, in rising order |
| `support()` | How many those are |
| `example` | Where it is in the first of them: that `graph`, and the positions there of the shape's `vertices` and `edges` |

`mine` fails with a `Problem` if an option is below 1, or an edge names a vertex that isn't there.
Otherwise it returns a `Miner`, which you loop over or call `next()` on. It only searches when you
ask for a batch, so you can stop at any point.

demo/main.stet mines four molecules. Build it with `stet build demo/main.stet -o tmp/demo`.

## Speed

The number of patterns can grow exponentially with `max_edges`, and in the worst case so can the time
to match one, so start small. These are bench/main.stet's times on one core, for 500 made-up graphs
and a minimum of 25.

| Graphs | `max_edges` | Patterns | Time | Memory |
|-|-:|-:|-:|-:|
| Molecules of 16 to 35 atoms | 99 | 1,323 | 0.1 s | 6 MB |
| The same, with their hydrogens | 10 | 96,136 | 9 s | 26 MB |
| Workflows with up to 30 identical lanes | 12 | 3,174 | 3 s | 30 MB |
| Unlabeled, with 12 vertices and about 33 edges | 8 | 358 | 1 s | 26 MB |
| The same | 11 | 11,460 | 52 s | 40 MB |

Each pattern also takes longer the larger it is. With no size limit, a ring of 100 identical atoms
takes 0.4 s, and one of 200 takes 7 s. Two workflows that split into 12 and 13 identical lanes of two
steps, and join them again, take 22 s for their 7,552 patterns. A call of `next()` has no time limit.

## What's proved

These hold for every collection and all options, whenever a call returns. The claims are in
gspan.stet, and they're about the graphs that you pass in and the patterns that you get back.

- No two patterns are the same shape with the same labels, in one batch or across batches.
- A pattern lists exactly the graphs that contain it, each once, in rising order.
- Once `next()` returns none, every connected shape that meets your minimum and has from 1 to
  `max_edges` edges has been reported.
- A pattern that's in fewer graphs than the minimum is never reported, and never extended
  (core/search.stet).
- Every pattern is connected, and has from 1 to `max_edges` edges.
- Every batch but the last has `batch_size` patterns, and the last has from 1 to that many.
- `mine` never asks the search for a pattern, and `next()` asks for at most `batch_size`.
- `mine` fails exactly when an option is below 1, or an edge names a vertex that isn't there. Its
  `Problem` names an option or an edge that's really at fault.

A graph contains a shape if it has a different vertex for each of the shape's vertices, and a
different edge for each of its edges, with the same ends, directions and labels, byte for byte. Two
shapes are the same if each contains the other. That's `contains` in core/location.stet, which shares
no code with the search.

The proofs assume the claims of Stet's std and bitset. They don't show that a call ends, that it
doesn't panic, or how much time or memory it takes.

Their terms and lemmas are in core/outline.stet, core/walk.stet and the two proofs/ folders. To read
a file without its proofs, run `stet doc FILE --code`.

## What's checked at run time

Each example location is checked against your graph before it's reported, and a wrong one would be a
panic. The check is proved to pass only a true location, in the first graph that the pattern lists.
Indexes and arithmetic are checked at run time too.

## What's only tested

- The search ends, and doesn't panic.
- The first batches of an enormous search come at once.
- Long rings, identical lanes, large hubs and very many labels don't stall the search.
- Patterns come depth first, and the batch size changes neither their order nor their examples.
- A shape is written the same way, whatever else is in the collection.
- The wording of a refusal's message.

The tests also compare whole answers with two miners that share no code with the package. A
brute-force one (tests/model.tests) takes small graphs. A plain one (tests/plain_miner.stet) takes
fused rings, a graph of 300 vertices, and collections of 500 graphs.
