# gspan

A Stet package that finds the connected patterns that recur in a collection of small labeled graphs,
such as workflows or molecules. It grows patterns an edge at a time by the gSpan method, and reports
each shape once, with the graphs that contain it and an example location.

## Using it

Add the package to your project with `stet add PATH/TO/THIS/FOLDER local/gspan`.

```stet
import local/gspan { Edge, Graph, Options }

fn arrow(from: Int, to: Int) -> Edge { Edge { from, to, is_directed: true } }

fn main() {
  workflows: List<Graph> = [
    Graph { vertices: ["build", "test", "ship"], edges: [arrow(0, 1), arrow(1, 2)] },
    Graph { vertices: ["lint", "test", "build"], edges: [arrow(0, 2), arrow(2, 1)] },
  ]

  for batch in gspan.mine(workflows, Options { min_support: 2, max_edges: 5 }) {
    for pattern in batch {
      // Prints "build, test: in graphs [0, 1]".
      Console.print("{pattern.shape.vertices.join(", ")}: in graphs {pattern.graphs}")
    }
  }
}
```

A `Graph` is a list of vertex labels and a list of edges. An `Edge` names its ends by their
positions, and may have a `label` and a direction. Loops and parallel edges are allowed.

| Option | Meaning |
|-|-|
| `min_support` | How many graphs have to contain a pattern |
| `max_edges` | The most edges that a pattern may have |
| `batch_size` | How many patterns come in each batch but the last. It's 100 if you leave it out |

| A `Pattern` has | Meaning |
|-|-|
| `shape` | The pattern, as a `Graph` with at least one edge |
| `graphs` | The positions of the graphs that contain it, in rising order |
| `support()` | How many those are |
| `example` | Where it is in the first of them: that `graph`, and the positions there of the shape's `vertices` and `edges` |

`mine` fails with a `Problem` if an option is below 1, or an edge names a vertex that isn't there.
Otherwise it returns a `Miner`, which you loop over or call `next()` on. It only searches when you
ask for a batch, so you can stop at any point.

demo/main.stet mines four molecules. Build it with `stet build demo/main.stet -o tmp/demo`.

## Speed

The number of patterns can grow exponentially with `max_edges`, and in the worst case so can the time
to match one, so start small. These are bench/main.stet's times on one core, for 500 made-up graphs
and a minimum of 25.

| Graphs | `max_edges` | Patterns | Time | Memory |
|-|-:|-:|-:|-:|
| Molecules of 16 to 35 atoms | 99 | 1,323 | 0.1 s | 6 MB |
| The same, with their hydrogens | 10 | 96,136 | 11 s | 26 MB |
| Workflows with up to 30 identical lanes | 12 | 3,174 | 3 s | 30 MB |
| Unlabeled, with 12 vertices and about 33 edges | 8 | 358 | 1.4 s | 26 MB |
| The same | 11 | 11,460 | 71 s | 43 MB |

## What's proved

- `mine` fails exactly when an option is below 1, or an edge names a vertex that isn't there.
- A pattern that was found in fewer graphs than the minimum is never reported, and never extended.
- No pattern lists a graph twice, however often it repeats there.
- Every pattern is connected, and has from 1 to `max_edges` edges.
- No batch is empty, or larger than `batch_size`.

## What's checked at run time

Each example location is checked against your graph before it's reported, and a wrong one would be a
panic. The check is proved to pass only a true location. Indexes and arithmetic are checked at run
time too.

## What's only tested

- No two patterns are the same shape with the same labels.
- A pattern is found in exactly the graphs that contain it, and no frequent pattern is missed.
- The batch size changes only how the patterns are grouped, and the search ends.

The first two are compared with a brute-force miner (tests/model.tests) on small graphs. On
collections of 500, test/real_size.stet checks that renumbering the vertices changes no answer.
