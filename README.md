# gspan

This Stet package finds the fragments that keep turning up in a collection of small labeled graphs,
such as workflows or molecules. You say how many graphs a pattern has to be in, and how large it may
be. The package grows connected patterns an edge at a time, by the gSpan method, and reports each
shape once, with the graphs that contain it and an example location.

## Using it

Add the package to your project with `stet add PATH/TO/THIS/FOLDER local/gspan`. If you have no
project yet, `stet new DIR tool empty` makes one. Then save this program as src/main.stet, and run it
with `stet run src/main.stet`. It finds what two workflows have in common.

```stet
import local/gspan { Edge, Graph, Options }

fn arrow(from: Int, to: Int) -> Edge { Edge { from, to, is_directed: true } }

fn main() {
  workflows: List<Graph> = [
    Graph { vertices: ["build", "test", "ship"], edges: [arrow(0, 1), arrow(1, 2)] },
    Graph { vertices: ["lint", "test", "build"], edges: [arrow(0, 2), arrow(2, 1)] },
  ]

  for batch in gspan.mine(workflows, Options { min_support: 2, max_edges: 5 }) {
    for pattern in batch {
      // Prints "build, test: in graphs [0, 1]".
      Console.print("{pattern.shape.vertices.join(", ")}: in graphs {pattern.graphs}")
    }
  }
}
```

A `Graph` is a list of vertex labels and a list of edges. An `Edge` names its ends by their
positions, and may have a `label` and a direction. Loops and parallel edges are allowed. A directed
edge never matches an undirected one.

`mine` takes the graphs and an `Options`, of which only the first two fields are required.

| Option | Meaning |
|-|-|
| `min_support` | How many graphs have to contain a pattern |
| `max_edges` | The most edges that a pattern may have |
| `batch_size` | How many patterns come in each batch but the last. It's 100 if you leave it out |
| `min_edges` | The fewest edges that a reported pattern may have. It only hides the smaller ones, and is 1 if you leave it out |
| `report` | Which patterns to report: `:all`, `:closed` or `:maximal`. It's `:all` if you leave it out |
| `max_vertices` | The most vertices that a pattern may have. There's no limit if you leave it out |

Each batch is a list of `Pattern` records.

| A `Pattern` has | Meaning |
|-|-|
| `shape` | The pattern, as a `Graph` with at least one edge |
| `graphs` | The positions of the graphs that contain it, in rising order |
| `support()` | How many those are |
| `example` | Where it is in the first of them: that `graph`, and the positions there of the shape's `vertices` and `edges` |
| `is_cut_short` | Whether the same search would leave it out if `max_edges` were one higher |

`mine` fails with a `Problem` if a number in the options is below 1, `min_edges` is above
`max_edges`, or an edge names a vertex that isn't there. Otherwise it returns a `Miner`, which you
loop over or call `next()` on. It only searches when you ask for a batch, so you can stop at any point.

demo/main.stet mines four molecules. Run it from this folder with `stet run demo/main.stet`.

## Reporting only the patterns worth reading

Most patterns are pieces of a larger one. A larger pattern is one with more edges that's connected,
meets the minimum and is within `max_edges` and `max_vertices`.

- `:closed` leaves a pattern out if a larger one contains it and is in exactly the same graphs.
- `:maximal` leaves a pattern out if any larger one contains it.

So a pattern with `max_edges` edges is always kept, and `is_cut_short` tells the pieces among those
from the whole fragments. With `:all`, no pattern is marked. Nor is one that could only grow by going
past `max_vertices`, so an unmarked pattern with that many vertices may still be a piece.

```stet
import local/gspan { Edge, Graph, Options }

fn chain(vertices: List<Text>) -> Graph {
  Graph { vertices, edges: List.filled_by(vertices.size - 1, from => Edge { from, to: from + 1 }) }
}

fn main() {
  long = chain(["A", "B", "C", "D"])
  short = chain(["X", "Y", "Z"])
  options = Options { min_support: 2, min_edges: 2, max_edges: 2, report: :closed }

  for batch in gspan.mine([long, long, short, short, chain(["B", "C"])], options) {
    names = batch.map(pattern => {
      mark = if pattern.is_cut_short { " (cut short)" } else { "" }
      "{pattern.shape.vertices.join("-")}{mark}"
    })

    // Prints "A-B-C (cut short), B-C-D (cut short), X-Y-Z". B-C is closed too, but is too small.
    Console.print(names.join(", "))
  }
}
```

## Speed

The number of patterns can grow exponentially with `max_edges`, and in the worst case so can the time
to match one, so start small. These are bench/main.stet's numbers of patterns and times on one core,
for 500 made-up graphs and a minimum of 25.

| Graphs | `max_edges` | `:all` | `:closed` | `:maximal` | Memory |
|-|-:|-:|-:|-:|-:|
| Molecules of 16 to 35 atoms | 99 | 1,323 in 0.1 s | 487 in 0.1 s | 209 in 0.1 s | 6 MB |
| The same, with their hydrogens | 10 | 96,136 in 7 s | 57,679 in 8 s | 44,623 in 8 s | 27 MB |
| Workflows with up to 30 identical lanes | 12 | 3,174 in 1.2 s | 971 in 1.4 s | 591 in 2.2 s | 30 MB |
| Unlabeled, with 12 vertices and about 33 edges | 8 | 358 in 1.0 s | 227 in 1.2 s | 227 in 1.1 s | 26 MB |
| The same | 11 | 11,460 in 45 s | 8,070 in 91 s | 8,070 in 51 s | 40 MB |

To size patterns by their vertices, set `max_vertices`, and `max_edges` as high as you like. The
search never visits a pattern that has too many vertices. These have no size limit.

| Graphs | `max_vertices` | `:all` | `:closed` | `:maximal` |
|-|-:|-:|-:|-:|
| The molecules with their hydrogens | 10 | 53,434 in 3.2 s | 30,801 in 3.5 s | 22,844 in 6 s |
| The unlabeled graphs | 7 | 985 in 4.0 s | 572 in 5.4 s | 2 in 4.5 s |

Each pattern also takes longer the larger it is. These have no size limit.

| Graphs | `:all` | `:closed` | `:maximal` |
|-|-:|-:|-:|
| A ring of 100 identical atoms | 100 in 0.1 s | 1 in 0.1 s | 1 in 0.1 s |
| A ring of 200 | 200 in 1.1 s | 1 in 1.4 s | 1 in 1.0 s |
| Two workflows that split into 12 and 13 identical lanes of two steps, and join them again | 7,552 in 4.2 s | 1 in 4.6 s | 1 in 4.2 s |

**The patterns that `:closed` and `:maximal` leave out still cost time,** and so do those below
`min_edges`. The search visits each of them, since a pattern that's kept may grow from one that isn't.
So those choices give you less to read, and don't make a search shorter. A call of `next()` returns as
soon as its batch is full, but has no time limit. If few patterns are kept, use a small `batch_size`
to see them sooner.

**These kinds of small input are still slow.**

- A long path is slow if it only just fits a graph of many rings, or only just doesn't. A sheet of 88
  carbons in fused rings and a chain of 88 take about a minute.
- Many parts with rings in them are slow if they're identical but for a rare label, and another graph
  has one more such part than they have room for. Say that one graph has a hub and 9 groups of three
  like vertices, each joined to the hub and to the rest of its group. One vertex in each group also
  has a neighbor whose label is found nowhere else. The other graph has a hub and 10 pairs, joined in
  the same way. Those take 5 s, and 11 groups against 12 pairs take three minutes or more.
- Patterns of very many rings are slow if each ring can flip over. The first batch from two rows of 8
  rings takes 0.5 s, but from rows of 14 it takes about 8 s, and so it does from 100 rows of 8.
- Graphs that share very many patterns are slow, however few are kept. Two dodecanes with their
  hydrogens take minutes to give one closed pattern.

## What's proved

These hold for every collection and all options, whenever a call returns. The claims are in
gspan.stet, and they're about the graphs that you pass in and the patterns that you get back.

A shape *qualifies* if it's connected, is in at least `min_support` graphs, has from `min_edges` to
`max_edges` edges, and has at most `max_vertices` vertices.

- Every reported pattern qualifies.
- No two patterns are the same shape with the same labels, in one batch or across batches.
- A pattern lists exactly the graphs that contain it, each once, in rising order.
- Once `next()` returns none, every shape that qualifies has been reported, unless `:closed` or
  `:maximal` leaves it out.
- By then, a shape that qualifies but was left out lies inside a reported pattern, and with `:closed`,
  inside one that's in the same graphs. A shape that `min_edges` hides may be inside none.
- With `:closed` or `:maximal`, no pattern that should be left out is reported.
- A pattern is marked as cut short exactly when a `max_edges` one higher would leave it out. So one
  that could only grow by going past `max_vertices` isn't marked, even if it has `max_edges` edges.
- A pattern that's in fewer than `min_support` graphs is never extended (core/search.stet).
- Every batch but the last has `batch_size` patterns, and the last has from 1 to that many.
- `mine` takes no patterns from the search, and `next()` takes at most `batch_size`. That doesn't limit
  the work that each one takes to find. It's only tested that a batch doesn't wait for later ones.
- `mine` fails exactly when a number in the options is below 1, `min_edges` is above `max_edges`, or
  an edge names a vertex that isn't there. Its `Problem` names an option or an edge that's really at
  fault.

A graph contains a shape if it has a different vertex for each of the shape's vertices, and a
different edge for each of its edges, with the same ends, directions and labels, byte for byte. It may
have further edges between those vertices, so a triangle contains a path of two edges. That's
`contains` in core/location.stet, which shares no code with the search. One shape contains another in
the same way, and two are the same if each contains the other.

The proofs assume the claims of Stet's std and bitset. They don't show that a call ends, that it
doesn't panic, or how much time or memory it takes.

Their terms and lemmas are in core/outline.stet, core/walk.stet and the two proofs/ folders. To read
a file without its proofs, run `stet doc FILE --code`.

## What's checked at run time

Each example location is checked against your graph before it's reported, and a wrong one would be a
panic. The check is proved to pass only a true location, in the first graph that the pattern lists.
Indexes and arithmetic are checked at run time too.

## What's only tested

- **The search finishes.** It ends, and doesn't panic.
- **Its answers keep their order and form.** Patterns come depth first, each before those that grew
  from it, and the batch size changes neither their order nor their examples. A shape is written the
  same way whatever else is in the collection, so `==` compares shapes from different searches. The
  patterns that are kept are written the same way, and come in the same order, as with `:all` and no
  `max_vertices`.
- **It doesn't look further than you ask.** A batch of an enormous search comes as soon as its own
  patterns have been found, and a small `max_vertices` doesn't wait for the patterns that have more.
- **It doesn't stall on awkward graphs,** apart from the kinds that Speed lists. The tests try
  identical lanes and tasks, large hubs, long rings and pipelines, molecules of about 50 carbons in
  rings, and labels that are very many or very rare. They vary what the labels are called and the
  order of the graphs, though not every kind of graph is tried with every `report`. On sheets of
  fused rings with a `max_vertices`, `:maximal` takes at most about twice as long as `:closed`.
- **A refusal explains itself.** Its message names what's at fault, and `min_edges` is blamed only if
  nothing else is.

The tests also compare whole answers with two miners that share no code with the package, or with each
other. A brute-force one (tests/model.tests) takes small graphs. A plain one (tests/plain_miner.stet)
takes fused rings, a graph of 300 vertices, and collections of 500 graphs.

## Working on the package

gspan.stet has all that a user can call, and core/ does the work. Start with core/search.stet, which
grows the patterns, and core/reporting.stet, which decides which of them are reported. How many
embeddings get listed is decided in core/listing.stet. NOTES.md has the rules that a change must keep.

Run `stet test` as you work. Before a change lands, run `stet prove --thorough` and
`stet test --thorough --scripts`. The checks are in three places.

- A .tests file beside a module tests that module, and gspan.tests covers the basics of `mine`.
- tests/ has the other tests that `stet test` runs, with a file for each subject, and the helpers and
  slow miners that they share. A test that a search doesn't stall goes in tests/stalls.tests. The
  made-up graphs are in bench/collections.stet, since the benchmark uses them too.
- test/ has scripts, which Stet looks for under that name and runs only with `--scripts`. They're whole
  programs, for what a test can't do: mining at real size, reading a real clock, and running this
  page's examples in a project that has installed the package.
