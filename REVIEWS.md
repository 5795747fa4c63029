# Reviews

## 2027-01-08, of cf9fffa

I found no wrong answer and no panic. I found three searches that take minutes where seconds would do.

### What I tried
All of it went through an installed copy of the package, built with `stet build`. The times are from
a machine with four cores, running up to four searches at once.

- 3,000 random collections against a brute-force miner of my own, with each `report` and random
  minimums, sizes and vertex limits. They had loops, parallel edges, mixed directions, empty and
  repeated graphs, and empty and lookalike labels. Shapes, graphs and cut-short marks all agreed.
  Neither the options nor renumbering the graphs changed a pattern's form or its place in the order.
- 300 collections of graphs with 8 to 20 vertices, against renumbered copies, and for `:all`, against
  the same search with no vertex limit.
- The largest Int for each number in the options.
- Times for each `report` on fused rings, grids, trees, alkanes, cliques and hubs, and for `:all` on
  workflows with nearly identical lanes.

### Bugs
Edges are undirected and have no label. A *sheet* is 54 carbons in fused six-rings, like a flake of
graphene. Its vertices are all "C", in 6 rows of 9, and are numbered `9 * row + column` from 0. Each is
joined to the next in its row, and to the one below it if `row + column` is even.

**1. `:closed` and `:maximal` take minutes on two small molecules, in one order but not the other.**
- Input: a sheet and then a chain of 40 "C", with `min_support: 2, max_edges: 99, report: :closed`.
- Right answer: the one pattern, the whole chain, at once. With the chain first, that takes 0.01 s.
  With the sheet first, `:all` gives all 39 patterns in 0.01 s.
- What it did: took 178 s. Chains of 25, 30 and 35 took 5, 24 and 78 s. With a chain of 45, I stopped
  both `:closed` and `:maximal` after 200 s with no batch, and each took under 0.1 s in the other order.

**2. With `:maximal`, a vertex limit makes a search of fused rings about 20 times slower.**
- Input: 500 sheets, with `min_support: 25, max_edges: 99, max_vertices: 11, report: :maximal`.
- Right answer: 31 patterns in a few seconds, since the ticket says that the limit should save work.
  With that limit, `:all` gives 234 in 3.5 s, and `:closed` gives 31 in 3.8 s. The graphs are all the
  same, so closed and maximal mean the same here. With no vertex limit and `max_edges: 12`, `:maximal`
  goes through 756 patterns in 7.6 s.
- What it did: took 144 s. The graphs needn't be copies. On 200 flakes of 4 to 25 rings, with a minimum
  of 5, it took 37 s, against 1 s for `:all`. README.md's times show at most twice `:all`.

**3. One-off labels, which are in no pattern, make a search 300 times slower.** This input is the
least likely of the three.
- Input: two graphs, with `min_support: 2, max_edges: 99`. The first has a hub "a" and 11 groups of
  three "b", each joined to the hub and to the rest of its group. Group i also has a vertex "x{i}",
  with a directed edge from it to the group's first "b". The second has a hub "a" and 12 pairs of "b",
  each joined to the hub and to its partner.
- Right answer: 806 patterns in about a second. Each "x{i}" is in just one graph, so it can't be in any
  pattern, and without them the search gives its 806 in 0.5 s.
- What it did: took 173 s. With 9 groups and 10 pairs, it took 6 s.

### For the owner to decide
README.md or NOTES.md names each of these gaps. I tried them, and each could hurt a user.

- **Should a piece at the vertex limit be marked?** On two copies of A-B-C-D, `:closed` with
  `max_edges: 2` gives A-B-C and B-C-D, both cut short. Add `max_vertices: 3`, and the same two come
  unmarked. So someone who sizes fragments by atoms can't tell those pieces from whole fragments.
- **Should `next()` have a limit on its time or work?** Take one hub with 40 spokes, whose labels all
  differ, with `min_support: 1, max_edges: 40, report: :closed`. A `batch_size` of 1 gives the only
  pattern. At the default, nothing had come after 60 s, and there are about 2^40 patterns to pass before it
  would. The caller can't get the one that's already been found.

## 2027-01-08, of a2d78ca

The code is the same as in the review above, so its bugs are still open. I found no wrong answer and
no panic, but three more searches that take minutes where seconds would do.

### What I tried
I used an installed copy of the package, and timed it as above.

- 400 random collections whose graphs have 4 to 6 identical leaves, so that a pattern can fit in
  hundreds of ways. All 25,283 patterns agreed with a plain gSpan of my own, in form, graphs and order.
  With each `report`, every example was true, and the batch size changed no pattern or example.
- Copying a `Miner` part way and using both in turn, changing the graphs during a search, shapes as
  the keys of a Set, and edges whose ends are negative or the largest Int. All were right.
- Times for wide and nested fan-outs, lanes that share steps, 1,000 parallel edges, and long paths and
  odd rings against fused rings and grids.
- What renaming a label costs, what rare labels cost in hundreds of graphs, and how long the first
  batch of an enormous search takes.

### Bugs
Edges have no label. The plain gSpan is 40 lines of Python, and lists every way that a pattern fits.

**1. `:maximal` takes minutes on 500 small workflows that have labels of their own.**
- Input: 500 graphs, with `min_support: 25, max_edges: 99, report: :maximal`. Graph g has a "split"
  with a directed edge to each of 15 "test". Test i has a directed edge to its own "log-{g}-{i}".
- Right answer: the one pattern, the split with its 15 tests, at once. No log can be in a pattern, and
  without them it takes 0.15 s. With them, `:closed` gives its one pattern in 0.1 s, and `:all` gives
  15 in 0.15 s.
- What it did: took 194 s. With 125 and 250 graphs it took 8 and 49 s, and with 500 graphs of 10 tests,
  41 s. Unlike bug 3 above, it needs `:maximal`, and the graphs are plain trees.

**2. With `:all`, six identical tasks and a long pipeline take minutes, unless a label is renamed.**
- Input: two copies of a tree of 47 vertices, with `min_support: 2, max_edges: 99`. A "checkout" has a
  directed edge to each of 6 "lint", and to the first of a directed chain of 40 "step".
- Right answer: 325 patterns at once. With "lint" renamed to "test", it gives its 325 in 0.07 s. The
  plain gSpan takes 6 s with "lint". README.md says that identical lanes don't stall `:all`.
- What it did: gave the right patterns in 150 s, and in 178 s on another run. With 4 "lint" it takes
  0.02 s. With a chain of 30, going from 4 "lint" to 5 takes it from 0.02 s to 14 s. The steps needn't
  be alike: with 40 labeled at random from "run", "parse", "score" and "store", it took 78 s.

**3. With `:all`, the first batch takes minutes on two molecules of 48 carbons.**
- Input: two copies of a row of 8 six-rings, with `min_support: 2, max_edges: 99`, and one call of
  `next()`. Every vertex is "C", and edges are undirected. Ring i has the vertices `6 * i` to
  `6 * i + 5` in order, and `6 * i + 3` is joined to the next ring's first vertex.
- Right answer: 100 patterns within seconds. README.md offers the first batches of an enormous search,
  and these have at most 55 edges. With 7 rings the batch comes in 0.35 s, and with 8 the plain gSpan
  gives the same 100 patterns in 8 s.
- What it did: took 164 s, and had given only three batches after 9 minutes. On two copies of the
  fullerene C60, I stopped it after 400 s with no batch.

### For the owner to decide
README.md says that the patterns that are left out or hidden still cost time. That could hurt a user
on very small input.

- **Should `:closed` save work?** Two copies of dodecane with its hydrogens, 38 atoms each, with
  `min_support: 2, max_edges: 99`, took 233 s to give their one pattern. Decane took 14 s.
- **Should a least size that no graph can meet end the search at once?** One hub with 40 spokes, whose
  labels all differ, has 40 edges. With `min_support: 1, min_edges: 41, max_edges: 999`, I stopped
  `next()` after 20 s. It has about 2^40 patterns to pass before it returns none.
