# Reviews

## 2027-01-08, of cf9fffa

I found no wrong answer and no panic. I found three searches that take minutes where seconds would do.

### What I tried
All of it went through an installed copy of the package, built with `stet build`. The times are from
a machine with four cores, running up to four searches at once.

- 3,000 random collections against a brute-force miner of my own, with each `report` and random
  minimums, sizes and vertex limits. They had loops, parallel edges, mixed directions, empty and
  repeated graphs, and empty and lookalike labels. Shapes, graphs and cut-short marks all agreed.
  Neither the options nor renumbering the graphs changed a pattern's form or its place in the order.
- 300 collections of graphs with 8 to 20 vertices, against renumbered copies, and for `:all`, against
  the same search with no vertex limit.
- The largest Int for each number in the options.
- Times for each `report` on fused rings, grids, trees, alkanes, cliques and hubs, and for `:all` on
  workflows with nearly identical lanes.

### Bugs
The first two are fixed, and tests/stalls.tests and test/maximal_keeps_pace.stet have their inputs.
The third is still open. Its edges are undirected unless it says otherwise, and have no label.

**3. One-off labels, which are in no pattern, make a search 300 times slower.** This input is the
least likely of the three.
- Input: two graphs, with `min_support: 2, max_edges: 99`. The first has a hub "a" and 11 groups of
  three "b", each joined to the hub and to the rest of its group. Group i also has a vertex "x{i}",
  with a directed edge from it to the group's first "b". The second has a hub "a" and 12 pairs of "b",
  each joined to the hub and to its partner.
- Right answer: 806 patterns in about a second. Each "x{i}" is in just one graph, so it can't be in any
  pattern, and without them the search gives its 806 in 0.5 s.
- What it did: took 173 s. With 9 groups and 10 pairs, it took 6 s.

## 2027-01-08, of a2d78ca

The code is the same as in the review above. I found no wrong answer and no panic, but three more
searches that take minutes where seconds would do.

### What I tried
I used an installed copy of the package, and timed it as above.

- 400 random collections whose graphs have 4 to 6 identical leaves, so that a pattern can fit in
  hundreds of ways. All 25,283 patterns agreed with a plain gSpan of my own, in form, graphs and order.
  With each `report`, every example was true, and the batch size changed no pattern or example.
- Copying a `Miner` part way and using both in turn, changing the graphs during a search, shapes as
  the keys of a Set, and edges whose ends are negative or the largest Int. All were right.
- Times for wide and nested fan-outs, lanes that share steps, 1,000 parallel edges, and long paths and
  odd rings against fused rings and grids.
- What renaming a label costs, what rare labels cost in hundreds of graphs, and how long the first
  batch of an enormous search takes.

### Bugs
All three are fixed, and tests/stalls.tests has their inputs.
