# Reviews

## 2027-01-08, of cf9fffa

I found no wrong answer and no panic. I found three searches that take minutes where seconds would do.

### What I tried
All of it went through an installed copy of the package, built with `stet build`. The times are from
a machine with four cores, running up to four searches at once.

- 3,000 random collections against a brute-force miner of my own, with each `report` and random
  minimums, sizes and vertex limits. They had loops, parallel edges, mixed directions, empty and
  repeated graphs, and empty and lookalike labels. Shapes, graphs and cut-short marks all agreed.
  Neither the options nor renumbering the graphs changed a pattern's form or its place in the order.
- 300 collections of graphs with 8 to 20 vertices, against renumbered copies, and for `:all`, against
  the same search with no vertex limit.
- The largest Int for each number in the options.
- Times for each `report` on fused rings, grids, trees, alkanes, cliques and hubs, and for `:all` on
  workflows with nearly identical lanes.

### Bugs
Edges are undirected and have no label. A *sheet* is 54 carbons in fused six-rings, like a flake of
graphene. Its vertices are all "C", in 6 rows of 9, and are numbered `9 * row + column` from 0. Each is
joined to the next in its row, and to the one below it if `row + column` is even.

**1. `:closed` and `:maximal` take minutes on two small molecules, in one order but not the other.**
- Input: a sheet and then a chain of 40 "C", with `min_support: 2, max_edges: 99, report: :closed`.
- Right answer: the one pattern, the whole chain, at once. With the chain first, that takes 0.01 s.
  With the sheet first, `:all` gives all 39 patterns in 0.01 s.
- What it did: took 178 s. Chains of 25, 30 and 35 took 5, 24 and 78 s. With a chain of 45, I stopped
  both `:closed` and `:maximal` after 200 s with no batch, and each took under 0.1 s in the other order.

**2. With `:maximal`, a vertex limit makes a search of fused rings about 20 times slower.**
- Input: 500 sheets, with `min_support: 25, max_edges: 99, max_vertices: 11, report: :maximal`.
- Right answer: 31 patterns in a few seconds, since the ticket says that the limit should save work.
  With that limit, `:all` gives 234 in 3.5 s, and `:closed` gives 31 in 3.8 s. The graphs are all the
  same, so closed and maximal mean the same here. With no vertex limit and `max_edges: 12`, `:maximal`
  goes through 756 patterns in 7.6 s.
- What it did: took 144 s. The graphs needn't be copies. On 200 flakes of 4 to 25 rings, with a minimum
  of 5, it took 37 s, against 1 s for `:all`. README.md's times show at most twice `:all`.

**3. One-off labels, which are in no pattern, make a search 300 times slower.** This input is the
least likely of the three.
- Input: two graphs, with `min_support: 2, max_edges: 99`. The first has a hub "a" and 11 groups of
  three "b", each joined to the hub and to the rest of its group. Group i also has a vertex "x{i}",
  with a directed edge from it to the group's first "b". The second has a hub "a" and 12 pairs of "b",
  each joined to the hub and to its partner.
- Right answer: 806 patterns in about a second. Each "x{i}" is in just one graph, so it can't be in any
  pattern, and without them the search gives its 806 in 0.5 s.
- What it did: took 173 s. With 9 groups and 10 pairs, it took 6 s.

### For the owner to decide
README.md or NOTES.md names each of these gaps. I tried them, and each could hurt a user.

- **Should a piece at the vertex limit be marked?** On two copies of A-B-C-D, `:closed` with
  `max_edges: 2` gives A-B-C and B-C-D, both cut short. Add `max_vertices: 3`, and the same two come
  unmarked. So someone who sizes fragments by atoms can't tell those pieces from whole fragments.
- **Should `next()` have a limit on its time or work?** Take one hub with 40 spokes, whose labels all
  differ, with `min_support: 1, max_edges: 40, report: :closed`. A `batch_size` of 1 gives the only
  pattern. At the default, nothing had come after 60 s, and there are about 2^40 patterns to pass before it
  would. The caller can't get the one that's already been found.
