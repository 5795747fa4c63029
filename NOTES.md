# Notes

## Open questions about the spec
None.

## Rules that must always hold
1. I never see the same shape with the same labels twice, in one batch or across batches.
2. A pattern lists exactly the graphs that contain it, each once, however often it repeats in one.
3. A pattern that's in fewer graphs than my minimum is never reported, and never extended.
4. When I ask for all patterns, no connected one that meets my minimum, my sizes and my vertex limit
   is missed.
5. Every pattern that I see is connected, and within my sizes and my vertex limit.
6. If I look at a pattern's example location, the pattern is there.
7. The batch size changes only how the patterns are grouped.
8. When I ask for closed or maximal patterns, I get every one that's within my sizes and my vertex
   limit, each once, and no others.
9. Nothing is lost. With a least size of 1, every pattern that's left out lies inside one that I'm
   given, and if I asked for closed, inside one that lists the same graphs.
10. A pattern is marked as cut short exactly when a size limit one higher would leave it out.
11. These take seconds at most, whatever I call my labels and however I order my graphs: a pipeline
    beside identical tasks, the maximal patterns of workflows with labels of their own, the first
    batch from molecules of about 50 carbons in rings, the closed or maximal patterns of fused rings
    and a chain, and the maximal patterns of fused rings within a small vertex limit.

## Other rules
- The size limit and the least size count edges.
- A lone vertex isn't a pattern. The smallest pattern is one edge, so a vertex limit of 1 leaves only
  loops.
- Each edge says whether it's directed, and a directed edge never matches an undirected one.
- A graph contains a pattern even if it has further edges between the same vertices, so a triangle
  contains a path of two edges. One pattern contains another in the same way.
- Labels are compared byte for byte. The empty label is one like any other, and not a wildcard.
- A graph that's in the collection twice counts twice.
- An empty collection, or a minimum above the number of graphs, gives no batches and isn't an error.
- Patterns come depth first, with each before those that grew from it, and not in order of support
  or size. The same input always gives the same order.
- A shape's vertices and edges are always numbered the same way, whatever the collection, so `==`
  compares shapes from different searches.
- If no pattern can meet both the least size and the vertex limit, there are no batches, and that
  isn't an error.
- A pattern that's kept is written the same way, lists the same graphs and comes in the same order as
  when all are reported with no vertex limit.
- A refusal blames the least size only if the other options and the graphs are all acceptable.
- An example location may be any true one in the pattern's first graph.
- Graphs have no text form, and graphs far beyond small needn't be fast.
