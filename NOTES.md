# Notes

## Open questions about the spec
- **Does a pattern with too many vertices make a smaller one not closed, or not maximal?** It doesn't,
  or the smaller one would be lost, against rule 9. So with a vertex limit of 3, two copies of A-B-C-D
  give A-B-C and B-C-D as closed, and as maximal.
- **Is a pattern marked as cut short if only the vertex limit stopped it?** It isn't, since rule 10
  ties the mark to the size limit. So that A-B-C is unmarked, though it's a piece of A-B-C-D.

## Rules that must always hold
1. I never see the same shape with the same labels twice, in one batch or across batches.
2. A pattern lists exactly the graphs that contain it, each once, however often it repeats in one.
3. A pattern that's in fewer graphs than my minimum is never reported, and never extended.
4. When I ask for all patterns, no connected one that meets my minimum, my sizes and my vertex limit
   is missed.
5. Every pattern that I see is connected, and within my sizes and my vertex limit.
6. If I look at a pattern's example location, the pattern is there.
7. The batch size changes only how the patterns are grouped.
8. When I ask for closed or maximal patterns, I get every one that's within my sizes and my vertex
   limit, each once, and no others.
9. Nothing is lost. With a least size of 1, every pattern that's left out lies inside one that I'm
   given, and if I asked for closed, inside one that lists the same graphs.
10. A pattern is marked as cut short exactly when a size limit one higher would leave it out.

## Other rules
- The size limit and the least size count edges.
- A lone vertex isn't a pattern. The smallest pattern is one edge, so a vertex limit of 1 leaves only
  loops.
- Each edge says whether it's directed, and a directed edge never matches an undirected one.
- A graph contains a pattern even if it has further edges between the same vertices, so a triangle
  contains a path of two edges. One pattern contains another in the same way.
- Labels are compared byte for byte. The empty label is one like any other, and not a wildcard.
- A graph that's in the collection twice counts twice.
- An empty collection, or a minimum above the number of graphs, gives no batches and isn't an error.
- Patterns come depth first, with each before those that grew from it, and not in order of support
  or size. The same input always gives the same order.
- A shape's vertices and edges are always numbered the same way, whatever the collection, so `==`
  compares shapes from different searches.
- If no pattern can meet both the least size and the vertex limit, there are no batches, and that
  isn't an error.
- A pattern that's kept is written the same way, lists the same graphs and comes in the same order as
  when all are reported with no vertex limit.
- A refusal blames the least size only if the other options and the graphs are all acceptable.
- A batch has no time limit, graphs have no text form, and graphs far beyond small needn't be fast.
