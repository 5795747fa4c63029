# Notes

## Open questions about the spec
- **What does the size limit count?** It counts edges, since patterns grow by edges.
- **Is a lone vertex a pattern?** It isn't. As in gSpan, the smallest pattern is one edge.
- **Do edges have a direction?** A workflow's do and a molecule's don't, so each edge says. A
  directed edge never matches an undirected one.
- **Does a graph contain a pattern if it has further edges between the same vertices?** It does, as
  in gSpan. A triangle contains a path of two edges.

## Rules that must always hold
1. I never see the same shape with the same labels twice, in one batch or across batches.
2. A pattern lists exactly the graphs that contain it, each once, however often it repeats in one.
3. A pattern that's in fewer graphs than my minimum is never reported, and never extended.
4. No connected pattern that meets my minimum and my size limit is missed.
5. Every pattern that I see is connected, and within my size limit.
6. If I look at a pattern's example location, the pattern is there.
7. The batch size changes only how the patterns are grouped.

## Other rules
- Labels are compared byte for byte. The empty label is one like any other, and not a wildcard.
- A graph that's in the collection twice counts twice.
- An empty collection, or a minimum above the number of graphs, gives no batches and isn't an error.
- Patterns come depth first, with each before those that grew from it, and not in order of support
  or size. The same input always gives the same order.
- A shape's vertices and edges are always numbered the same way, whatever the collection, so `==`
  compares shapes from different searches.
