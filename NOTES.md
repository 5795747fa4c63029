# Notes

## Rules that must always hold
1. I get every pattern that's connected, meets my minimum, and is within my sizes and my vertex
   limit, and I get no others. If I ask for closed or maximal patterns, I get just those among them.
2. I never see the same shape with the same labels twice, in one batch or across batches.
3. A pattern lists exactly the graphs that contain it, each once, however often it repeats in one.
4. A pattern that's in fewer graphs than my minimum is never extended.
5. If I look at a pattern's example location, the pattern is there.
6. The batch size changes only how the patterns are grouped.
7. Nothing is lost. With a least size of 1, every pattern that closed or maximal leaves out lies
   inside one that I'm given, and if I asked for closed, inside one that lists the same graphs.
8. A pattern is marked as cut short exactly when a size limit one higher would leave it out.
9. These take seconds at most, whatever I call my labels and however I order my graphs: a pipeline
   beside identical tasks, the maximal patterns of workflows with labels of their own, the first
   batch from molecules of about 50 carbons in rings, the closed or maximal patterns of fused rings
   and a chain, and the maximal patterns of fused rings within a small vertex limit.

## Other rules
- The empty label is one like any other, and not a wildcard.
- A graph that's in the collection twice counts twice.
- A search that no pattern can meet gives no batches, and isn't an error. That goes for an empty
  collection, a minimum above the number of graphs, and a least size that the vertex limit rules out.
- The same input always gives the same order, which isn't that of support or of size.
- An example location may be any true one in the pattern's first graph.
- Graphs have no text form, and graphs far beyond small needn't be fast.
