// How many embeddings get listed, and in which graphs first. All of that is decided here.
//
// A full list answers any question about a code at a glance, and is quickest while it's short. But
// a code with 8 identical branches fits a graph with 30 in 236 billion ways. So whoever makes a
// list gives a `max_rows`, and one that outgrows it is cut off as a sample. What a sample can't
// answer goes to the matcher, which is slow. Each `max_rows` below weighs the rows against the
// matches that they'd save, and has a cap.
//
// These choices affect time and memory, and which of the true examples a pattern is given. They
// never affect the patterns, their order, their graphs or their marks.
part of embeddings

// Each `max_rows` is a multiple of `sample_size`, so a test can set that low to get samples from
// small graphs. The default was chosen by timing bench/.
pub data Listing { sample_size: Int = 100 } where sample_size >= 1

// For the list that the search makes from `parents`, and keeps while it extends `child`.
//
// A sample costs a match for each vertex on the rightmost path, and each match looks at the whole
// graph. So the longer the path and the larger the graph, the more it pays to list. The cap is low,
// since there's a list for each graph, and each row may cost a look at all of a hub's arcs.
pub fn Listing.max_rows_in_search(self, parents: Embeddings, child: Code, graph: Adjacency) -> Int {
  // What's grown from a sample is a sample too, so more rows would save no match.
  if parents.is_sample { return @sample_size }

  sample_cost = child.rightmost_path.size * graph.labels.size
  @sample_size * min(1 + sample_cost / 100, 10)  // Chosen by timing rings, hubs and bench/.
}

// For the list of a prefix in its code's own shape, which `is_smallest` makes from `parents`.
//
// A sample here costs matches at each later prefix, which are many and slow for a large shape with
// rings. And there's only one list to hold. So it pays to list at least as many as the search
// would, and often far more. The cap is on memory.
pub fn Listing.max_rows_in_own_shape(self, parents: Embeddings, prefix: Code, code: Code) -> Int {
  in_search = @max_rows_in_search(parents, prefix, code.shape)
  if parents.is_sample { return in_search }

  // Chosen by timing rows of rings, lanes and bench/.
  sample_cost = prefix.rightmost_path.size * code.vertex_count() * code.vertex_count()
  max(in_search, @sample_size * min(sample_cost / 300, 1000))
}

// For a list that's made afresh in place of a sample, to find a code's further edges, and is then
// dropped. `back_edges` is how many different edges between the code's own vertices the graphs
// before this one have offered. With none the result is 0, and no list is made.
//
// The matcher is slow to show that a ring can't close, and each such edge is likely to be offered
// by this graph's sample too. A full list settles them all at once, so it's worth as much as their
// matches would cost. The cap is on memory.
pub fn Listing.max_rows_for_further_edges(self, back_edges: Int) -> Int {
  @sample_size * 10 * min(back_edges, 50)  // Chosen by timing fused rings and bench/.
}

// Whether to look for an edge now, in the `offered` graphs that might gain it, before any more are
// asked for their edges. If `needed` of them do gain it, the rest needn't be listed at all.
//
// A sample offers some edges that it can't gain, so this waits until half of the offers could be
// false and still leave enough. It's true at just one count, so that a hopeless edge isn't looked
// for again at each later offer.
pub fn is_time_to_try(offered: Int, needed: Int) -> Bool { offered == 2 * needed }

// How hard it's likely to be to tell what a code can gain in one graph. One graph may rule out at a
// glance what would take another minutes, so the easiest are asked first. They're compared field by
// field, so any full list is easier than any sample.
pub data Difficulty {
  is_sample: Bool,
  // For a full list, which has only to be read.
  list_size: Int = 0,
  // For a sample, whose matches get harder with each ring in the graph. It's how many arcs the
  // graph has beyond two for each vertex, which goes up with each ring.
  spare_arcs: Int = 0,
}

pub Difficulty is Ordered

pub fn Embeddings.difficulty(self, graph: Adjacency) -> Difficulty {
  if @is_sample {
    Difficulty { is_sample: true, spare_arcs: graph.arcs.sum(arcs => arcs.size - 2) }
  } else {
    Difficulty { is_sample: false, list_size: @rows.size }
  }
}
