// Decides whether a pattern is closed or maximal, from its own occurrences alone. So the search
// needn't remember any pattern, or wait for a later one.
//
// Only patterns with one more edge are tried. Any that's larger still contains one of those, which
// is then in all of its graphs.
part of search

// Which patterns to report. A larger pattern is one with more edges that's connected, meets the
// minimum and is within the size limit.
pub type Report =
  | all
  // Leaves a pattern out if a larger one contains it, and is in exactly the same graphs.
  | closed
  // Leaves a pattern out if any larger one contains it.
  | maximal

// Whether the code would be left out for a larger one, if the size limit allowed that.
fn Search.gives_way(self, code: Code, occurrences: [Occurrence]) -> Bool {
  match @report {
    :all => false
    :closed => can_grow(code, occurrences, @graphs, occurrences.size)
    :maximal => can_grow(code, occurrences, @graphs, @min_support)
  }
}

// Whether the code can gain an edge, and still be in `needed` graphs.
fn can_grow(code: Code, occurrences: [Occurrence], graphs: [Adjacency], needed: Int) -> Bool {
  var tried = Set<Step>()

  // The edges that have been seen come first, since most of the others cost a hopeless match.
  for evidence in Evidence.all {
    // An edge that's in none of these graphs is in too few.
    for occurrence in occurrences[..occurrences.size - needed + 1] {
      for edge in occurrence.embeddings.further_edges(code, graphs[occurrence.graph], evidence) {
        if tried.add(edge) and enough_can_gain(edge, code, occurrences, graphs, needed) {
          return true
        }
      }
    }
  }

  false
}

// Whether at least `needed` graphs contain the code with this edge added.
fn enough_can_gain(
  edge: Step,
  code: Code,
  occurrences: [Occurrence],
  graphs: [Adjacency],
  needed: Int,
) -> Bool {
  var count = 0
  for tried, occurrence in occurrences {
    if count >= needed or count + occurrences.size - tried < needed { break }
    if occurrence.embeddings.can_gain(edge, code, graphs[occurrence.graph]) { count += 1 }
  }

  count >= needed
}
