// A shape has many codes, and just one of them is the smallest. The search reports and extends only
// that one, which is how it meets each shape once without remembering any. Nothing is lost by this,
// because every prefix of a smallest code is the smallest code of its own shape.
part proofs/smallest, proofs/greedy

import ./adjacency { Link, Vertex }
import ./dfs_code { Code, Step }
import ./embeddings { Embeddings, Listing, Scope }
import ./labeled { Group }
import ./outline { Outline, Row }
import ./walk {
  Move, Walk, counts_after_step, embedding_grows, embedding_shrinks, has_room, one_more_step,
  parent_is_contained, prefix_is_valid, row_before,
}

// Walks the code's own shape in every way that agrees with the code so far, and looks for a point
// where a smaller step could have been taken.
pub fn is_smallest(code: Code, listing: Listing = Listing {}) -> Bool {
  claim result == is_canonical(code.walk())

  shape = code.shape
  if shape.labels.any(label => label < shape.labels[0]) { return false }

  var prefix = Code.of_vertex(shape.labels[0]), steps = Set<Step>()
  var walks = Embeddings.of_root(prefix, shape) else panic("a shape has its own first vertex")
  for done, taken in code.steps {
    invariant prefix.walk() == code.walk().prefix(done)
    invariant walks.are_of(prefix.walk().shape(), shape.outline())
    invariant every at in 0..done {
      is_smallest_step(code.walk().prefix(at), code.steps[at], shape.outline())
    }

    proof prefix_is_valid(code.walk(), done)

    // A step from an older vertex is never the smaller one.
    walks.find_edges(Scope.of_steps(prefix, oldest: taken.from), prefix, shape, edit steps)
    for step in steps {
      invariant every each in steps {
        _rest.has(each)
          or not (is_before(each, taken) and prefix.walk().can_take(each, shape.outline()))
      }

      proof one_more_step(prefix.walk(), step)
      if step.rank() >= taken.rank() { continue }
      if walks.can_gain(step, prefix, shape, :rows_or_match) { return false }
    }

    prefix = prefix.then(taken)
    max_rows = listing.max_rows_in_own_shape(walks, prefix, code)
    walks = walks.extended(prefix, shape, max_rows) else panic("a shape has its code's prefixes")
  }

  true
}

// The walk is the smallest code of its shape.
pub spec fn is_canonical(walk: Walk) -> Bool {
  opaque

  claim if result { walk.is_valid() }

  walk.is_valid() and is_smallest_in(walk, walk.shape())
}

// No walk of the graph starts from a smaller label, or leaves this one by a smaller step.
spec fn is_smallest_in(walk: Walk, graph: Outline) -> Bool {
  (every label in graph.labels { label >= walk.root })
    and every at, taken in walk.steps { is_smallest_step(walk.prefix(at), taken, graph) }
}

spec fn is_smallest_step(walk: Walk, taken: Step, graph: Outline) -> Bool {
  every step: Step {
    if walk.can_take(step, graph) { not is_before(step, taken) }
  }
}

spec fn is_before(a: Step, b: Step) -> Bool {
  (a.to, -a.from, a.link.label, Int(a.link.heading), a.to_label)
    < (b.to, -b.from, b.link.label, Int(b.link.heading), b.to_label)
}
