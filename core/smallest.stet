// A shape has many codes, and just one of them is the smallest. The search reports and extends only
// that one, which is how it meets each shape once without remembering any. Nothing is lost by this,
// because every prefix of a smallest code is the smallest code of its own shape.
import ./dfs_code { Code, Step }
import ./embeddings { Embeddings, default_max_rows }
import ./walk { prefix_is_valid }

// Walks the code's own shape in every way that agrees with the code so far, and looks for a point
// where a smaller step could have been taken.
pub fn is_smallest(code: Code, max_rows: Int = default_max_rows) -> Bool {
  shape = code.shape
  if shape.labels.any(label => label < shape.labels[0]) { return false }

  var prefix = Code.of_vertex(shape.labels[0]), steps = Set<Step>()
  var walks = Embeddings.of_root(prefix, shape) else panic("a shape has its own first vertex")
  for done, taken in code.steps {
    invariant prefix.walk() == code.walk().prefix(done)
    invariant walks.are_of(prefix.walk().shape(), shape.outline())

    proof prefix_is_valid(code.walk(), done)
    walks.find_steps(prefix, shape, edit steps)
    for step in steps {
      if step.rank() >= taken.rank() { continue }
      if walks.extended((copy prefix).then(step), shape, max_rows) is not none { return false }
    }

    prefix = prefix.then(taken)
    walks = walks.extended(prefix, shape, max_rows) else panic("a shape has its code's prefixes")
  }

  true
}
