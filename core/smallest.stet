// A shape has many codes, and just one of them is the smallest. The search reports and extends only
// that one, which is how it meets each shape once without remembering any. Nothing is lost by this,
// because every prefix of a smallest code is the smallest code of its own shape.
import ./dfs_code { Code }
import ./embeddings { Embeddings }

// Walks the code's own shape in every way that agrees with the code so far, and looks for a point
// where a smaller step could have been taken.
pub fn is_smallest(code: Code) -> Bool {
  shape = code.shape
  if shape.labels.any(label => label < shape.labels[0]) { return false }

  var prefix = Code.of_vertex(shape.labels[0])
  var walks = Embeddings.of_root(prefix, shape) else panic("a shape has its own first vertex")
  for taken in code.steps {
    var has_smaller = false
    walks.each_step(prefix, shape, step => if step.rank() < taken.rank() { has_smaller = true })
    if has_smaller { return false }

    prefix = prefix.then(taken)
    walks = walks.extended(prefix, shape) else panic("a shape contains each prefix of its code")
  }

  true
}
