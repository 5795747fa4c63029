// A shape has many codes, and just one of them is the smallest. The search reports and extends only
// that one, which is how it meets each shape once without remembering any. Nothing is lost by this,
// because every prefix of a smallest code is the smallest code of its own shape.
import ./dfs_code { Code, Step }
import ./embeddings { Embeddings, default_max_rows }

// Walks the code's own shape in every way that agrees with the code so far, and looks for a point
// where a smaller step could have been taken.
pub fn is_smallest(code: Code, max_rows: Int = default_max_rows) -> Bool {
  shape = code.shape
  if shape.labels.any(label => label < shape.labels[0]) { return false }

  var prefix = Code.of_vertex(shape.labels[0])
  var walks = Embeddings.of_root(prefix, shape) else panic("a shape has its own first vertex")
  for taken in code.steps {
    var smaller = List<Step>()
    walks.each_step(prefix, shape, step => if step.rank() < taken.rank() {
      smaller.push_unique(step)
    })

    for step in smaller {
      if walks.extended((copy prefix).then(step), shape, max_rows) is not none { return false }
    }

    prefix = prefix.then(taken)
    walks = walks.extended(prefix, shape, max_rows) else panic("a shape has its code's prefixes")
  }

  true
}
