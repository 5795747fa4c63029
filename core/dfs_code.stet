// gSpan's DFS codes. A code describes a connected shape by the edges that a depth-first walk of it
// takes, with the vertices numbered in the order that the walk reaches them.
import ./adjacency { Adjacency, Label, Link, Vertex }
import ./walk { Walk, one_more_step }

// One more edge for a code. A forward step reaches a new vertex. Any other leads back, from the
// later of its two ends. Those that a code is made of also keep to gSpan's rule, which is
// `Walk.allows`, but a further edge is written as a Step too, and needn't. scope.stet compares the
// two.
pub data Step { from: Vertex, to: Vertex, link: Link, to_label: Label }

pub fn Step.is_forward(self) -> Bool { @from < @to }

// Whether a code that's within this many vertices still is, once it has taken the step.
pub fn Step.stays_within(self, max_vertices: Int) -> Bool { @to < max_vertices }

// Orders the steps that could follow one code, as gSpan does. Backward steps come first, starting
// with those to the oldest vertex, and then forward steps, starting with those from the newest.
pub fn Step.rank(self) -> (Int, Int, Int, Int, Int) {
  (@to, -@from, @link.label, Int(@link.heading), @to_label)
}

// Different steps never tie, so the order in which the search tries them doesn't depend on the
// order in which it found them. This stands alone. No other proof calls it, and no claim in
// gspan.stet rests on it, since the order of the patterns is only tested.
pub proof fn steps_never_tie(a: Step, b: Step) {
  require a.from >= 0 and b.from >= 0
  claim a == b or a.rank() < b.rank() or b.rank() < a.rank()
}

pub type Code {
  pub readonly steps: List<Step>,
  pub readonly shape: Adjacency,
  // The way from the first vertex to the newest. The walk is done with all the other vertices, so a
  // code only grows from these.
  pub readonly rightmost_path: List<Vertex>,
}
  claim every vertex in 1..@shape.labels.size {
    any step in @steps { step.to == vertex and 0 <= step.from < vertex }
  }
  claim @walk().is_valid()
  claim @shape.outline() == @walk().shape() and @rightmost_path == @walk().rightmost_path()

pub spec fn Code.walk(self) -> Walk { Walk { root: @shape.labels.first() else 0, steps: @steps } }

pub fn Code.of_vertex(label: Label) -> Code {
  claim result.walk() == Walk { root: label, steps: [] }

  Code { steps: [], shape: Adjacency.new([label]), rightmost_path: [0] }
}

pub fn Code.vertex_count(self) -> Size { @shape.labels.size }

pub fn Code.then(take self, step: Step) -> Code {
  require 0 <= step.from < @vertex_count() and 0 <= step.to
  require if step.is_forward() { step.to == @vertex_count() }
  proved require @walk().allows(step)
  claim result.walk() == (old self).walk().then(step)

  proof one_more_step(@walk(), step)
  if step.is_forward() {
    @shape.add_vertex(step.to_label)
    @rightmost_path.retain(vertex => vertex <= step.from)
    @rightmost_path.push(step.to)
  }

  @shape.add_edge(step.from, step.to, step.link)
  @steps.push(step)
  self
}
