// gSpan's DFS codes. A code describes a connected shape by the edges that a depth-first walk of it
// takes, with the vertices numbered in the order that the walk reaches them.
import ./adjacency { Adjacency, Label, Link, Vertex }

// A forward step reaches a new vertex. Any other leads from the newest vertex to an ancestor of it,
// or to itself.
pub data Step { from: Vertex, to: Vertex, link: Link, to_label: Label }

pub fn Step.is_forward(self) -> Bool { @from < @to }

// Orders the steps that could follow one code, as gSpan does. Backward steps come first, starting
// with those to the oldest vertex, and then forward steps, starting with those from the newest.
pub fn Step.rank(self) -> (Int, Int, Int, Int, Int) {
  (@to, -@from, @link.label, Int(@link.heading), @to_label)
}

pub type Code { pub readonly labels: List<Label>, pub readonly steps: List<Step> }

pub fn Code.of_vertex(label: Label) -> Code { Code { labels: [label], steps: [] } }

pub fn Code.then(take self, step: Step) -> Code {
  require 0 <= step.from < @labels.size and 0 <= step.to
  require if step.is_forward() { step.to == @labels.size }

  if step.is_forward() { @labels.push(step.to_label) }
  @steps.push(step)
  self
}

// The newest vertex and then each of its ancestors. The walk is done with all the other vertices,
// so a code only grows from these.
pub fn Code.rightmost_path(self) -> List<Vertex> {
  var vertex = @labels.size - 1
  var path: List<Vertex> = [vertex]
  for step in reverse @steps {
    if step.is_forward() and step.to == vertex {
      vertex = step.from
      path.push(vertex)
    }
  }

  path
}

pub fn Code.shape(self) -> Adjacency {
  var shape = Adjacency.new(@labels)
  for step in @steps { shape.add_edge(step.from, step.to, step.link) }
  shape
}
