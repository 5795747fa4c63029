// Says which of the edges around a code are wanted. There are two kinds, which the same code finds,
// and all that differs between them is here.
part of embeddings

type EdgeKind =
  // The search grows a code by gSpan's steps. They keep to the rightmost path, and only the newest
  // vertex can lead back, which is enough to reach the smallest code of every shape.
  | step
  // To tell whether any larger pattern contains a code, an edge may leave any of its vertices,
  // since that pattern needn't have grown from this one.
  | further_edge

pub type Scope {
  kind: EdgeKind,
  // The code's vertices that an edge may leave.
  starts: List<Vertex>,
  // This is false for a code that's at the vertex limit.
  can_add_vertex: Bool,
}

// The steps that may follow the code, from its vertex `oldest` or a newer one.
pub fn Scope.of_steps(
  code: Code,
  max_vertices: Int = Int.max_value(),
  oldest: Vertex = 0,
) -> Scope {
  proved require code.vertex_count() <= max_vertices
  claim result.is_for(code.walk())
  claim every step: Step {
    result.has(step, code.walk())
      == (code.walk().allows(step) and step.stays_within(max_vertices) and step.from >= oldest)
  }

  // At the vertex limit a code can only step back, so its other vertices needn't be looked at.
  can_add_vertex = code.vertex_count() < max_vertices
  first = if can_add_vertex { oldest } else { max(oldest, code.vertex_count() - 1) }
  starts = code.rightmost_path.filter(vertex => vertex >= first)
  Scope { kind: :step, starts, can_add_vertex }
}

pub fn Scope.of_further_edges(code: Code, max_vertices: Int) -> Scope {
  proved require code.vertex_count() <= max_vertices
  claim result.is_for(code.walk())
  claim every edge: Step {
    result.has(edge, code.walk()) == (code.walk().can_add(edge) and edge.stays_within(max_vertices))
  }

  starts = List.filled_by(code.vertex_count(), vertex => vertex)
  prove every from in 0..starts.size { starts[from] == from and starts.has(from) }
  Scope { kind: :further_edge, starts, can_add_vertex: code.vertex_count() < max_vertices }
}

// Whether an edge may lead back from one of the code's vertices to another, or to itself.
fn Scope.can_lead_back(self, from: Vertex, to: Vertex, code: Code) -> Bool {
  match @kind {
    :step => from == code.vertex_count() - 1 and code.rightmost_path.has(to)
    :further_edge => to <= from
  }
}

// Lists the vertices that an edge may lead back to, for a caller that has no arcs to go by.
fn Scope.ends_behind(self, from: Vertex, code: Code) -> List<Vertex> {
  proved require 0 <= from < code.vertex_count()
  claim every to in result { 0 <= to <= from }
  claim every to in 0..=from { result.has(to) == @can_lead_back(from, to, code) }

  match @kind {
    :step => if from == code.vertex_count() - 1 { code.rightmost_path } else { [] }
    :further_edge => List.filled_by(from + 1, vertex => vertex)
  }
}

pub spec fn Scope.has(self, edge: Step, walk: Walk) -> Bool {
  @starts.has(edge.from)
    and (@can_add_vertex or not edge.is_forward())
    and walk.can_add(edge)
    and (@kind is :further_edge or walk.allows(edge))
}

pub spec fn Scope.is_for(self, walk: Walk) -> Bool {
  every from in @starts {
    0 <= from < walk.vertex_count() and (@kind is :further_edge or walk.rightmost_path().has(from))
  }
}
