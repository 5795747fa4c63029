// The ways that a code fits into one graph, and the steps that they leave room for.
import ./adjacency { Adjacency, Vertex }
import ./dfs_code { Code, Step }

// `rows` has a row for each embedding, with the graph's vertex for each of the code's.
pub type Embeddings { rows: List<Vertex> }

// The embeddings of a code that has no steps yet, or none if the graph lacks its vertex.
pub fn Embeddings.of_root(root: Code, graph: Adjacency) -> Embeddings? {
  var rows = List<Vertex>()
  for vertex, label in graph.labels {
    if label == root.shape.labels[0] { rows.push(vertex) }
  }

  if rows.is_empty() { none } else { Embeddings { rows } }
}

pub fn Embeddings.first(self, code: Code) -> List<Vertex> { @rows[..code.vertex_count()] }

// Visits each step that can follow the code in this graph, perhaps many times.
pub fn Embeddings.each_step(self, code: Code, graph: Adjacency, visit: fn(Step)) {
  width = code.vertex_count()
  for row in @rows.chunks(width) {
    for from in code.rightmost_path {
      for arc in graph.arcs[row[from]] {
        step = Step {
          from,
          to: row.find(arc.to) else width,
          link: arc.link,
          to_label: graph.labels[arc.to],
        }

        if step.to == width or can_step_back(code, step, arc.count) { visit(step) }
      }
    }
  }
}

// `edge_count` is how many such edges the graph has there. The code may have used them all.
fn can_step_back(code: Code, step: Step, edge_count: Int) -> Bool {
  step.from == code.vertex_count() - 1
    and code.rightmost_path.has(step.to)
    and code.shape.edge_count(step.from, step.to, step.link) < edge_count
}

// Given the embeddings of a code, returns those of `child`, which has one more step. Returns none
// if the graph doesn't contain the child.
pub fn Embeddings.extended(self, child: Code, graph: Adjacency) -> Embeddings? {
  step = child.steps[child.steps.size - 1]
  needed = child.shape.edge_count(step.from, step.to, step.link)
  var rows = List<Vertex>()
  for row in @rows.chunks(child.vertex_count() - Int(step.is_forward())) {
    for arc in graph.arcs[row[step.from]] {
      if arc.link != step.link or arc.count < needed { continue }
      if not step.is_forward() {
        if arc.to == row[step.to] { rows.extend(row) }
      } else if graph.labels[arc.to] == step.to_label and not row.has(arc.to) {
        rows.extend(row)
        rows.push(arc.to)
      }
    }
  }

  if rows.is_empty() { none } else { Embeddings { rows } }
}
