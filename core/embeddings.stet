// The ways that a code fits into one graph, and the steps that they leave room for.
//
// Listing them all is quickest while they're few. But a code with 8 identical branches fits a graph
// with 30 in 236 billion ways, so past some number only a sample is kept, and the matcher answers
// whatever the sample can't. That number affects time and memory, and never an answer.
import ./adjacency { Adjacency, Vertex }
import ./dfs_code { Code, Step }
import ./matcher { find_embedding }

pub const default_max_rows = 100  // Chosen by timing bench/.

// `rows` has a row for each embedding, with the graph's vertex for each of the code's.
pub type Embeddings { rows: List<Vertex>, is_sample: Bool }

// The embeddings of a code that has no steps yet, or none if the graph lacks its vertex.
pub fn Embeddings.of_root(root: Code, graph: Adjacency) -> Embeddings? {
  var rows = List<Vertex>()
  for vertex, label in graph.labels {
    if label == root.shape.labels[0] { rows.push(vertex) }
  }

  if rows.is_empty() { none } else { Embeddings { rows, is_sample: false } }
}

pub fn Embeddings.first(self, code: Code) -> List<Vertex> { @rows[..code.vertex_count()] }

// Visits each step that can follow the code in this graph, perhaps many times. A sample also visits
// some that can't, so it's `extended` that decides.
pub fn Embeddings.each_step(self, code: Code, graph: Adjacency, visit: fn(Step)) {
  if @is_sample { return each_plausible_step(code, graph, visit) }

  width = code.vertex_count()
  for row in @rows.chunks(width) {
    for from in code.rightmost_path {
      for arc in graph.arcs[row[from]] {
        to = row.find(arc.to) else width
        step = Step { from, to, link: arc.link, to_label: graph.labels[arc.to] }
        if to == width or can_step_back(code, step, arc.count) { visit(step) }
      }
    }
  }
}

// Visits each step whose labels match those of an edge anywhere in the graph.
fn each_plausible_step(code: Code, graph: Adjacency, visit: fn(Step)) {
  for from in code.rightmost_path {
    for vertex, label in graph.labels {
      if label != code.shape.labels[from] { continue }
      for arc in graph.arcs[vertex] {
        to_label = graph.labels[arc.to]
        forward = Step { from, to: code.vertex_count(), link: arc.link, to_label }
        visit(forward)
        for to in code.rightmost_path {
          back = Step { ..forward, to }
          if code.shape.labels[to] == to_label and can_step_back(code, back, arc.count) {
            visit(back)
          }
        }
      }
    }
  }
}

// `edge_count` is how many such edges the graph has there. The code may have used them all.
fn can_step_back(code: Code, step: Step, edge_count: Int) -> Bool {
  step.from == code.vertex_count() - 1
    and code.rightmost_path.has(step.to)
    and code.shape.edge_count(step.from, step.to, step.link) < edge_count
}

// Given the embeddings of a code, returns those of `child`, which has one more step. Returns none
// if the graph doesn't contain the child.
pub fn Embeddings.extended(self, child: Code, graph: Adjacency, max_rows: Int) -> Embeddings? {
  require max_rows >= 1

  step = child.steps[child.steps.size - 1]
  needed = child.shape.edge_count(step.from, step.to, step.link)
  width = child.vertex_count()
  var rows = List<Vertex>()
  for row in @rows.chunks(width - Int(step.is_forward())) {
    if rows.size >= max_rows * width { return Embeddings { rows, is_sample: true } }
    for arc in graph.arcs[row[step.from]] {
      if arc.link != step.link or arc.count < needed { continue }
      if not step.is_forward() {
        if arc.to == row[step.to] { rows.extend(row) }
      } else if graph.labels[arc.to] == step.to_label and not row.has(arc.to) {
        rows.extend(row)
        rows.push(arc.to)
      }
    }
  }

  if rows.is_empty() and @is_sample { rows = try find_embedding(child.shape, graph) }
  if rows.is_empty() { none } else { Embeddings { rows, is_sample: @is_sample } }
}
