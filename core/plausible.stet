// The edges that a code might gain in a graph, for when a sample's rows can't tell.
//
// None that it can gain is left out. But each of the others may cost a hopeless match, and in the
// search a whole `is_smallest` too, so it pays to narrow down where each vertex can be first.
part of embeddings

// Sets `edges` to those within the scope that the code might gain.
fn find_plausible_edges(scope: Scope, code: Code, graph: Adjacency, edit edges: Set<Step>) {
  proved require scope.is_for(code.walk())
  claim all_within(edges, scope, code)
  claim every move: Move {
    if scope.wants(move, code, graph) { edges.has(move.step) }
  }

  choices = narrowed_choices(code.shape, graph)
  edges.clear()
  for from in scope.starts {
    invariant all_within(edges, scope, code)

    edges.extend(plausible_edges_from(from, scope, choices, code, graph))
  }
}

// The edges that might lead from the code's vertex `from`, and are within the scope.
fn plausible_edges_from(
  from: Vertex,
  scope: Scope,
  choices: [BitSet],
  code: Code,
  graph: Adjacency,
) -> List<Step> {
  proved require allow_every_embedding(choices, code.shape, graph)
  proved require scope.is_for(code.walk()) and scope.starts.has(from)
  claim every edge in result { scope.has(edge, code.walk()) }
  claim every move: Move {
    if scope.wants(move, code, graph) and move.step.from == from { result.has(move.step) }
  }

  ends = scope.ends_behind(from, code)
  kinds = kinds_of_arcs(choices[from], graph)
  var edges = List<Step>()
  for done, kind in kinds {
    invariant every move: Move {
      if scope.wants(move, code, graph)
          and move.step.from == from
          and kinds[..done].has(kind_of(move.step)) {
        edges.has(move.step)
      }
    }

    forward = Step { from, to: code.vertex_count(), link: kind.link, to_label: kind.to_label }
    if scope.can_add_vertex and has_spare_neighbor(from, kind, choices, code.shape, graph) {
      edges.push(forward)
    }

    for tried, to in ends {
      invariant every edge in edges { scope.has(edge, code.walk()) }
      invariant every move: Move {
        if move.adds_an_edge(code.walk(), graph.outline())
            and move.step.from == from
            and kind_of(move.step) == kind
            and ends[..tried].has(move.step.to) {
          edges.has(move.step)
        }
      }

      back = Step { ..forward, to }
      if code.shape.labels[to] == kind.to_label and might_join(back, choices, code, graph) {
        edges.push(back)
      }
    }
  }

  edges
}

// Each kind of arc that leaves any of these vertices.
fn kinds_of_arcs(vertices: BitSet, graph: Adjacency) -> List<ArcKind> {
  claim every vertex, arcs in graph.arcs {
    if vertices.has(vertex) {
      every arc in arcs { result.has(graph.kind_of(arc)) }
    }
  }

  var kinds = List<ArcKind>()
  for vertex in vertices.iter() {
    invariant every each, arcs in graph.arcs {
      if vertices.has(each) and not _rest.has(each) {
        every arc in arcs { kinds.has(graph.kind_of(arc)) }
      }
    }

    spec before = kinds
    for done, arc in graph.arcs[vertex] {
      invariant every kind in before { kinds.has(kind) }
      invariant every each in graph.arcs[vertex][..done] { kinds.has(graph.kind_of(each)) }

      kinds.push_unique(graph.kind_of(arc))
    }
  }

  kinds
}

// Whether the graph might have this further edge between two of the code's own vertices.
fn might_join(edge: Step, choices: [BitSet], code: Code, graph: Adjacency) -> Bool {
  proved require allow_every_embedding(choices, code.shape, graph)
  proved require code.walk().can_add(edge) and not edge.is_forward()
  claim result or every move: Move {
    not (move.adds_an_edge(code.walk(), graph.outline()) and move.step == edge)
  }

  shape = code.shape
  used = shape.edge_count(edge.from, edge.to, edge.link)
  if used == 0 and edge.from != edge.to {
    // They aren't joined yet, so each end gains a neighbor.
    ahead = ArcKind { link: edge.link, to_label: edge.to_label }
    behind = ArcKind { link: edge.link.reversed(), to_label: shape.labels[edge.from] }
    proof joining_takes_spares(code.walk(), edge, behind, graph.outline())
    if not has_spare_neighbor(edge.from, ahead, choices, shape, graph) { return false }
    if not has_spare_neighbor(edge.to, behind, choices, shape, graph) { return false }
  }

  for start in choices[edge.from].iter() {
    invariant every move: Move {
      if move.adds_an_edge(code.walk(), graph.outline()) and move.step == edge {
        _rest.has(move.start())
      }
    }

    has_arc = graph.arcs[start].any(arc => {
      arc.link == edge.link
        and arc.count > used
        and choices[edge.to].has(arc.to)
        and (arc.to == start) == (edge.to == edge.from)
    })

    if has_arc { return true }
  }

  false
}
