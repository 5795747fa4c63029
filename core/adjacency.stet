// Graphs as the search reads them, with numbers for labels and a list of arcs at each vertex.
import ./outline { Join, Outline, adding_an_edge }

pub type Label = Int
pub type Vertex = Int

pub type Heading = undirected | outward | inward

// What an edge looks like from one of its ends.
pub data Link { label: Label, heading: Heading }

pub fn Link.reversed(self) -> Link { Link { ..self, heading: opposite(@heading) } }

// Stands for all the edges that look alike and lead to one neighbor. Those are interchangeable, so
// the search only counts them, and never has to try each in turn.
pub data Arc { to: Vertex, link: Link, count: Int }

// What an arc looks like, whichever neighbor it leads to.
pub data ArcKind { link: Link, to_label: Label }

// An edge has an arc at each end, apart from a loop, which has just one.
pub type Adjacency {
  pub readonly labels: List<Label>,
  pub readonly arcs: List<List<Arc>>,
  edges: ProofOnly<List<Join>>,
}
  claim @arcs.size == @labels.size
  claim @outline().has_all_ends()
  claim every from, arcs in @arcs { lists_edges(arcs, from, @outline()) }

pub spec fn Adjacency.outline(self) -> Outline { Outline { labels: @labels, edges: @edges } }

// Code can't compare a field that's only for proofs.
pub Adjacency is Equal {
  fn equals(self, other: Adjacency) -> Bool { @labels == other.labels and @arcs == other.arcs }
}

pub fn Adjacency.new(take labels: List<Label>) -> Adjacency {
  claim result.outline() == Outline { labels, edges: [] }

  arcs = List.filled(labels.size, List<Arc>())
  Adjacency { labels, arcs, edges: proof_only([]) }
}

pub fn Adjacency.edge_count(self, from: Vertex, to: Vertex, link: Link) -> Int {
  claim result == @outline().edge_count(from, to, link)

  @arcs[from].first_where(arc => arc.to == to and arc.link == link)?.count else 0
}

pub fn Adjacency.kind_of(self, arc: Arc) -> ArcKind {
  ArcKind { link: arc.link, to_label: @labels[arc.to] }
}

pub fn Adjacency.add_vertex(edit self, label: Label) {
  claim @outline() == Outline { ..(old self).outline(), labels: old @labels + [label] }

  @labels.push(label)
  @arcs.push([])
}

pub fn Adjacency.add_edge(edit self, from: Vertex, to: Vertex, link: Link) {
  claim @outline() == (old self).outline().with_edge(Join { from, to, link })

  proof adding_an_edge(@outline(), Join { from, to, link })
  add_arc(edit @arcs[from], to, link)
  if from != to { add_arc(edit @arcs[to], from, link.reversed()) }
  @edges = proof_only(@edges + [Join { from, to, link }])
}

// There's one arc, with the right count, for each kind of edge that leads from this vertex.
pub spec fn lists_edges(arcs: [Arc], from: Vertex, graph: Outline) -> Bool {
  arcs.all_distinct(arc => (arc.to, arc.link))
    and (every arc in arcs {
      graph.has_vertex(arc.to)
        and 0 < arc.count
        and arc.count == graph.edge_count(from, arc.to, arc.link)
    })
    and every to: Vertex {
      every link: Link {
        if graph.edge_count(from, to, link) > 0 {
          any arc in arcs { arc.to == to and arc.link == link }
        }
      }
    }
}

fn add_arc(edit arcs: List<Arc>, to: Vertex, link: Link) {
  if edit arcs.first_where(each => each.to == to and each.link == link) is some(arc) {
    arc.count += 1
  } else {
    arcs.push(Arc { to, link, count: 1 })
  }
}

table opposite(heading: Heading) -> Heading {
  :undirected => :undirected
  :outward    => :inward
  :inward     => :outward
}
