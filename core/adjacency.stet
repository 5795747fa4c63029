// Graphs as the search reads them, with numbers for labels and a list of arcs at each vertex.

pub type Label = Int
pub type Vertex = Int

pub type Heading = undirected | outward | inward

// What an edge looks like from one of its ends.
pub data Link { label: Label, heading: Heading }

// Stands for all the edges that look alike and lead to one neighbor. Those are interchangeable, so
// the search only counts them, and never has to try each in turn.
pub data Arc { to: Vertex, link: Link, count: Int }

// An edge has an arc at each end, apart from a loop, which has just one.
pub type Adjacency { pub readonly labels: List<Label>, pub readonly arcs: List<List<Arc>> }

pub fn Adjacency.new(take labels: List<Label>) -> Adjacency {
  arcs = List.filled(labels.size, List<Arc>())
  Adjacency { labels, arcs }
}

pub fn Adjacency.edge_count(self, from: Vertex, to: Vertex, link: Link) -> Int {
  @arcs[from].first_where(arc => arc.to == to and arc.link == link)?.count else 0
}

pub fn Adjacency.add_vertex(edit self, label: Label) {
  @labels.push(label)
  @arcs.push([])
}

pub fn Adjacency.add_edge(edit self, from: Vertex, to: Vertex, link: Link) {
  add_arc(edit @arcs[from], to, link)
  if from != to {
    add_arc(edit @arcs[to], from, Link { ..link, heading: opposite(link.heading) })
  }
}

fn add_arc(edit arcs: List<Arc>, to: Vertex, link: Link) {
  if edit arcs.first_where(each => each.to == to and each.link == link) is some(arc) {
    arc.count += 1
  } else {
    arcs.push(Arc { to, link, count: 1 })
  }
}

table opposite(heading: Heading) -> Heading {
  :undirected => :undirected
  :outward    => :inward
  :inward     => :outward
}
