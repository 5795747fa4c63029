// Gathers the edges that a code's graphs offer, so that each is then looked for only where it might
// be. An offer can be false if it came from a sample.
part of search

type Offers {
  // For each edge, the positions among the code's occurrences of those that offered it.
  positions_by_edge: Map<Step, List<Int>> = Map(),
  // How many of the edges would join two of the code's own vertices.
  back_edges: Int = 0,
}

spec fn Offers.positions_of(self, edge: Step) -> List<Int> { @positions_by_edge.get(edge) else [] }

fn Offers.add(edit self, edges: Set<Step>, position: Int) {
  claim every edge: Step {
    @positions_by_edge.get(edge)
      == if edges.has(edge) {
        (old self).positions_of(edge) + [position]
      } else {
        (old @positions_by_edge).get(edge)
      }
  }

  for edge in edges {
    invariant every each: Step {
      @positions_by_edge.get(each)
        == if edges.has(each) and not _rest.has(each) {
          (old self).positions_of(each) + [position]
        } else {
          (old @positions_by_edge).get(each)
        }
    }

    edit positions = @positions_by_edge.get_or_insert(edge, [])
    positions.push(position)
    if positions.size == 1 and not edge.is_forward() { @back_edges += 1 }
  }
}
