import ../tests/sketch { sketch }
import ./adjacency { Arc, Heading }

fn arcs_of(graph: Graph) -> List<List<Arc>> { Alphabet.of([graph]).encode(graph).arcs }

fn arc(to: Int, heading: Heading, count: Int) -> Arc {
  Arc { to, link: Link { label: 0, heading }, count }
}

test "labels are numbered in the order of their texts" {
  graphs = [sketch("CA", "0-1x"), sketch("BA", "")]
  alphabet = Alphabet.of(graphs)
  expect alphabet.texts == ["A", "B", "C", "x"]
  expect alphabet.encode(graphs[0]).labels == [2, 0]
  expect alphabet.text(2) == "C"
}

test "a directed edge leaves one end and enters the other" {
  expect arcs_of(sketch("AB", "0>1")) == [[arc(1, :outward, 1)], [arc(0, :inward, 1)]]
}

test "edges that look alike share an arc" {
  expect arcs_of(sketch("AB", "0-1 1-0 0>1"))[0] == [arc(1, :undirected, 2), arc(1, :outward, 1)]
}

test "a loop has one arc" {
  expect arcs_of(sketch("A", "0-0 0>0")) == [[arc(0, :undirected, 1), arc(0, :outward, 1)]]
}
