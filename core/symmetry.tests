import ../tests/sketch { encoded }

test "two lanes trade places as a whole, from whichever step they're named by" {
  graph = encoded("ABCBCBCD", "0>1 1>2 2>7 0>3 3>4 4>7 0>5 5>6 6>7")
  (a, b) = each((1, 5), (6, 2))
  expect find_swap(graph, a, b) == [0, 5, 6, 3, 4, 1, 2, 7]
}

test "neighbors can trade places, and so can the halves of a ring" {
  expect find_swap(encoded("ABB", "0-1 0-2 1-2 1-1 2-2"), 1, 2) == [0, 2, 1]
  expect find_swap(encoded("ABBBB", "0-1 1-2 2-3 3-4 4-0"), 1, 4) == [0, 4, 3, 2, 1]
}

test "lanes that differ anywhere can't trade places" {
  (vertices, last): (Text, Text) = each(
    ("ABCBD", "3>4"),
    ("ABCBC", "4>3"),
    ("ABCBC", "3>4x"),
    ("ABCBC", "3>4 3>4"),
    ("ABCBC", "3>4 2>4"),
    ("ABCBC", "3>4 2-2 4>4"),
  )

  expect find_swap(encoded(vertices, "0>1 1>2 0>3 {last}"), 1, 3) is none
}
