import ../tests/sketch { code_of, encoded }

test "the rightmost path leaves out the branches that the walk has finished" {
  expect code_of("A", "").rightmost_path == [0]
  expect code_of("AAAAA", "0-1 1-2 2-0 1-3 3-4").rightmost_path == [0, 1, 3, 4]
}

test "a walk closes cycles before it goes deeper, and goes deeper before it backs up" {
  in_order: List<Text> = ["2-0", "2-1", "2-2", "2-3", "2>3", "2-3x", "1-3", "0-3"]
  ranks = in_order.map(last => code_of("AAAA", "0-1 1-2 {last}").steps[2].rank())
  for at in 1..ranks.size { expect ranks[at - 1] < ranks[at] }
}

test "a code describes its shape" {
  expect code_of("ABC", "0>1 1-2x 2-0 2>2").shape == encoded("ABC", "0>1 1-2x 2-0 2>2")
}
