import ../tests/sketch { code_of }

test "the smallest code starts at the smallest label" {
  expect is_smallest(code_of("AB", "0-1")) and not is_smallest(code_of("BA", "0-1"))
}

test "a path is walked from its end, and not from its middle" {
  expect is_smallest(code_of("AAA", "0-1 1-2")) and not is_smallest(code_of("AAA", "0-1 0-2"))
}

test "a triangle is closed before its tail is walked" {
  expect is_smallest(code_of("AAAA", "0-1 1-2 2-0 2-3"))
  expect not is_smallest(code_of("AAAA", "0-1 1-2 2-0 1-3"))
  expect not is_smallest(code_of("AAAA", "0-1 1-2 2-3 3-1"))
}

test "parallel edges and loops are walked in the order of their labels" {
  expect is_smallest(code_of("AB", "0-1x 1-0y")) and not is_smallest(code_of("AB", "0-1y 1-0x"))
  expect is_smallest(code_of("A", "0-0x 0-0y")) and not is_smallest(code_of("A", "0-0y 0-0x"))
}
