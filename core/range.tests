// The claims use these methods too, so a slip in one would change both the code and its claims.

test "a range holds its start, but not its end" {
  range = Range { start: 3, end: 5 }
  expect [2, 3, 4, 5].map(at => range.has(at)) == [false, true, true, false]
  expect range.size() == 2
}

test "a range is empty just when it holds no position" {
  range = Range { start: each(0..3), end: each(0..3) }
  expect range.is_empty() == not [0, 1, 2].any(at => range.has(at))
}
