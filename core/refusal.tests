test "a refusal's message gives its range or length" {
  range = Range { start: 3, end: 5 }
  expect "{Refusal.out_of_range}" == "a chunk has to lie within 0..9223372036854775807"
  expect "{Refusal.other_machine}" == "the summary was made with a different table"
  expect "{Refusal.overlap(range)}" == "the chunks overlap at 3..5"
  expect "{Refusal.gap(range)}" == "the chunks aren't neighbors, since 3..5 is missing"
  expect "{Refusal.past_end(7)}" == "a chunk reaches past the stream's end at 7"
  expect "{Refusal.other_length(7)}" == "the stream's length is already 7"
}
