import ../tests/samples

const text = `a "b c" "d`

fn chunk(start: Size, end: Size) -> Summary {
  Summary.of(Machine(samples.quotes()), start, text[start..end])
}

test "three chunks join into the summary of the whole, in any grouping" {
  first_cut = each(0..=text.size)
  second_cut = each(first_cut..=text.size)
  (a, b, c) = (chunk(0, first_cut), chunk(first_cut, second_cut), chunk(second_cut, text.size))
  whole = chunk(0, text.size)
  expect a.join(b).join(c) == whole
  expect a.join(b.join(c)) == whole
  expect c.join(b).join(a) == whole
}

test "summaries that overlap aren't joined" {
  expect chunk(0, 5).join(chunk(4, 8)) fails :overlap(Range { start: 4, end: 5 })
  expect chunk(2, 3).join(chunk(0, 5)) fails :overlap(Range { start: 2, end: 3 })
  expect chunk(0, 5).join(chunk(0, 5)) fails :overlap(Range { start: 0, end: 5 })
}

test "summaries with a gap between them aren't joined" {
  expect chunk(0, 3).join(chunk(4, 8)) fails :gap(Range { start: 3, end: 4 })
  expect chunk(4, 8).join(chunk(0, 3)) fails :gap(Range { start: 3, end: 4 })
}

test "an empty summary changes nothing, wherever it is" {
  at = each(0..=text.size)
  expect chunk(2, 6).join(chunk(at, at)) == chunk(2, 6)
  expect chunk(at, at).join(chunk(2, 6)) == chunk(2, 6)
}

test "summaries from tables that differ in one amount aren't joined" {
  var doubled = samples.quotes()
  doubled.rows[2].actions[1] = :add("quotes", 2)
  expect chunk(0, 3).join(Summary.of(Machine(doubled), 3, "x")) fails :other_machine
}

test "a chunk can be anywhere that an Int can count to" {
  machine = Machine(samples.words())
  expect Summary.of(machine, max_position - 2, "ab").range.end == max_position
  expect Summary.of(machine, each(-1, Int.min_value(), max_position - 1), "ab") fails :out_of_range
}
