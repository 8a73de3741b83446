import ../tests/samples
import ../tests/tallies { Stream }

const quoted = Stream { source: samples.quotes(), text: `a "b c" "d` }
const length = quoted.text.size

test "three chunks join into the summary of the whole, in any grouping" {
  first_cut = each(0..=length)
  second_cut = each(first_cut..=length)
  (a, b, c) = (
    quoted.chunk(0, first_cut),
    quoted.chunk(first_cut, second_cut),
    quoted.chunk(second_cut, length),
  )
  whole = quoted.chunk(0, length)
  expect a.join(b).join(c) == whole
  expect a.join(b.join(c)) == whole
  expect c.join(b).join(a) == whole
}

test "summaries that overlap aren't joined" {
  expect quoted.chunk(0, 5).join(quoted.chunk(4, 8)) fails :overlap(Range { start: 4, end: 5 })
  expect quoted.chunk(2, 3).join(quoted.chunk(0, 5)) fails :overlap(Range { start: 2, end: 3 })
  expect quoted.chunk(0, 5).join(quoted.chunk(0, 5)) fails :overlap(Range { start: 0, end: 5 })
}

test "summaries with a gap between them aren't joined" {
  expect quoted.chunk(0, 3).join(quoted.chunk(4, 8)) fails :gap(Range { start: 3, end: 4 })
  expect quoted.chunk(4, 8).join(quoted.chunk(0, 3)) fails :gap(Range { start: 3, end: 4 })
}

test "an empty summary changes nothing, wherever it is" {
  at = each(0..=length)
  expect quoted.chunk(2, 6).join(quoted.chunk(at, at)) == quoted.chunk(2, 6)
  expect quoted.chunk(at, at).join(quoted.chunk(2, 6)) == quoted.chunk(2, 6)
}

test "summaries from tables that differ in one amount aren't joined" {
  var doubled = samples.quotes()
  doubled.rows[2].actions[1] = :add("quotes", 2)
  expect quoted.chunk(0, 3).join(Summary.of(Machine(doubled), 3, "x")) fails :other_machine
}

test "a chunk can be anywhere that an Int can count to" {
  machine = Machine(samples.words())
  expect Summary.of(machine, max_position - 2, "ab").range.end == max_position
  expect Summary.of(machine, each(-1, Int.min_value(), max_position - 1), "ab") fails :out_of_range
}
