import ../tests/samples
import ../tests/tallies { Stream, empty_tally, final_results, partial_report, whole_tally }

const sentence = Stream { source: samples.words(), text: "one three a seventeen" }

test "the missing ranges shrink as chunks arrive" {
  var tally = empty_tally(samples.words(), 21)
  expect "{tally.missing()}" == "[0..21]"
  tally.add(sentence.chunk(5, 8))
  tally.add(sentence.chunk(12, 15))
  expect "{tally.missing()}" == "[0..5, 8..12, 15..21]"
  tally.add(sentence.chunk(8, 12))
  tally.add(sentence.chunk(15, 21))
  expect "{tally.missing()}" == "[0..5]"
  tally.add(sentence.chunk(0, 5))
  expect tally.missing().is_empty()
}

test "a chunk is refused just when it shares a symbol with an earlier one" {
  var tally = empty_tally(samples.words(), 21)
  tally.add(sentence.chunk(2, 4))
  tally.add(sentence.chunk(6, 8))
  start = each(0..10)
  end = each(start + 1..=10)
  if [2, 3, 6, 7].any(taken => start <= taken < end) {
    expect tally.add(sentence.chunk(start, end)) fails :overlap(_)
    expect "{tally.missing()}" == "[0..2, 4..6, 8..21]"
  } else {
    tally.add(sentence.chunk(start, end))
  }
}

test "an overlap names the last part of the chunk that had already arrived" {
  var tally = empty_tally(samples.words(), 21)
  tally.add(sentence.chunk(2, 4))
  tally.add(sentence.chunk(6, 8))
  tally.add(sentence.chunk(8, 10))
  expect tally.add(sentence.chunk(0, 12)) fails :overlap(Range { start: 6, end: 10 })
  expect tally.add(sentence.chunk(3, 6)) fails :overlap(Range { start: 3, end: 4 })
  expect tally.add(sentence.chunk(7, 9)) fails :overlap(Range { start: 7, end: 9 })
}

test "of several reasons, another table comes first, then the length, and then an overlap" {
  var tally = empty_tally(samples.words(), 10)
  tally.add(sentence.chunk(6, 10))
  expect tally.add(Summary.of(Machine(samples.quotes()), 8, "abc")) fails :other_machine
  expect tally.add(sentence.chunk(8, 11)) fails :past_end(10)
  expect tally.set_length(7) fails :other_length(10)
}

test "a chunk can't reach past the end, whichever is given first" {
  var early = empty_tally(samples.words(), 10)
  expect early.add(sentence.chunk(8, 11)) fails :past_end(10)

  var late = empty_tally(samples.words())
  late.add(sentence.chunk(8, 11))
  expect late.set_length(10) fails :past_end(10)
  expect late.length is none and "{late.missing()}" == "[0..8]"
}

test "the length can be repeated, but not changed" {
  var tally = empty_tally(samples.words(), 10)
  tally.set_length(10)
  expect tally.set_length(each(9, 11)) fails :other_length(10)
}

test "an empty chunk is accepted anywhere" {
  var tally = empty_tally(samples.words(), 10)
  tally.add(sentence.chunk(2, 6))
  at = each(0..=12)
  tally.add(sentence.chunk(at, at))
  expect "{tally.missing()}" == "[0..2, 6..10]"
}

test "another table's summary is refused" {
  var tally = Tally(Machine(samples.quotes()))
  expect tally.add(sentence.chunk(0, 3)) fails :other_machine
}

test "a report counts up to the first gap, and is final once there's none" {
  var tally = empty_tally(samples.words(), 21)
  tally.add(sentence.chunk(14, 21))
  expect tally.report() is :partial(nothing) and nothing.so_far.totals["words"] == 0

  tally.add(sentence.chunk(0, 8))
  partial = partial_report(tally)
  expect partial.counted == 8 and "{partial.missing}" == "[8..14]"
  expect partial.so_far.totals["words"] == 2
  expect partial.so_far.longest["word"] == Range { start: 0, end: 3 }

  tally.add(sentence.chunk(8, 14))
  results = final_results(tally)
  expect results.totals["words"] == 4 and results.state == "word"
  expect results.longest["word"] == Range { start: 12, end: 21 }
}

test "nothing is final until the length is known" {
  var tally = empty_tally(samples.words())
  length = each(0, 21)
  tally.add(sentence.chunk(0, length))
  expect tally.report() is :partial(_)
  tally.set_length(length)
  expect tally.report() is :final(_)
}

test "a tally is complete once it has its length and every symbol, and stays so" {
  machine = Machine(samples.outages())
  var tally = Tally(machine)
  expect not tally.is_complete()
  tally.add(Summary.of(machine, 2, "x."))
  expect not tally.is_complete()
  tally.add(Summary.of(machine, 0, ".x"))
  expect not tally.is_complete()
  tally.set_length(4)
  expect tally.is_complete()
  expect tally.add(Summary.of(machine, 2, "x.")) fails :overlap(_)
  expect tally.is_complete()
}

test "a tally with a gap isn't complete, and a new one of length 0 is" {
  machine = Machine(samples.outages())
  var tally = Tally(machine, 4)
  tally.add(Summary.of(machine, each(2, 0), "x."))
  expect not tally.is_complete()
  expect Tally(machine, 0).is_complete()
}

test "an ending runs once, and only when the stream is complete" {
  machine = Machine(samples.quotes())
  var tally = Tally(machine)
  tally.add(Summary.of(machine, 0, `"a" "never closed`))
  expect tally.report() is :partial(partial) and partial.so_far.totals["unclosed"] == 0

  tally.set_length(17)
  for _ in 0..2 {
    results = final_results(tally)
    expect results.totals["quotes"] == 1 and results.totals["unclosed"] == 1
    expect results.longest["quote"] == Range { start: 1, end: 2 }
  }
}

test "a total can be larger than an Int" {
  var heavy = samples.words()
  heavy.rows[1].actions = [:add("words", Int.max_value())]
  results = final_results(whole_tally(heavy, sentence.text))
  expect results.totals["words"] == 4 * i128(Int.max_value())
  expect results.longest["word"] is none
}
