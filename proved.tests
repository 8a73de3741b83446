// Generated tables are nearly always refused, so these tests take the laws through a real one.

import ./tests/samples

const stream: List<u8> = copy "one three a".bytes

test "a table's chunks give a partial report, and then a final one" {
  var chunks: List<Range> = [Range { start: 0, end: 6 }, Range { start: 5, end: 11 }]
  expect count_by_table(samples.words(), none, stream, chunks) is :partial(partial)
    and partial.counted == 6

  chunks.push(Range { start: 6, end: 11 })
  expect count_by_table(samples.words(), none, stream, chunks) is :final(results)
    and results.longest["word"] == Range { start: 4, end: 9 }
}

test "a table's chunks are counted from the state that's named" {
  chunks = [Range { start: 6, end: 11 }, Range { start: 0, end: 6 }]
  expect count_by_table(samples.words(), "word", stream, chunks) is :final(results)
    and results.totals["words"] == 2
}

test "a table's own start can be named" {
  (named, unnamed) = start_both_ways(samples.words(), 0)
  expect named.report() == unnamed.report()
}

test "fetching the gaps on both sides of a chunk finishes a tally" {
  var tally = Tally(Machine(samples.words()), stream.size)
  tally.add(Summary.of(tally.machine, 2, stream[2..6]))
  expect fetch_what_is_missing(tally, stream) is :final(results) and results.totals["words"] == 3
}

test "a table's summary joins with one from its JSON" {
  joined = join_across_json(samples.words(), stream[..6], stream[6..])
  expect joined == Summary.of(Machine(samples.words()), 0, stream)
}

test "days add up to one pass, in which only the last day's ending runs" {
  quoted = copy `"a" "b`.bytes
  expect add_up_days(samples.quotes(), quoted, [1, 1, 2, 5], "unclosed") == 1
  expect add_up_days(samples.quotes(), quoted, [1, 1, 2, 5], "quotes") == 1
}
