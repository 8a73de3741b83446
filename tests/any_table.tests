// Compares joins and reports with the plain pass, on random tables, streams, cuts and orders.

import chunkcount { Machine, Range, Row, Summary, Symbols, Table }
import random
import ./generators { any_chunks, any_stream, any_table, each_tally, watch_arrivals }
import ./model { one_pass, plain_report }
import ./tallies { whole_tally }

test "joining neighbors in any grouping gives the results of one pass" (seed: u64) {
  var rng = random.new(seed)
  source = any_table(edit rng)
  stream = any_stream(edit rng)
  var tally = each_tally(edit rng, source, stream.size)
  machine = tally.machine
  var parts = any_chunks(edit rng, machine, stream)
  while parts.size > 1 {
    at = rng.below(parts.size - 1)
    right = parts.remove(at + 1)
    parts[at] = parts[at].join(right)
  }

  expect parts[0] == Summary.of(machine, 0, stream)
  tally.add(parts[0])
  expect tally.report() == :final(one_pass(source, stream, is_whole: true))
}

test "chunks at the last positions that there are join just as well" (seed: u64) {
  var rng = random.new(seed)
  machine = Machine(any_table(edit rng))
  stream = any_stream(edit rng)
  start = Int.max_value() - stream.size
  var joined = Summary.of(machine, start, [])
  for part in any_chunks(edit rng, machine, stream, start) { joined = joined.join(part) }
  expect joined == Summary.of(machine, start, stream)
}

test "every report is right as the chunks of two readers arrive in any order" (seed: u64) {
  var rng = random.new(seed)
  source = any_table(edit rng)
  stream = any_stream(edit rng)
  var tally = each_tally(edit rng, source, stream.size)
  var chunks = any_chunks(edit rng, tally.machine, stream)
  chunks.append(any_chunks(edit rng, tally.machine, stream))
  rng.shuffle(edit chunks)

  var has_arrived = List.filled(stream.size, false)
  for chunk in chunks {
    Range { start, end } = chunk.range
    if has_arrived[start..end].has(true) {
      expect tally.add(chunk) fails :overlap(_)
    } else {
      tally.add(chunk)
      has_arrived[start..end].fill(true)
    }

    expect tally.report() == plain_report(source, stream, has_arrived)
  }
}

test "any rows run as they're written, unless one can never match" (sets: List<Symbols>) {
  rows = List.filled_by(sets.size + 1, index => Row {
    from: "only",
    on: sets.get(index) else Symbols.other,
    to: "only",
    actions: [:add("{index}", 1)],
  })

  source = Table { start: "only", counters: List.filled_by(rows.size, index => "{index}"), rows }
  every_symbol = List.filled_by(256, code => u8(code))
  expected = one_pass(source, every_symbol, is_whole: true)
  if expected.totals.values().find(0) is some(unused) {
    expect Machine(source) fails :unused_row(index) and index == unused
    return
  }

  expect whole_tally(source, every_symbol).report() == :final(expected)
}

test "a tally is complete exactly when its report is final" (seed: u64) {
  var rng = random.new(seed)
  source = any_table(edit rng)
  stream = any_stream(edit rng)
  watch_arrivals(edit rng, source, stream, (tally, has_arrived) => {
    expect tally.is_complete() == (tally.report() is :final(_))
    expect tally.is_complete() == (tally.length is not none and not has_arrived.has(false))
  })
}
