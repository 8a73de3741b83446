// Proves how an outlook compares with the final report, and with other outlooks on its stream.

import ./entries { first_entry }
import ./range { Position, Range }
import ./readings { all_readings_meet, reading_span }
import ./results { Results, spans_lie_within }
import ./stretch { CertainSpan }
import ./tally { Tally, stretches_are_what_arrived }
import ./true_counts { are_arrived, true_sum }

pub proof fn whole_is_exact(tally: Tally, stream: List<u8>, results: Results) {
  require tally.describes(stream), tally.length == stream.size
  require every at: Position {
    if at < stream.size { tally.covers(at) }
  }

  require results.are_final(tally.machine, stream), spans_lie_within(results, stream.size)
  claim tally.outlook().is_exactly(results)

  (machine, outlook) = (tally.machine, tally.outlook())
  whole = Range { start: 0, end: stream.size }
  if not stream.is_empty() {
    one_range_holds(tally, tally.stretch_ranges(), stream.size, whole)
  }

  prove tally.stretch_ranges() == [whole]
  prove stream[0..stream.size] == stream

  prove every counter, name in machine.counters {
    results.totals.get(name) is some(total)
      and total == true_sum(machine, stream, stream.size, [whole], counter)
  }

  prove every span, name in machine.spans {
    results.longest.get(name) is some(longest)
      and longest == reading_span(machine, stream, stream.size, whole, first_entry(machine), span)
  }

  prove every span, name in machine.spans {
    if results.longest.get(name) is some(some(within)) {
      all_readings_meet(machine, stream, stream.size, whole, span, CertainSpan {
        size: within.size(),
        within,
      })
    }
  }
}

// Symbols that have all arrived, with no gap between them, are in one stretch.
proof fn one_range_holds(tally: Tally, ranges: [Range], end: Position, part: Range) {
  require are_arrived(tally, ranges, end), part.start < part.end <= end
  require every at: Position {
    if part.has(at) { tally.covers(at) }
  }

  claim any range in ranges { range.start <= part.start and part.end <= range.end }

  prove tally.covers(part.start)
  prove every range in ranges {
    if range.end < end { not tally.covers(range.end) }
  }
}
