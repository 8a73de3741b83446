// Proves how an outlook compares with the final report, and with other outlooks on its stream.

import ../../machine { Machine }
import ../../range { Position, Range, are_nonempty, max_position }
import ../../results { Results, spans_lie_within }
import ../../tally { Tally }
import ../entries { Entry, entry_after, first_entry, is_entry, symbols_reach }
import ../stretch { CertainSpan, ranges_of }
import ./promise { stretches_are_what_arrived }
import ./readings { all_readings_meet, range_decides_stretch, reading_span, span_marks }
import ./span_survival { longest_is_no_shorter }
import ./true_counts { are_arrived, true_sum }
import ./true_spans { span_survives_growth }

// Once the report is final, the outlook says just the same.
pub proof fn final_outlook_is_exact(tally: Tally, stream: List<u8>) {
  require tally.could_be(stream)
  claim if tally.report() is :final(results) { tally.outlook().is_exactly(results) }

  if tally.report() is :final(results) { whole_is_exact(tally, stream, results) }
}

// An outlook depends only on the starting state, the length and which symbols have arrived, and
// never on how they were cut, ordered or grouped.
pub proof fn outlook_ignores_cuts(ours: Tally, theirs: Tally, stream: List<u8>) {
  require ours.describes(stream), theirs.describes(stream)
  require has_grown(ours, theirs), has_grown(theirs, ours)
  claim ours.outlook() == theirs.outlook()

  stretches_are_what_arrived(ours)
  stretches_are_what_arrived(theirs)
  if ours.length != 0 {
    ranges_are_the_same(
      ours,
      ours.stretch_ranges(),
      theirs.stretch_ranges(),
      ours.length else max_position,
    )
  }

  stretches_decide_outlook(ours, theirs, stream)
}

// A certain size never shrinks as more arrives.
pub proof fn certain_size_never_shrinks(earlier: Tally, later: Tally, stream: List<u8>) {
  require earlier.describes(stream), later.describes(stream), has_grown(earlier, later)
  claim every span, name in earlier.machine.spans {
    if earlier.outlook().longest.get(name) is some(some(before)) {
      later.outlook().longest.get(name) is some(some(after)) and after.size >= before.size
    }
  } by {
    if earlier.outlook().longest.get(name) is some(some(before)) {
      (machine, origin) = (earlier.machine, earlier.origin)
      prove every inner in earlier.stretch_ranges() {
        if all_readings_meet(machine, origin, stream, earlier.length, inner, span, before) {
          any outer in later.stretch_ranges() {
            all_readings_meet(machine, origin, stream, later.length, outer, span, anywhere(before))
          }
        }
      } by {
        stretch_is_kept(earlier, later, stream, inner, span, before)
      }
    }
  }
}

// Whether the later tally starts as the earlier one does, and has all that it has, including any
// length.
pub spec fn has_grown(earlier: Tally, later: Tally) -> Bool {
  earlier.machine == later.machine
    and earlier.origin == later.origin
    and (earlier.length is none or earlier.length == later.length)
    and every at: Position {
      if earlier.covers(at) { later.covers(at) }
    }
}

proof fn whole_is_exact(tally: Tally, stream: List<u8>, results: Results) {
  require tally.describes(stream), tally.length == stream.size
  require every at: Position {
    if at < stream.size { tally.covers(at) }
  }

  require results.are_final(tally.machine, tally.origin, stream)
  require spans_lie_within(results, stream.size)
  claim tally.outlook().is_exactly(results)

  (machine, origin) = (tally.machine, tally.origin)
  whole = Range { start: 0, end: stream.size }
  stretches_are_what_arrived(tally)
  if not stream.is_empty() {
    one_range_holds(tally, tally.stretch_ranges(), stream.size, whole)
  }

  prove tally.stretch_ranges() == [whole]
  prove stream[0..stream.size] == stream

  prove every counter, name in machine.counters {
    results.totals.get(name) is some(total)
      and total == true_sum(machine, origin, stream, stream.size, [whole], counter)
  }

  prove every span, name in machine.spans {
    results.longest.get(name) is some(longest)
      and longest == reading_span(machine, stream, stream.size, whole, first_entry(origin), span)
  }

  prove every span, name in machine.spans {
    if results.longest.get(name) is some(some(within)) {
      all_readings_meet(machine, origin, stream, stream.size, whole, span, CertainSpan {
        size: within.size(),
        within,
      })
    }
  }
}

proof fn stretch_is_kept(
  earlier: Tally,
  later: Tally,
  stream: [u8],
  inner: Range,
  span: Size,
  certain: CertainSpan,
) {
  spec (machine, origin) = (earlier.machine, earlier.origin)

  require has_grown(earlier, later), earlier.stretch_ranges().has(inner)
  require every outer in later.stretch_ranges() { outer.end <= stream.size }
  require all_readings_meet(machine, origin, stream, earlier.length, inner, span, certain)

  claim any outer in later.stretch_ranges() {
    all_readings_meet(machine, origin, stream, later.length, outer, span, anywhere(certain))
  }

  stretches_are_what_arrived(later)
  if earlier.length != 0 {
    one_range_holds(later, later.stretch_ranges(), later.length else max_position, inner)
  }

  prove every outer in later.stretch_ranges() {
    if outer.start <= inner.start and inner.end <= outer.end {
      all_readings_meet(machine, origin, stream, later.length, outer, span, anywhere(certain))
    }
  } by {
    offer_is_kept(
      machine, origin, stream, earlier.length, inner, later.length, outer, span, certain,
    )
  }
}

spec fn anywhere(certain: CertainSpan) -> CertainSpan {
  CertainSpan { size: certain.size, within: Range { start: 0, end: max_position } }
}

proof fn offer_is_kept(
  machine: Machine,
  origin: Size,
  stream: [u8],
  inner_length: Position?,
  inner: Range,
  length: Position?,
  outer: Range,
  span: Size,
  certain: CertainSpan,
) {
  require origin < machine.states.size
  require outer.start <= inner.start <= inner.end <= outer.end <= stream.size
  require inner_length != inner.end or (length == inner.end and outer.end == inner.end)
  require all_readings_meet(machine, origin, stream, inner_length, inner, span, certain)
  claim all_readings_meet(machine, origin, stream, length, outer, span, anywhere(certain))

  before = stream[outer.start..inner.start]
  prove every from: Entry {
    if is_entry(machine, origin, outer.start, from, span) {
      reading_span(machine, stream, length, outer, from, span) is some(longest)
        and anywhere(certain).is_met_by(longest)
    }
  } by {
    if not before.is_empty() { symbols_reach(machine, origin, from, before, span) }
    entry = entry_after(machine, from, before, span)
    span_survives_growth(machine, stream, inner_length, inner, length, outer, from, span)
    if reading_span(machine, stream, inner_length, inner, entry, span) is some(part) {
      longest_is_no_shorter(span_marks(machine, stream, length, outer, from, span), part)
    }
  }
}

proof fn stretches_decide_outlook(ours: Tally, theirs: Tally, stream: List<u8>) {
  require ours.machine == theirs.machine, ours.origin == theirs.origin, ours.length == theirs.length
  require ours.describes(stream), theirs.describes(stream)
  require ours.stretch_ranges() == theirs.stretch_ranges()
  claim ours.outlook() == theirs.outlook()

  (left, right) = (ours.pieces.stretches(), theirs.pieces.stretches())
  prove every stretch in left { ours.covers(stretch.range.start) }
  prove every stretch in right { theirs.covers(stretch.range.start) }
  prove ranges_of(left) == ranges_of(right)
  prove every index, stretch in left { identical(stretch, right[index]) } by {
    range_decides_stretch(stretch, right[index], ours.machine, stream)
  }

  prove identical(left, right)
}

// Two tallies that have the same symbols have the same stretches.
proof fn ranges_are_the_same(tally: Tally, ours: [Range], theirs: [Range], end: Position) {
  require are_arrived(tally, ours, end), are_arrived(tally, theirs, end)
  require are_nonempty(ours)
  require are_nonempty(theirs)
  claim ours == theirs

  if ours.last() is some(our) { prove tally.covers(our.end - 1) }
  if theirs.last() is some(their) { prove tally.covers(their.end - 1) }
  if ours.last() is some(our) and theirs.last() is some(their) {
    prove our.start == 0 or not tally.covers(our.start - 1)
    ranges_are_the_same(tally, ours[..ours.size - 1], theirs[..theirs.size - 1], our.start)
  }
}

// Symbols that have all arrived, with no gap between them, are in one stretch.
proof fn one_range_holds(tally: Tally, ranges: [Range], end: Position, part: Range) {
  require are_arrived(tally, ranges, end), part.start < part.end <= end
  require every at: Position {
    if part.has(at) { tally.covers(at) }
  }

  claim any range in ranges { range.start <= part.start and part.end <= range.end }

  // The stretch that has the first symbol can't end early, since a gap follows it.
  prove every range in ranges {
    if range.end < end { not tally.covers(range.end) }
  }
}
