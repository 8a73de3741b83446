// Defines what a tally's outlook promises of the whole stream, and proves that summing up its
// stretches keeps that promise.

import ../../outlook { Outlook }
import ../../range { Range, are_nonempty, max_position }
import ../../tally { Tally }
import ./readings { all_readings_meet }
import ./true_counts {
  added_by_arrived, are_arrived, arrived_before, sizes_add_up, true_sum, true_sum_is_added,
}
import ./true_spans { has_span, offer_is_true }

// Whether the bounds hold what the arrived symbols add in one pass over this stream, and the stream
// has each span that's called certain.
pub spec fn is_true_of(outlook: Outlook, tally: Tally, stream: [u8]) -> Bool {
  require stream.size <= max_position

  (every counter, name in tally.machine.counters {
    outlook.totals.get(name) is some(bounds)
      and bounds.least <= added_by_arrived(tally, stream, counter) <= bounds.most
  })
    and every span, name in tally.machine.spans {
      if outlook.longest.get(name) is some(some(certain)) {
        has_span(tally.machine, tally.origin, stream, span, certain)
      }
    }
}

pub proof fn summing_up_is_true(outlook: Outlook, tally: Tally, stream: List<u8>) {
  spec (machine, origin, length) = (tally.machine, tally.origin, tally.length)

  require tally.could_be(stream)
  require outlook.sums_up(machine, origin, stream, length, tally.stretch_ranges())

  claim is_true_of(outlook, tally, stream)

  stretches_are_what_arrived(tally)
  prove every counter: Size {
    true_sum(machine, origin, stream, length, tally.stretch_ranges(), counter)
      == added_by_arrived(tally, stream, counter)
  } by {
    true_sum_is_added(tally, stream, tally.stretch_ranges(), counter)
  }

  prove every span, name in machine.spans {
    every range: Range {
      if outlook.longest.get(name) is some(some(certain))
          and all_readings_meet(machine, origin, stream, length, range, span, certain) {
        has_span(machine, origin, stream, span, certain)
      }
    }
  } by {
    if outlook.longest.get(name) is some(some(certain)) {
      offer_is_true(machine, origin, stream, length, range, span, certain)
    }
  }
}

pub proof fn pieces_add_up(tally: Tally) {
  claim tally.pieces.ranges().sum(range => range.end - range.start)
    == arrived_before(tally, max_position)

  sizes_add_up(tally, tally.pieces.ranges(), max_position)
}

internal proof fn stretches_are_what_arrived(tally: Tally) {
  claim are_arrived(tally, tally.stretch_ranges(), tally.length else max_position)
  claim tally.length == 0 or are_nonempty(tally.stretch_ranges())

  prove every range in tally.pieces.ranges() { tally.covers(range.end - 1) }
}
