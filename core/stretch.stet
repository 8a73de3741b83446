// What's certain about one unbroken range of a stream, whichever way it was entered.

import ./effect { Effect }
import ./entries { Entry }
import ./range { Position, Range }
import ./spans { Mark, Track }

// A whole unbroken range that has arrived, with its effect from each state.
internal data Stretch { range: Range, effects: [Effect] }

// What the symbols that have arrived add to a counter lies between these, or is one of them.
pub data Bounds { least: i128, most: i128 }

// One span has at least `size` of its symbols within this range. It may reach outside it too.
pub data CertainSpan { size: Position, within: Range }

// The least and the most that its readings add to a counter.
internal fn Stretch.bounds(self, entries: [Entry], counter: Size) -> Bounds {
  first = @effects[entries[0].state].counts[counter]
  var least = first, most = first
  for entry in entries[1..] {
    count = @effects[entry.state].counts[counter]
    least = min(least, count)
    most = max(most, count)
  }

  Bounds { least, most }
}

// The span that's certain whichever of its readings is the true one, unless one of them has none.
internal fn Stretch.offer(self, entries: [Entry], span: Size, may_discard: Bool) -> CertainSpan? {
  var within = try @longest(entries[0], span, may_discard)
  var size = within.size()
  for entry in entries[1..] {
    longest = try @longest(entry, span, may_discard)
    size = min(size, longest.size())
    within = Range { start: min(within.start, longest.start), end: max(within.end, longest.end) }
  }

  CertainSpan { size, within }
}

// The longest span of one reading. One that's open at either end is measured to there, though at
// the far end it only counts if nothing could discard it later.
fn Stretch.longest(self, entry: Entry, span: Size, may_discard: Bool) -> Range? {
  var track = @effects[entry.state].tracks[span]
  if entry.is_open {
    track = Track.of(Mark { edge: :open, at: @range.start }).then(track)
  }

  if not may_discard {
    track = track.then(Track.of(Mark { edge: :close, at: @range.end }))
  }

  track.longest()
}
