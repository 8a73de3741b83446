// What's certain about one unbroken range of a stream, whichever way it was entered.

import ../effect { Effect }
import ../machine { Changes, Machine, max_amount }
import ../range { Position, Range, are_in_order_and_apart }
import ../spans { Mark, Track }
import ./entries { Entry, are_states_of }

// A whole unbroken range that has arrived, with its effect from each state.
pub data Stretch {
  range: Range,
  effects: [Effect],
  // Whether the effects include the stream's end: its endings have run, and its spans are closed.
  is_finished: ProofOnly<Bool> = proof_only(false),
}

pub spec fn Stretch.fits(self, machine: Machine) -> Bool {
  @range.start <= @range.end and @effects.size == machine.states.size and every effect in @effects {
    effect.state < machine.states.size
      and effect.counts.size == machine.counters.size
      and effect.tracks.size == machine.spans.size
      and every track in effect.tracks { track.lies_within(@range.start, @range.end) }
  }
}

// Whether no count is more than its symbols could add, with an ending if it's finished.
pub spec fn Stretch.is_bounded(self) -> Bool {
  most = max_amount * (@range.end - @range.start + Int(@is_finished))
  every effect in @effects {
    every count in effect.counts { -most <= count <= most }
  }
}

// Whether they fit the machine, and are in order with a gap between any two.
pub spec fn are_stretches(stretches: [Stretch], machine: Machine) -> Bool {
  (every stretch in stretches { stretch.fits(machine) and stretch.is_bounded() })
    and are_in_order_and_apart(ranges_of(stretches))
}

pub spec fn ranges_of(stretches: [Stretch]) -> [Range] { stretches.map(stretch => stretch.range) }

pub spec fn end_of(stretches: [Stretch]) -> Position { stretches.last()?.range.end else 0 }

// What the symbols that have arrived add to a counter lies between these, or is one of them.
pub data Bounds { least: i128, most: i128 }

// One span has at least `size` of its symbols within this range. It may reach outside it too.
pub data CertainSpan { size: Position, within: Range }

pub spec fn CertainSpan.is_met_by(self, part: Range) -> Bool {
  @within.start <= part.start and part.end <= @within.end and part.end - part.start >= @size
}

// The least and the most that its readings add to a counter.
pub fn Stretch.bounds(self, entries: [Entry], counter: Size) -> Bounds {
  proved require are_states_of(entries, @effects.size)
  proved require every effect in @effects { counter < effect.counts.size }
  claim every entry in entries {
    result.least <= @effects[entry.state].counts[counter] <= result.most
  }

  claim any entry in entries { @effects[entry.state].counts[counter] == result.least }
  claim any entry in entries { @effects[entry.state].counts[counter] == result.most }

  first = @effects[entries[0].state].counts[counter]
  var least = first, most = first
  for entry in entries[1..] {
    count = @effects[entry.state].counts[counter]
    least = min(least, count)
    most = max(most, count)
  }

  Bounds { least, most }
}

// The span that's certain whichever of its readings is the true one, unless one of them has none.
pub fn Stretch.offer(self, entries: [Entry], span: Size, may_discard: Bool) -> CertainSpan? {
  proved require are_states_of(entries, @effects.size)
  proved require every effect in @effects {
    span < effect.tracks.size and effect.tracks[span].lies_within(@range.start, @range.end)
  }

  claim if result is some(offer) {
    every entry in entries {
      @longest(entry, span, may_discard) is some(longest) and offer.is_met_by(longest)
    }
  }

  claim if result is some(offer) and entries.size == 1 { offer.size == offer.within.size() }
  claim any entry in entries {
    @longest(entry, span, may_discard).map(longest => longest.size()) == result?.size
  }

  var within = try @longest(entries[0], span, may_discard)
  var size = within.size()
  for entry in entries[1..] {
    longest = try @longest(entry, span, may_discard)
    size = min(size, longest.size())
    within = Range { start: min(within.start, longest.start), end: max(within.end, longest.end) }
  }

  CertainSpan { size, within }
}

// The longest span of one reading. One that's open at either end is measured to there, though at
// the far end it only counts if nothing could discard it later.
pub fn Stretch.longest(self, entry: Entry, span: Size, may_discard: Bool) -> Range? {
  proved require entry.state < @effects.size, span < @effects[entry.state].tracks.size
  claim if result is some(found)
      and @effects[entry.state].tracks[span].lies_within(@range.start, @range.end) {
    @range.start <= found.start <= found.end <= @range.end
  }

  var track = @effects[entry.state].tracks[span]
  if entry.is_open {
    track = Track.of(Mark { edge: :open, at: @range.start }).then(track)
  }

  if not may_discard {
    track = track.then(Track.of(Mark { edge: :close, at: @range.end }))
  }

  track.longest()
}

// Whether any of the table's rows or endings discards this span.
pub fn has_discard(machine: Machine, span: Size) -> Bool {
  machine.steps.any(step => is_discarded_by(step.changes, span))
    or machine.endings.any(ending => is_discarded_by(ending, span))
}

fn is_discarded_by(changes: Changes, span: Size) -> Bool {
  changes.edges.any(each => each.span == span and each.edge is :discard)
}
