// Defines the readings of a stretch, from the stream's own symbols. It's only for claims, and never
// runs.

import ../../machine { Machine, added }
import ../../range { Position, Range }
import ../../scan { are_passes }
import ../../spans { Mark, longest_span, track_finds_longest, track_of, tracks_join }
import ../../spec/pass { count_in, finishing_marks, marks_in, marks_to_end, state_after }
import ../entries { Entry, is_entry }
import ../stretch { CertainSpan, Stretch, has_discard }
import ./span_survival { closing, opening }

// The ranges that have readings. A length of 0 counts as one that's empty, since its ending runs.
pub spec fn ranges_to_read(arrived: [Range], length: Position?) -> [Range] {
  if length == 0 { [Range { start: 0, end: 0 }] } else { arrived }
}

// What a reading adds to one counter. It finishes if its range reaches the known length.
internal spec fn reading_count(
  machine: Machine,
  stream: [u8],
  length: Position?,
  range: Range,
  from: Size,
  counter: Size,
) -> Int {
  require from < machine.states.size, range.start <= range.end <= stream.size

  symbols = stream[range.start..range.end]
  ending = machine.endings[state_after(machine, from, symbols)]
  count_in(machine, from, symbols, counter)
    + if length == range.end { added(ending.adds, counter) } else { 0 }
}

// What a reading does to one kind of span.
internal spec fn reading_marks(
  machine: Machine,
  stream: [u8],
  length: Position?,
  range: Range,
  from: Size,
  span: Size,
) -> [Mark] {
  require from < machine.states.size, range.start <= range.end <= stream.size

  symbols = stream[range.start..range.end]
  if length == range.end {
    marks_to_end(machine, from, range.start, symbols, span)
  } else {
    marks_in(machine, from, range.start, symbols, span)
  }
}

// Those marks, with a span that's open at either end measured to there.
internal spec fn span_marks(
  machine: Machine,
  stream: [u8],
  length: Position?,
  range: Range,
  entry: Entry,
  span: Size,
) -> [Mark] {
  require entry.state < machine.states.size, range.start <= range.end <= stream.size

  opening(entry.is_open, range.start)
    + reading_marks(machine, stream, length, range, entry.state, span)
    + closing(has_discard(machine, span), range.end)
}

pub spec fn reading_span(
  machine: Machine,
  stream: [u8],
  length: Position?,
  range: Range,
  entry: Entry,
  span: Size,
) -> Range? {
  require entry.state < machine.states.size, range.start <= range.end <= stream.size

  longest_span(span_marks(machine, stream, length, range, entry, span))
}

// Whether each reading's longest span has at least this size, and lies within this range.
pub spec fn all_readings_meet(
  machine: Machine,
  origin: Size,
  stream: [u8],
  length: Position?,
  range: Range,
  span: Size,
  certain: CertainSpan,
) -> Bool {
  require origin < machine.states.size

  range.start <= range.end <= stream.size and every entry: Entry {
    if is_entry(machine, origin, range.start, entry, span) {
      reading_span(machine, stream, length, range, entry, span) is some(longest)
        and certain.is_met_by(longest)
    }
  }
}

// Whether its effects are those of one pass over its range, from every state.
pub spec fn has_passes(stretch: Stretch, machine: Machine, stream: [u8]) -> Bool {
  stretch.range.start <= stretch.range.end <= stream.size
    and not stretch.is_finished
    and are_passes(
      stretch.effects,
      machine,
      stretch.range.start,
      stream[stretch.range.start..stretch.range.end],
    )
}

// Whether its effects are those of its readings, and so have been finished if they should be.
pub spec fn has_readings(
  stretch: Stretch,
  machine: Machine,
  stream: [u8],
  length: Position?,
) -> Bool {
  stretch.range.start <= stretch.range.end <= stream.size
    and stretch.is_finished == (length == stretch.range.end)
    and stretch.effects.size == machine.states.size
    and every from, effect in stretch.effects {
      (every counter, count in effect.counts {
        count == reading_count(machine, stream, length, stretch.range, from, counter)
      })
        and every span, track in effect.tracks {
          track == track_of(reading_marks(machine, stream, length, stretch.range, from, span))
        }
    }
}

internal proof fn range_decides_stretch(
  ours: Stretch,
  theirs: Stretch,
  machine: Machine,
  stream: [u8],
) {
  require has_passes(ours, machine, stream), has_passes(theirs, machine, stream)
  require ours.range == theirs.range
  claim identical(ours, theirs)
}

pub proof fn finished_has_readings(
  stretch: Stretch,
  ended: Stretch,
  machine: Machine,
  stream: [u8],
) {
  require has_passes(stretch, machine, stream), ended.is_finished
  require ended.range == stretch.range, ended.effects.size == stretch.effects.size
  require every from, effect in ended.effects {
    effect.is_finish(stretch.effects[from], machine, stretch.range.end)
  }

  claim has_readings(ended, machine, stream, stretch.range.end)

  Range { start, end } = stretch.range
  prove every from, effect in ended.effects {
    every span, track in effect.tracks {
      track == track_of(reading_marks(machine, stream, end, stretch.range, from, span))
    }
  } by {
    tracks_join(
      marks_in(machine, from, start, stream[start..end], span),
      finishing_marks(machine.endings[stretch.effects[from].state], end, span),
    )
  }
}

pub proof fn longest_is_read(
  stretch: Stretch,
  machine: Machine,
  stream: [u8],
  length: Position?,
  entry: Entry,
  span: Size,
) {
  require has_readings(stretch, machine, stream, length), stretch.fits(machine)
  require entry.state < machine.states.size, span < machine.spans.size
  claim stretch.longest(entry, span, has_discard(machine, span))
    == reading_span(machine, stream, length, stretch.range, entry, span)

  opened = opening(entry.is_open, stretch.range.start)
  marks = reading_marks(machine, stream, length, stretch.range, entry.state, span)
  tracks_join(opened, marks)
  track_finds_longest(span_marks(machine, stream, length, stretch.range, entry, span))
}
