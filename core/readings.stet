// Defines the readings of a stretch, from the stream's own symbols. It's only for claims, and never
// runs.

import ./effect { Effect }
import ./machine { Machine, added }
import ./pass { count_in, marked, marks_in, state_after }
import ./range { Position, Range }
import ./scan { are_passes }
import ./spans { Mark, track_of, tracks_join }
import ./stretch { Stretch }

// What a reading adds to one counter. It finishes if its range reaches the known length.
internal spec fn reading_count(
  machine: Machine,
  stream: [u8],
  length: Position?,
  range: Range,
  from: Size,
  counter: Size,
) -> Int {
  require from < machine.states.size, range.start <= range.end <= stream.size

  symbols = stream[range.start..range.end]
  ending = machine.endings[state_after(machine, from, symbols)]
  count_in(machine, from, symbols, counter)
    + if length == range.end { added(ending.adds, counter) } else { 0 }
}

// What a reading does to one kind of span.
internal spec fn reading_marks(
  machine: Machine,
  stream: [u8],
  length: Position?,
  range: Range,
  from: Size,
  span: Size,
) -> [Mark] {
  require from < machine.states.size, range.start <= range.end <= stream.size

  symbols = stream[range.start..range.end]
  marks = marks_in(machine, from, range.start, symbols, span)
  if length != range.end { return marks }
  ending = machine.endings[state_after(machine, from, symbols)]
  marks + marked(ending.edges, range.end, range.end, span) + [Mark { edge: :close, at: range.end }]
}

// Whether its effects are those of one pass over its range, from every state.
internal spec fn has_passes(stretch: Stretch, machine: Machine, stream: [u8]) -> Bool {
  stretch.range.start <= stretch.range.end <= stream.size
    and are_passes(
      stretch.effects,
      machine,
      stretch.range.start,
      stream[stretch.range.start..stretch.range.end],
    )
}

// Whether its effects are those of its readings, and so have been finished if they should be.
internal spec fn has_readings(
  stretch: Stretch,
  machine: Machine,
  stream: [u8],
  length: Position?,
) -> Bool {
  stretch.range.start <= stretch.range.end <= stream.size
    and stretch.effects.size == machine.states.size
    and every from, effect in stretch.effects {
      (every counter, count in effect.counts {
        count == reading_count(machine, stream, length, stretch.range, from, counter)
      })
        and every span, track in effect.tracks {
          track == track_of(reading_marks(machine, stream, length, stretch.range, from, span))
        }
    }
}

internal proof fn unfinished_has_readings(
  stretch: Stretch,
  machine: Machine,
  stream: [u8],
  length: Position?,
) {
  require has_passes(stretch, machine, stream), length != stretch.range.end
  claim has_readings(stretch, machine, stream, length)
}

internal proof fn finished_has_readings(
  stretch: Stretch,
  ended: Stretch,
  machine: Machine,
  stream: [u8],
) {
  require has_passes(stretch, machine, stream)
  require ended.range == stretch.range, ended.effects.size == stretch.effects.size
  require every from, effect in ended.effects {
    effect.is_finish(stretch.effects[from], machine, stretch.range.end)
  }

  claim has_readings(ended, machine, stream, stretch.range.end)

  Range { start, end } = stretch.range
  prove every from, effect in ended.effects {
    every span, track in effect.tracks {
      track == track_of(reading_marks(machine, stream, end, stretch.range, from, span))
    }
  } by {
    tracks_join(
      marks_in(machine, from, start, stream[start..end], span),
      marked(machine.endings[stretch.effects[from].state].edges, end, end, span),
    )
  }
}
