// Defines what a certain span promises of the whole stream, and proves that a span which all of a
// stretch's readings have keeps that promise.

import ../../machine { Machine }
import ../../range { Position, Range, max_position }
import ../../spec/pass { marks_carry_on, marks_in, marks_to_end, state_after, state_carries_on }
import ../entries { Entry, entry_after, first_entry, true_entry_is_entry }
import ../stretch { CertainSpan, has_discard }
import ./readings { all_readings_meet, reading_marks, reading_span, span_marks }
import ./span_survival {
  close_around, edges_keep_spans, entry_agrees_with_marks, opening, span_survives,
  symbols_keep_spans,
}

// Whether one pass over the whole stream has a span with this many of its symbols in this range.
pub spec fn has_span(
  machine: Machine,
  origin: Size,
  stream: [u8],
  span: Size,
  certain: CertainSpan,
) -> Bool {
  require origin < machine.states.size, stream.size <= max_position

  marks = marks_to_end(machine, origin, 0, stream, span)
  any part: Range { certain.is_met_by(part) and close_around(marks, part) }
}

internal proof fn offer_is_true(
  machine: Machine,
  origin: Size,
  stream: [u8],
  length: Position?,
  range: Range,
  span: Size,
  certain: CertainSpan,
) {
  require origin < machine.states.size,
    stream.size <= max_position,
    length is none or length == stream.size
  require all_readings_meet(machine, origin, stream, length, range, span, certain)
  claim has_span(machine, origin, stream, span, certain)

  whole = Range { start: 0, end: stream.size }
  true_entry_is_entry(machine, origin, stream[0..range.start], span)
  span_survives_growth(
    machine,
    stream,
    length,
    range,
    stream.size,
    whole,
    first_entry(origin),
    span,
  )
}

// A reading of a larger range passes through a reading of a smaller one, and keeps its span.
internal proof fn span_survives_growth(
  machine: Machine,
  stream: [u8],
  inner_length: Position?,
  inner: Range,
  length: Position?,
  outer: Range,
  from: Entry,
  span: Size,
) {
  require from.state < machine.states.size
  require outer.start <= inner.start <= inner.end <= outer.end <= stream.size
  require inner_length != inner.end or (length == inner.end and outer.end == inner.end)

  spec before = stream[outer.start..inner.start]
  spec entry = entry_after(machine, from, before, span)

  claim if reading_span(machine, stream, inner_length, inner, entry, span) is some(part) {
    close_around(span_marks(machine, stream, length, outer, from, span), part)
  }

  (symbols, after) = (stream[inner.start..inner.end], stream[inner.end..outer.end])
  state = state_after(machine, entry.state, symbols)

  // The outer range is read in three parts, and each carries on from the one before.
  prove stream[outer.start..outer.end] == before + symbols + after
  state_carries_on(machine, from.state, before, symbols)
  state_carries_on(machine, from.state, before + symbols, after)
  marks_carry_on(machine, from.state, outer.start, before, symbols, span)
  marks_carry_on(machine, from.state, outer.start, before + symbols, after, span)
  entry_agrees_with_marks(machine, from, outer.start, before, span)

  may_discard = has_discard(machine, span)
  if not may_discard {
    ending = machine.endings[state_after(machine, state, after)]
    symbols_keep_spans(machine, state, inner.end, after, span)
    edges_keep_spans(ending.edges, outer.end, outer.end, span)
  }

  earlier =
    opening(from.is_open, outer.start) + marks_in(machine, from.state, outer.start, before, span)
  marks = reading_marks(machine, stream, inner_length, inner, entry.state, span)
  rest = Range { start: inner.end, end: outer.end }
  later = if inner_length == inner.end {
    []
  } else {
    reading_marks(machine, stream, length, rest, state, span)
  }

  prove opening(from.is_open, outer.start)
      + reading_marks(machine, stream, length, outer, from.state, span)
    == earlier + marks + later
  span_survives(earlier, entry.is_open, inner, marks, later, may_discard, outer.end)
}
