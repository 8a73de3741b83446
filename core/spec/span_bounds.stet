// Proves that a span never runs backward or past the symbols that were counted, whatever the table
// says, so that a caller can slice the stream with it.

import ../effect { Effect }
import ../machine { Machine, SpanEdge, are_late_edges_last }
import ../range { Position, max_position }
import ../spans { Mark, Track, track_of }
import ./pass { last_changes, marked, marks_in }

pub proof fn pass_fits(
  effect: Effect,
  machine: Machine,
  from: Size,
  start: Position,
  symbols: [u8],
) {
  require effect.is_pass(machine, from, start, symbols)
  claim every track in effect.tracks { track.lies_within(start, start + symbols.size) }

  prove every span, track in effect.tracks { track.lies_within(start, start + symbols.size) } by {
    marks_are_in_order(machine, from, start, symbols, span)
    track_fits(marks_in(machine, from, start, symbols, span), start, start + symbols.size)
  }
}

// All that an ending does happens at the stream's end.
pub proof fn ending_fits(
  track: Track,
  edges: [SpanEdge],
  start: Position,
  end: Position,
  span: Int,
) {
  require track.lies_within(start, end)
  claim track.then(track_of(marked(edges, end, end, span))).lies_within(start, end)

  track_fits(marked(edges, end, end, span), end, end)
}

spec fn are_in_order(marks: [Mark], start: Int, end: Int) -> Bool {
  every later, mark in marks {
    start <= mark.at <= end and every earlier in 0..later { marks[earlier].at <= mark.at }
  }
}

proof fn marks_are_in_order(
  machine: Machine,
  from: Size,
  start: Position,
  symbols: [u8],
  span: Int,
) {
  require from < machine.states.size, start + symbols.size <= max_position
  claim are_in_order(marks_in(machine, from, start, symbols, span), start, start + symbols.size)

  if not symbols.is_empty() {
    end = start + symbols.size
    marks_are_in_order(machine, from, start, symbols[..symbols.size - 1], span)
    step_is_in_order(last_changes(machine, from, symbols).edges, end - 1, end, span)
  }
}

proof fn step_is_in_order(edges: [SpanEdge], before: Position, after: Position, span: Int) {
  require are_late_edges_last(edges), before <= after

  spec end = if edges.last() is some(last) and last.is_after { after } else { before }

  claim are_in_order(marked(edges, before, after, span), before, end)

  if not edges.is_empty() {
    step_is_in_order(edges[..edges.size - 1], before, after, span)
  }
}

proof fn track_fits(marks: [Mark], start: Position, end: Position) {
  require are_in_order(marks, start, end), start <= end
  claim track_of(marks).lies_within(start, end)

  if marks.last() is some(last) { track_fits(marks[..marks.size - 1], start, last.at) }
}
