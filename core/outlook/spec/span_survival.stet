// Proves that a span which is found in some marks is still there when others surround them.

import ../../machine { Machine, SpanEdge }
import ../../range { Position, Range, max_position }
import ../../spans { Mark, just_closed, longest_span, open_since }
import ../../spec/pass { last_changes, marked, marks_in }
import ../entries { Entry, entry_after, leaves_open }
import ../stretch { has_discard }

// Whether one of the spans that these marks close takes in all of `part`.
pub spec fn close_around(marks: [Mark], part: Range) -> Bool {
  if marks.is_empty() { return false }
  (just_closed(marks) is some(span) and span.start <= part.start and part.end <= span.end)
    or close_around(marks[..marks.size - 1], part)
}

internal spec fn opening(is_open: Bool, at: Position) -> [Mark] {
  if is_open { [Mark { edge: :open, at }] } else { [] }
}

internal spec fn closing(may_discard: Bool, at: Position) -> [Mark] {
  if may_discard { [] } else { [Mark { edge: :close, at }] }
}

// Whether these marks leave the span open or shut as `is_open` says, by the time of `at`.
internal spec fn leave(marks: [Mark], is_open: Bool, at: Position) -> Bool {
  if open_since(marks) is some(since) { is_open and since <= at } else { not is_open }
}

// Whether none of these marks could end a span before `at`, or drop it.
internal spec fn keep_spans_to(marks: [Mark], at: Position) -> Bool {
  every mark in marks { mark.edge is not :discard and mark.at >= at }
}

internal proof fn span_survives(
  before: [Mark],
  is_open: Bool,
  inner: Range,
  marks: [Mark],
  after: [Mark],
  may_discard: Bool,
  end: Position,
) {
  require leave(before, is_open, inner.start), inner.end <= end
  require may_discard or keep_spans_to(after, inner.end)

  spec alone = opening(is_open, inner.start) + marks

  claim if longest_span(alone + closing(may_discard, inner.end)) is some(part) {
    close_around(before + marks + after + closing(may_discard, end), part)
  }

  spans_only_begin_earlier(before, is_open, inner.start, marks)
  if longest_span(alone + closing(may_discard, inner.end)) is some(part) {
    if longest_span(alone) == part {
      closed_span_stays(before + marks, after, part)
    } else {
      open_span_lasts(before + marks, after, part)
    }
  }
}

internal proof fn longest_is_no_shorter(marks: [Mark], part: Range) {
  require close_around(marks, part)
  claim longest_span(marks) is some(longest) and longest.size() >= part.size()

  earlier = marks[..marks.size - 1]
  if close_around(earlier, part) { longest_is_no_shorter(earlier, part) }
}

proof fn spans_only_begin_earlier(before: [Mark], is_open: Bool, start: Position, marks: [Mark]) {
  require leave(before, is_open, start)

  spec alone = opening(is_open, start) + marks

  claim leave(before + marks, open_since(alone) is not none, open_since(alone) else 0)
  claim if longest_span(alone) is some(part) { close_around(before + marks, part) }

  if not marks.is_empty() {
    spans_only_begin_earlier(before, is_open, start, marks[..marks.size - 1])
  }
}

proof fn closed_span_stays(marks: [Mark], after: [Mark], part: Range) {
  require close_around(marks, part)
  claim close_around(marks + after, part)

  if not after.is_empty() { closed_span_stays(marks, after[..after.size - 1], part) }
}

proof fn open_span_lasts(marks: [Mark], after: [Mark], part: Range) {
  require leave(marks, true, part.start), keep_spans_to(after, part.end)
  claim close_around(marks + after, part) or leave(marks + after, true, part.start)

  if not after.is_empty() { open_span_lasts(marks, after[..after.size - 1], part) }
}

// An entry says truly whether the symbols that led to it left the span open.
internal proof fn entry_agrees_with_marks(
  machine: Machine,
  from: Entry,
  start: Position,
  symbols: [u8],
  span: Size,
) {
  require from.state < machine.states.size, start + symbols.size <= max_position
  claim leave(
    opening(from.is_open, start) + marks_in(machine, from.state, start, symbols, span),
    entry_after(machine, from, symbols, span).is_open,
    start + symbols.size,
  )

  if not symbols.is_empty() {
    earlier = symbols[..symbols.size - 1]
    entry_agrees_with_marks(machine, from, start, earlier, span)
    last_edge_decides(
      opening(from.is_open, start) + marks_in(machine, from.state, start, earlier, span),
      entry_after(machine, from, earlier, span).is_open,
      last_changes(machine, from.state, symbols).edges,
      start + earlier.size,
      span,
    )
  }
}

proof fn last_edge_decides(
  marks: [Mark],
  is_open: Bool,
  edges: [SpanEdge],
  at: Position,
  span: Size,
) {
  require leave(marks, is_open, at), at < max_position
  claim leave(
    marks + marked(edges, at, at + 1, span),
    leaves_open(edges, span) else is_open,
    at + 1,
  )

  if not edges.is_empty() {
    last_edge_decides(marks, is_open, edges[..edges.size - 1], at, span)
  }
}

internal proof fn symbols_keep_spans(
  machine: Machine,
  from: Size,
  start: Position,
  symbols: [u8],
  span: Size,
) {
  require from < machine.states.size, start + symbols.size <= max_position
  require not has_discard(machine, span)
  claim keep_spans_to(marks_in(machine, from, start, symbols, span), start)

  if not symbols.is_empty() {
    end = start + symbols.size
    symbols_keep_spans(machine, from, start, symbols[..symbols.size - 1], span)
    edges_keep_spans(last_changes(machine, from, symbols).edges, end - 1, end, span)
  }
}

internal proof fn edges_keep_spans(
  edges: [SpanEdge],
  before: Position,
  after: Position,
  span: Size,
) {
  require before <= after
  require every each in edges { each.span != span or each.edge is not :discard }
  claim keep_spans_to(marked(edges, before, after, span), before)

  if not edges.is_empty() {
    edges_keep_spans(edges[..edges.size - 1], before, after, span)
  }
}
