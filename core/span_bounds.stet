// Proves that a span never runs backward or past the symbols that were counted, whatever the table
// says, so that a caller can slice the stream with it.

import ./meaning { all_marks, are_final_results, are_results_so_far, ending_actions, marks_of }
import ./range { max_position }
import ./results { Results }
import ./spans { Mark, longest_span }
import ./tables { Table }

pub spec fn spans_lie_within(results: Results, end: Int) -> Bool {
  every _, longest in results.longest {
    if longest is some(span) { span.start <= span.end <= end }
  }
}

pub proof fn final_spans_fit(results: Results, source: Table, stream: [u8]) {
  require are_final_results(results, source, stream)
  claim spans_lie_within(results, stream.size)

  end = stream.size
  ending = ending_actions(source.endings, results.state)
  prove every name, longest in results.longest {
    if longest is some(span) { span.start <= span.end <= end }
  } by {
    marks_are_in_order(source, stream, name)
    marks = all_marks(source, stream, name) + marks_of(ending, name, end, end)
    longest_fits(marks + [Mark { edge: :close, at: end }], end)
  }
}

pub proof fn spans_so_far_fit(results: Results, source: Table, symbols: [u8]) {
  require are_results_so_far(results, source, symbols)
  claim spans_lie_within(results, symbols.size)

  prove every name, longest in results.longest {
    if longest is some(span) { span.start <= span.end <= symbols.size }
  } by {
    marks_are_in_order(source, symbols, name)
    longest_fits(all_marks(source, symbols, name), symbols.size)
  }
}

spec fn are_in_order(marks: [Mark], end: Int) -> Bool {
  every later, mark in marks {
    mark.at <= end and every earlier in 0..later { marks[earlier].at <= mark.at }
  }
}

proof fn marks_are_in_order(source: Table, symbols: [u8], span: Str) {
  require symbols.size <= max_position
  claim are_in_order(all_marks(source, symbols, span), symbols.size)

  if not symbols.is_empty() {
    marks_are_in_order(source, symbols[..symbols.size - 1], span)
  }
}

proof fn longest_fits(marks: [Mark], end: Int) {
  require are_in_order(marks, end)
  claim if longest_span(marks) is some(span) { span.start <= span.end <= end }

  if not marks.is_empty() { longest_fits(marks[..marks.size - 1], end) }
}
