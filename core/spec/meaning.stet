// Defines what a table means, in the names that its user wrote. The claims compare a machine with
// it, so it shares no code with one, and it never runs.

import ../range { Position, max_position }
import ../results { Results }
import ../spans { Mark, longest_span }
import ../tables { Action, Ending, Row, Symbols, Table }

pub spec fn matches(symbols: Symbols, symbol: u8) -> Bool {
  match symbols {
    :one_of(listed) => any each in listed { each == symbol }
    :between(low, high) => low <= symbol and symbol <= high
    :other => true
  }
}

// The index of the first of this state's rows that matches the symbol.
pub spec fn first_row(rows: [Row], state: Str, symbol: u8) -> Int? {
  rows.find_where(row => row.from == state and matches(row.on, symbol))
}

// A state's several endings are one list of actions.
pub spec fn ending_actions(endings: [Ending], state: Str) -> [Action] {
  last = endings.last() else return []
  earlier = ending_actions(endings[..endings.size - 1], state)
  if last.state == state { earlier + last.actions } else { earlier }
}

// What these actions add to one counter.
pub spec fn amount_in(actions: [Action], counter: Str) -> Int {
  actions.sum(action => if action is :add(name, amount) and name == counter { amount } else { 0 })
}

// What these actions do to one kind of span, at a symbol that lies between two positions.
pub spec fn marks_of(actions: [Action], span: Str, before: Position, after: Position) -> [Mark] {
  marks_before(actions, span, before) + marks_after(actions, span, after)
}

pub spec fn marks_before(actions: [Action], span: Str, at: Position) -> [Mark] {
  claim every mark in result { mark.at == at }

  last = actions.last() else return []
  earlier = marks_before(actions[..actions.size - 1], span, at)
  match last {
    :open(name) if name == span => earlier + [Mark { edge: :open, at }]
    :close(name) if name == span => earlier + [Mark { edge: :close, at }]
    :discard(name) if name == span => earlier + [Mark { edge: :discard, at }]
    else => earlier
  }
}

pub spec fn marks_after(actions: [Action], span: Str, at: Position) -> [Mark] {
  claim every mark in result { mark.at == at }

  last = actions.last() else return []
  earlier = marks_after(actions[..actions.size - 1], span, at)
  match last {
    :open_after(name) if name == span => earlier + [Mark { edge: :open, at }]
    :close_after(name) if name == span => earlier + [Mark { edge: :close, at }]
    else => earlier
  }
}

// A stream that starts in another state is read as if the table had that start.
pub spec fn with_start(source: Table, state: Text) -> Table { Table { ..source, start: state } }

// One sequential pass, from the table's start.

// The row that the last of these symbols takes. A table that's accepted always has one.
spec fn last_row(source: Table, symbols: [u8]) -> Row? {
  symbol = try symbols.last()
  state = last_row(source, symbols[..symbols.size - 1])?.to else source.start
  source.rows[try first_row(source.rows, state, symbol)]
}

pub spec fn state_reached(source: Table, symbols: [u8]) -> Text {
  last_row(source, symbols)?.to else source.start
}

pub spec fn total_of(source: Table, symbols: [u8], counter: Str) -> Int {
  row = last_row(source, symbols) else return 0
  total_of(source, symbols[..symbols.size - 1], counter) + amount_in(row.actions, counter)
}

// The actions that run at the end of a whole stream.
spec fn final_actions(source: Table, stream: [u8]) -> [Action] {
  ending_actions(source.endings, state_reached(source, stream))
}

// One counter's total for a whole stream, with its last state's endings.
pub spec fn final_total(source: Table, stream: [u8], counter: Str) -> Int {
  total_of(source, stream, counter) + amount_in(final_actions(source, stream), counter)
}

pub spec fn all_marks(source: Table, symbols: [u8], span: Str) -> [Mark] {
  require symbols.size <= max_position

  row = last_row(source, symbols) else return []
  end = symbols.size
  all_marks(source, symbols[..end - 1], span) + marks_of(row.actions, span, end - 1, end)
}

// One kind of span's marks in a whole stream, with its last state's endings and then a close.
spec fn final_marks(source: Table, stream: [u8], span: Str) -> [Mark] {
  require stream.size <= max_position

  end = stream.size
  all_marks(source, stream, span)
    + marks_of(final_actions(source, stream), span, end, end)
    + [Mark { edge: :close, at: end }]
}

// Whether these are what the table's rows add for these symbols, and nothing that its endings do.
pub spec fn are_totals_before_endings(
  totals: Map<Text, i128>,
  source: Table,
  symbols: [u8],
) -> Bool {
  totals.keys() == source.counters
    and every name, total in totals { total == total_of(source, symbols, name) }
}

// Whether these are what the table finds in the first symbols of a stream.
pub spec fn are_results_so_far(results: Results, source: Table, symbols: [u8]) -> Bool {
  symbols.size <= max_position
    and results.state == state_reached(source, symbols)
    and are_totals_before_endings(results.totals, source, symbols)
    and results.longest.keys() == source.spans
    and every name, longest in results.longest {
      longest == longest_span(all_marks(source, symbols, name))
    }
}

// Whether these are what the table finds in a whole stream.
pub spec fn are_final_results(results: Results, source: Table, stream: [u8]) -> Bool {
  stream.size <= max_position
    and results.state == state_reached(source, stream)
    and results.totals.keys() == source.counters
    and (every name, total in results.totals { total == final_total(source, stream, name) })
    and results.longest.keys() == source.spans
    and every name, longest in results.longest {
      longest == longest_span(final_marks(source, stream, name))
    }
}
