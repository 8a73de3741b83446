// Defines what a table means, in the names that its user wrote. The claims compare a machine with
// it, so it shares no code with one, and it never runs.

import ./range { Position }
import ./spans { Mark }
import ./tables { Action, Ending, Row, Symbols }

internal spec fn matches(symbols: Symbols, symbol: u8) -> Bool {
  match symbols {
    :one_of(listed) => any each in listed { each == symbol }
    :between(low, high) => low <= symbol and symbol <= high
    :other => true
  }
}

// The index of the first of this state's rows that matches the symbol.
internal spec fn first_row(rows: [Row], state: Str, symbol: u8) -> Int? {
  rows.find_where(row => row.from == state and matches(row.on, symbol))
}

// A state's several endings are one list of actions.
internal spec fn ending_actions(endings: [Ending], state: Str) -> [Action] {
  last = endings.last() else return []
  earlier = ending_actions(endings[..endings.size - 1], state)
  if last.state == state { earlier + last.actions } else { earlier }
}

// What these actions add to one counter.
internal spec fn amount_in(actions: [Action], counter: Str) -> Int {
  actions.sum(action => if action is :add(name, amount) and name == counter { amount } else { 0 })
}

// What these actions do to one kind of span, at a symbol that lies between two positions.
internal spec fn marks_of(
  actions: [Action],
  span: Str,
  before: Position,
  after: Position,
) -> [Mark] {
  marks_before(actions, span, before) + marks_after(actions, span, after)
}

internal spec fn marks_before(actions: [Action], span: Str, at: Position) -> [Mark] {
  last = actions.last() else return []
  earlier = marks_before(actions[..actions.size - 1], span, at)
  match last {
    :open(name) if name == span => earlier + [Mark { edge: :open, at }]
    :close(name) if name == span => earlier + [Mark { edge: :close, at }]
    :discard(name) if name == span => earlier + [Mark { edge: :discard, at }]
    else => earlier
  }
}

internal spec fn marks_after(actions: [Action], span: Str, at: Position) -> [Mark] {
  last = actions.last() else return []
  earlier = marks_after(actions[..actions.size - 1], span, at)
  match last {
    :open_after(name) if name == span => earlier + [Mark { edge: :open, at }]
    :close_after(name) if name == span => earlier + [Mark { edge: :close, at }]
    else => earlier
  }
}
