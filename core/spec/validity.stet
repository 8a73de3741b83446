// Defines which tables are accepted, and why others aren't. It's only for claims, and never runs.

import ../machine { are_distinct }
import ../tables { Action, Row, Table, TableError }
import ./meaning { amount_in, ending_actions, first_row }

pub spec fn is_valid(source: Table) -> Bool {
  Table { start, counters, spans, rows, endings } = source
  are_distinct(counters)
    and are_distinct(spans)
    and has_state(rows, start)
    and (every ending in endings { has_state(rows, ending.state) })
    and every index, row in rows {
      has_state(rows, row.to)
        and has_row_for_every_symbol(rows, row.from)
        and is_used(rows, index)
        and are_valid(row.actions, counters, spans)
        and are_valid(ending_actions(endings, row.from), counters, spans)
    }
}

pub spec fn has_state(rows: [Row], state: Str) -> Bool {
  any row in rows { row.from == state }
}

pub spec fn has_row_for_every_symbol(rows: [Row], state: Str) -> Bool {
  every symbol: u8 { first_row(rows, state, symbol) is not none }
}

// Whether this row is the first to match some symbol.
pub spec fn is_used(rows: [Row], index: Int) -> Bool {
  require 0 <= index < rows.size

  any symbol: u8 { first_row(rows, rows[index].from, symbol) == index }
}

// Whether the actions use only these names, and what they add to each counter fits in an Int.
pub spec fn are_valid(actions: [Action], counters: [Text], spans: [Text]) -> Bool {
  (every action in actions { is_listed(action, counters, spans) }) and every name in counters {
    Int.min_value() <= amount_in(actions, name) <= Int.max_value()
  }
}

spec fn is_listed(action: Action, counters: [Text], spans: [Text]) -> Bool {
  match action {
    :add(name, _) => counters.has(name)
    :open(name) | :close(name) | :discard(name) => spans.has(name)
    :open_after(name) | :close_after(name) => spans.has(name)
  }
}

// Whether the table really has this fault, at the name or row that it gives.
pub spec fn has_fault(source: Table, fault: TableError) -> Bool {
  Table { start, counters, spans, rows, endings } = source
  match fault {
    :unknown_state(name) => not has_state(rows, name)
      and (name == start
        or (any row in rows { row.to == name })
        or any ending in endings { ending.state == name })
    :repeated_name(name) => is_repeated(counters, name) or is_repeated(spans, name)
    :no_row(_, _) | :unused_row(_) => rows_have_fault(rows, fault)
    :unknown_counter(_) | :unknown_span(_) | :amount_too_large(_) => any row in rows {
      actions_have_fault(row.actions, counters, spans, fault)
        or actions_have_fault(ending_actions(endings, row.from), counters, spans, fault)
    }
  }
}

pub spec fn is_repeated(names: [Text], name: Str) -> Bool {
  any later, each in names {
    each == name and any earlier in 0..later { names[earlier] == name }
  }
}

pub spec fn rows_have_fault(rows: [Row], fault: TableError) -> Bool {
  match fault {
    :no_row(state, symbol) => has_state(rows, state) and first_row(rows, state, symbol) is none
    :unused_row(index) => index < rows.size and not is_used(rows, index)
    else => false
  }
}

pub spec fn actions_have_fault(
  actions: [Action],
  counters: [Text],
  spans: [Text],
  fault: TableError,
) -> Bool {
  match fault {
    :unknown_counter(name) => not counters.has(name)
      and any action in actions { action is :add(counter, _) and counter == name }
    :unknown_span(name) => not spans.has(name)
      and any action in actions { names_span(action, name) }
    :amount_too_large(name) => not (Int.min_value() <= amount_in(actions, name) <= Int.max_value())
    else => false
  }
}

spec fn names_span(action: Action, span: Str) -> Bool {
  match action {
    :add(_, _) => false
    :open(name) | :close(name) | :discard(name) => name == span
    :open_after(name) | :close_after(name) => name == span
  }
}
