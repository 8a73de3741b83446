// Defines which tables are accepted. It's only here for claims, and never runs.

import ./machine { are_distinct }
import ./meaning { amount_in, ending_actions, first_row }
import ./tables { Action, Row, Table }

pub spec fn is_valid(source: Table) -> Bool {
  Table { start, counters, spans, rows, endings } = source
  are_distinct(counters)
    and are_distinct(spans)
    and has_state(rows, start)
    and (every ending in endings { has_state(rows, ending.state) })
    and every index, row in rows {
      has_state(rows, row.to)
        and is_complete(rows, row.from)
        and is_used(rows, index)
        and are_valid(row.actions, counters, spans)
        and are_valid(ending_actions(endings, row.from), counters, spans)
    }
}

internal spec fn has_state(rows: [Row], state: Str) -> Bool {
  any row in rows { row.from == state }
}

// Whether the state has a row for every symbol.
internal spec fn is_complete(rows: [Row], state: Str) -> Bool {
  every symbol: u8 { first_row(rows, state, symbol) is not none }
}

// Whether this row is the first to match some symbol.
internal spec fn is_used(rows: [Row], index: Int) -> Bool {
  require 0 <= index < rows.size

  any symbol: u8 { first_row(rows, rows[index].from, symbol) == index }
}

// Whether the actions use only these names, and what they add to each counter fits in an Int.
internal spec fn are_valid(actions: [Action], counters: [Text], spans: [Text]) -> Bool {
  (every action in actions { is_listed(action, counters, spans) }) and every name in counters {
    Int.min_value() <= amount_in(actions, name) <= Int.max_value()
  }
}

spec fn is_listed(action: Action, counters: [Text], spans: [Text]) -> Bool {
  match action {
    :add(name, _) => counters.has(name)
    :open(name) | :close(name) | :discard(name) => spans.has(name)
    :open_after(name) | :close_after(name) => spans.has(name)
  }
}
