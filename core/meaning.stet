// Defines what a table means, in the names that its user wrote. The claims compare a machine with
// it, so it shares no code with one, and it never runs.

import ./tables { Row, Symbols }

internal spec fn matches(symbols: Symbols, symbol: u8) -> Bool {
  match symbols {
    :one_of(listed) => any each in listed { each == symbol }
    :between(low, high) => low <= symbol and symbol <= high
    :other => true
  }
}

// The index of the first of this state's rows that matches the symbol.
internal spec fn first_row(rows: [Row], state: Str, symbol: u8) -> Int? {
  rows.find_where(row => row.from == state and matches(row.on, symbol))
}
