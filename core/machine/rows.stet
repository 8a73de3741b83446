// Chooses the row that applies to each state and symbol.

part of machine

fn rows_by_state(rows: [Row], names: Names) -> List<[Size; 256]> fails TableError {
  proved require every row in rows { names.states.has(row.from) }
  proved require every name in names.states.keys() { has_state(rows, name) }
  claim succeeds
    == ((every name in names.states.keys() { has_row_for_every_symbol(rows, name) })
      and every index in 0..rows.size { is_used(rows, index) })

  claim if fails fault { rows_have_fault(rows, fault) }
  claim if succeeds { result.size == names.states.size }
  claim if succeeds {
    every state, name in names.states.keys() { are_first_rows(result[state], rows, name) }
  }

  states = names.states.keys()
  var rows_from = List.filled(states.size, List<Size>())
  for index, row in rows {
    invariant every state, name in states { are_rows_from(rows_from[state], rows[..index], name) }

    rows_from[names.state(row.from)].push(index)
  }

  List.filled_by(states.size, state => choose_rows(states[state], rows, rows_from[state]))
}

// Whether these are the indexes of just this state's rows, in order.
spec fn are_rows_from(indexes: [Size], rows: [Row], state: Str) -> Bool {
  (every index in indexes { index < rows.size and rows[index].from == state })
    and (every index, row in rows { row.from != state or indexes.has(index) })
    and every j in 0..indexes.size {
      every i in 0..j { indexes[i] < indexes[j] }
    }
}

// For each symbol, finds the first of one state's rows that matches it.
fn choose_rows(state: Str, rows: [Row], candidates: [Size]) -> [Size; 256] fails TableError {
  proved require are_rows_from(candidates, rows, state), has_state(rows, state)
  claim succeeds
    == (has_row_for_every_symbol(rows, state) and every row in candidates { is_used(rows, row) })
  claim if fails fault { rows_have_fault(rows, fault) }
  claim if succeeds {
    every row in result { row < rows.size }
  }

  claim if succeeds { are_first_rows(result, rows, state) }

  var chosen: [Size; 256] = [0; 256]
  for code in 0..256 {
    symbol = u8(code)
    first = candidates.first_where(row => rows[row].on.has(symbol))
    prove (first is none) == (first_row(rows, state, symbol) is none)
    chosen[code] = first else fail :no_row(state, symbol)
  }

  prove are_first_rows(chosen, rows, state)

  if candidates.first_where(row => not chosen.has(row)) is some(row) { fail :unused_row(row) }
  chosen
}
