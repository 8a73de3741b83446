// Gives the text that's hashed to tell one table from another.
//
// Every summary that has been sent holds that hash, so this text must never change. It's a table's
// JSON, except that each `one_of` is in base64. `Action` and `Ending` are borrowed from
// tables.stet, so their JSON is part of it too. tests/sending.tests pins a hash that covers every
// kind of part.

import json { Json }
import ./tables { Action, Ending, Row, Table }

data HashedTable is Json {
  start: Text,
  counters: List<Text>,
  spans: List<Text>,
  rows: List<HashedRow>,
  endings: List<Ending>,
}

data HashedRow { from: Text, on: HashedSymbols, to: Text, actions: List<Action> }
type HashedSymbols = one_of(List<u8>) | between(u8, u8) | other

internal fn hashed_text(source: Table) -> Text { json.encode(HashedTable.of(source)) }

// The text holds the whole table, so only a collision in SHA-256 could give two different tables
// one signature.
pub proof fn hashed_text_loses_nothing(ours: Table, theirs: Table) {
  claim if hashed_text(ours) == hashed_text(theirs) {
    json.try_decode<HashedTable>(hashed_text(ours)) == HashedTable.of(theirs) and ours == theirs
  }
}

fn HashedTable.of(source: Table) -> HashedTable {
  Table { start, counters, spans, rows, endings } = source
  HashedTable { start, counters, spans, rows: rows.map(HashedRow.of), endings }
}

fn HashedRow.of(row: Row) -> HashedRow {
  on: HashedSymbols = match row.on {
    :one_of(symbols) => :one_of(symbols)
    :between(low, high) => :between(low, high)
    :other => :other
  }

  HashedRow { from: row.from, on, to: row.to, actions: row.actions }
}
