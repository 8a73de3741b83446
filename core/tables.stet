// How a user describes a counting state machine.

import json { Json }

pub data Table is Json {
  // The state before the stream's first symbol, unless its tally names another.
  start: Text,
  // The names that actions may use. Listing them lets a misspelled one be refused.
  counters: List<Text> = [],
  spans: List<Text> = [],
  // The first row that matches wins, and each state needs a row for every symbol.
  rows: List<Row>,
  endings: List<Ending> = [],
}

pub proof fn table_reads_back(source: Table) {
  claim json.try_decode<Table>(json.encode(source)) == source
}

// In the state `from`, a symbol that's in `on` runs the actions and leads to the state `to`.
pub data Row { from: Text, on: Symbols, to: Text, actions: List<Action> = [] }

// What to do if the stream ends in this state. Any span that's open after that is closed.
//
// Its JSON is hashed by digest.stet, and must never change, or earlier summaries would be refused.
pub data Ending { state: Text, actions: List<Action> }

// `between` includes both of its ends, and `other` is whatever the state's earlier rows left.
pub type Symbols = one_of(List<u8>) | between(u8, u8) | other

// JSON has a List<u8> in base64, which can't be told from letters such as "ACGT". It has a list of
// a refined u8 as numbers.
pub type SymbolNumber = u8 where 0 <= it <= 255
pub type WrittenSymbols = one_of(List<SymbolNumber>) | between(u8, u8) | other

pub Symbols is StandIn {
  fn stand_in(self) -> WrittenSymbols {
    match self {
      :one_of(symbols) => :one_of(symbols.map(symbol => SymbolNumber(symbol)))
      :between(low, high) => :between(low, high)
      :other => :other
    }
  }

  fn from_stand_in(take written: WrittenSymbols) -> Symbols? {
    match written {
      :one_of(numbers) => :one_of(numbers.map(number => u8(number)))
      :between(low, high) => :between(low, high)
      :other => :other
    }
  }
}

// `open` and `close` act just before the symbol, so it's the first one in the span or the first one
// outside it. `discard` drops an open span there, without counting it. `open_after` and
// `close_after` act just after the symbol, and so they run last, wherever they're listed.
//
// Opening a span that's open does nothing, and nor does closing or discarding one that isn't.
//
// Its JSON is hashed by digest.stet, and must never change, or earlier summaries would be refused.
// A new case can be added, but none can be renamed or given other values.
pub type Action =
  | add(Text, Int)
  | open(Text)
  | close(Text)
  | discard(Text)
  | open_after(Text)
  | close_after(Text)

// Each of these would leave a count undefined, or is likely to be a slip that makes it wrong.
pub type TableError =
  | unknown_state(Text)
  | unknown_counter(Text)
  | unknown_span(Text)
  | repeated_name(Text)
  | no_row(Text, u8)
  | unused_row(Size)
  | amount_too_large(Text)

pub TableError is Shown {
  fn text(self) -> Text {
    match self {
      :unknown_state(name) => "the state \"{name}\" has no rows"
      :unknown_counter(name) => "\"{name}\" isn't one of the table's counters"
      :unknown_span(name) => "\"{name}\" isn't one of the table's spans"
      :repeated_name(name) => "the name \"{name}\" is listed twice"
      :no_row(state, symbol) => "the state \"{state}\" has no row for the symbol {symbol}"
      :unused_row(index) => "rows[{index}] is never the first to match a symbol"
      :amount_too_large(name) => "what one step adds to \"{name}\" doesn't fit in an Int"
    }
  }
}

internal fn Symbols.has(self, symbol: u8) -> Bool {
  match self {
    :one_of(symbols) => symbols.has(symbol)
    :between(low, high) => low <= symbol <= high
    :other => true
  }
}
