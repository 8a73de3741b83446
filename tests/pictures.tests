// Helpers for examples that are worked out by hand. In a picture of a stream, "?" is a symbol that
// hasn't arrived.

import chunkcount { Ending, Outlook, Row, Summary, Table, Tally }

// Its span takes in both quote marks, which are written "q".
pub fn quotes() -> Table {
  Table {
    start: "out",
    counters: ["quotes", "unclosed"],
    spans: ["quote"],
    rows: [
      Row { from: "out", on: :one_of("q"), to: "in", actions: [:open("quote")] },
      Row { from: "out", on: :other, to: "out" },
      Row {
        from: "in",
        on: :one_of("q"),
        to: "out",
        actions: [:add("quotes", 1), :close_after("quote")],
      },
      Row { from: "in", on: :other, to: "in" },
    ],
    endings: [Ending { state: "in", actions: [:add("unclosed", 1), :discard("quote")] }],
  }
}

pub fn balance(on: Int = 2, off: Int = -1) -> Table {
  Table {
    start: "new",
    counters: ["n"],
    rows: [
      Row { from: "new", on: :other, to: "on", actions: [:add("n", 100)] },
      Row { from: "on", on: :one_of("t"), to: "off" },
      Row { from: "on", on: :other, to: "on", actions: [:add("n", on)] },
      Row { from: "off", on: :one_of("t"), to: "on" },
      Row { from: "off", on: :other, to: "off", actions: [:add("n", off)] },
    ],
  }
}

// Each symbol arrives as a chunk of its own.
pub fn add_picture(edit tally: Tally, picture: Str) {
  for at, symbol in picture.bytes {
    if symbol != '?' { tally.add(Summary.of(tally.machine, at, [symbol])) }
  }
}

pub fn described(outlook: Outlook) -> Text {
  var text = "{outlook.arrived} arrived"
  for name, bounds in outlook.totals { text += ", {name} {bounds.least} to {bounds.most}" }
  for name, longest in outlook.longest {
    text += match longest {
      some(span) => ", {name} {span.size} within {span.within}"
      none => ", no {name}"
    }
  }

  text
}
