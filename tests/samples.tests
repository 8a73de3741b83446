// Tables that several tests use.

import chunkcount { Ending, Row, Table }

pub fn words() -> Table {
  Table {
    start: "gap",
    counters: ["words"],
    spans: ["word"],
    rows: [
      Row { from: "gap", on: :one_of([' ']), to: "gap" },
      Row { from: "gap", on: :other, to: "word", actions: [:add("words", 1), :open("word")] },
      Row { from: "word", on: :one_of([' ']), to: "gap", actions: [:close("word")] },
      Row { from: "word", on: :other, to: "word" },
    ],
  }
}

// This machine's two states never lead to the same one. Its span leaves out the quote marks.
pub fn quotes() -> Table {
  Table {
    start: "outside",
    counters: ["quotes", "unclosed"],
    spans: ["quote"],
    rows: [
      Row { from: "outside", on: :one_of(['"']), to: "inside", actions: [:open_after("quote")] },
      Row { from: "outside", on: :other, to: "outside" },
      Row {
        from: "inside",
        on: :one_of(['"']),
        to: "outside",
        actions: [:close("quote"), :add("quotes", 1)],
      },
      Row { from: "inside", on: :other, to: "inside" },
    ],
    endings: [Ending { state: "inside", actions: [:discard("quote"), :add("unclosed", 1)] }],
  }
}

// README.md's table, in which "x" is a failed check.
pub fn outages() -> Table {
  Table {
    start: "up",
    counters: ["outages"],
    spans: ["outage"],
    rows: [
      Row {
        from: "up",
        on: :one_of("x"),
        to: "down",
        actions: [:add("outages", 1), :open("outage")],
      },
      Row { from: "up", on: :other, to: "up" },
      Row { from: "down", on: :one_of("x"), to: "down" },
      Row { from: "down", on: :other, to: "up", actions: [:close("outage")] },
    ],
  }
}
