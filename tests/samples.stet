// The tables that the tests share. This isn't a .tests file, so that test/'s scripts can import it.

import chunkcount { Ending, Row, Table }

// Counts a word at its first letter.
pub fn words() -> Table {
  Table {
    start: "gap",
    counters: ["words"],
    spans: ["word"],
    rows: [
      Row { from: "gap", on: :one_of([' ']), to: "gap" },
      Row { from: "gap", on: :other, to: "word", actions: [:add("words", 1), :open("word")] },
      Row { from: "word", on: :one_of([' ']), to: "gap", actions: [:close("word")] },
      Row { from: "word", on: :other, to: "word" },
    ],
  }
}

// Counts a word at the space after it, and the last one in an ending.
pub fn word_ends() -> Table {
  Table {
    start: "gap",
    counters: ["words"],
    rows: [
      Row { from: "gap", on: :one_of(" "), to: "gap" },
      Row { from: "gap", on: :other, to: "word" },
      Row { from: "word", on: :one_of(" "), to: "gap", actions: [:add("words", 1)] },
      Row { from: "word", on: :other, to: "word" },
    ],
    endings: [Ending { state: "word", actions: [:add("words", 1)] }],
  }
}

// This machine's two states never lead to the same one. Its span leaves out the quote marks.
pub fn quotes() -> Table {
  Table {
    start: "outside",
    counters: ["quotes", "unclosed"],
    spans: ["quote"],
    rows: [
      Row { from: "outside", on: :one_of(['"']), to: "inside", actions: [:open_after("quote")] },
      Row { from: "outside", on: :other, to: "outside" },
      Row {
        from: "inside",
        on: :one_of(['"']),
        to: "outside",
        actions: [:close("quote"), :add("quotes", 1)],
      },
      Row { from: "inside", on: :other, to: "inside" },
    ],
    endings: [Ending { state: "inside", actions: [:discard("quote"), :add("unclosed", 1)] }],
  }
}

// Its span takes in both quote marks, which are written "q".
pub fn q_quotes() -> Table {
  Table {
    start: "out",
    counters: ["quotes", "unclosed"],
    spans: ["quote"],
    rows: [
      Row { from: "out", on: :one_of("q"), to: "in", actions: [:open("quote")] },
      Row { from: "out", on: :other, to: "out" },
      Row {
        from: "in",
        on: :one_of("q"),
        to: "out",
        actions: [:add("quotes", 1), :close_after("quote")],
      },
      Row { from: "in", on: :other, to: "in" },
    ],
    endings: [Ending { state: "in", actions: [:add("unclosed", 1), :discard("quote")] }],
  }
}

// README.md's table, in which "x" is a failed check.
pub fn outages() -> Table { outages_on("x") }

// The same, with any of these symbols for a failed check.
pub fn outages_on(failed: [u8]) -> Table {
  Table {
    start: "up",
    counters: ["outages"],
    spans: ["outage"],
    rows: [
      Row {
        from: "up",
        on: :one_of(failed),
        to: "down",
        actions: [:add("outages", 1), :open("outage")],
      },
      Row { from: "up", on: :other, to: "up" },
      Row { from: "down", on: :one_of(failed), to: "down" },
      Row { from: "down", on: :other, to: "up", actions: [:close("outage")] },
    ],
  }
}

// The first symbol adds 100. After that, "t" switches between adding `on` and `off` for the others.
pub fn balance(on: Int = 2, off: Int = -1) -> Table {
  Table {
    start: "new",
    counters: ["n"],
    rows: [
      Row { from: "new", on: :other, to: "on", actions: [:add("n", 100)] },
      Row { from: "on", on: :one_of("t"), to: "off" },
      Row { from: "on", on: :other, to: "on", actions: [:add("n", on)] },
      Row { from: "off", on: :one_of("t"), to: "on" },
      Row { from: "off", on: :other, to: "off", actions: [:add("n", off)] },
    ],
  }
}
