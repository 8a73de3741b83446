// README.md's table, for the scripts in this folder.

import chunkcount { Row, Table }

pub fn outages() -> Table {
  Table {
    start: "up",
    counters: ["outages"],
    spans: ["outage"],
    rows: [
      Row {
        from: "up",
        on: :one_of("x"),
        to: "down",
        actions: [:add("outages", 1), :open("outage")],
      },
      Row { from: "up", on: :other, to: "up" },
      Row { from: "down", on: :one_of("x"), to: "down" },
      Row { from: "down", on: :other, to: "up", actions: [:close("outage")] },
    ],
  }
}
