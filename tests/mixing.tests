// Summaries that were made with different tables are never mixed, however alike the tables are.

import bytes
import chunkcount { Action, Ending, Machine, Range, Row, Summary, Table, Tally }
import json
import ./samples { outages_on }
import ./tallies { final_results }

const first_row = Row { from: "a", on: :one_of([1, 2]), to: "b", actions: [:add("x", 1)] }
const ending = Ending { state: "a", actions: [:add("x", 1)] }

fn with_first_rows(rows: List<Row>) -> Table {
  Table {
    start: "a",
    counters: ["x", "y"],
    spans: ["x", "y"],
    rows: rows + [Row { from: "a", on: :other, to: "a" }, Row { from: "b", on: :other, to: "b" }],
    endings: [ending],
  }
}

// Every part of a table is all that differs between some two of these. They have the same numbers
// of states, counters and spans, so only the digest tells them apart.
fn look_alikes() -> List<Table> {
  base = with_first_rows([first_row])
  second_row = Row { from: "a", on: :one_of([2, 3]), to: "a" }
  opening = Ending { state: "a", actions: [:open("x")] }
  discarding = Ending { state: "a", actions: [:discard("x")] }
  var tables: List<Table> = [
    base,
    Table { ..base, start: "b" },
    Table { ..base, counters: ["y", "x"] },
    Table { ..base, counters: ["x", "z"] },
    Table { ..base, spans: ["y", "x"] },
    Table { ..base, spans: ["x", "z"] },
    Table { ..base, endings: [] },
    Table { ..base, endings: [Ending { ..ending, state: "b" }] },
    Table { ..base, endings: [ending, ending] },
    Table { ..base, endings: [opening, discarding] },
    Table { ..base, endings: [discarding, opening] },
    with_first_rows([Row { ..first_row, to: "a" }]),
    with_first_rows([Row { ..first_row, on: :one_of([1, 3]) }]),
    with_first_rows([Row { ..first_row, on: :between(1, 3) }]),
    with_first_rows([Row { ..first_row, on: :between(2, 3) }]),
    with_first_rows([Row { ..first_row, on: :between(1, 4) }]),
    // These two aren't UTF-8, so they could be confused if they were hashed as text.
    with_first_rows([Row { ..first_row, on: :one_of([0xfe]) }]),
    with_first_rows([Row { ..first_row, on: :one_of([0xff]) }]),
    with_first_rows([first_row, second_row]),
    with_first_rows([second_row, first_row]),
    with_first_rows([first_row, Row { ..second_row, from: "b" }]),
  ]

  other_actions: List<List<Action>> = [
    [],
    [:add("y", 1)],
    [:add("x", 1), :add("x", 1)],
    // These two amounts are the same float.
    [:add("x", Int.max_value())],
    [:add("x", Int.max_value() - 1)],
    [:open("x")],
    [:open("y")],
    [:open_after("x")],
    [:close("x")],
    [:close_after("x")],
    [:discard("x")],
    [:open("x"), :close("x")],
    [:close("x"), :open("x")],
  ]

  for actions in other_actions {
    tables.push(with_first_rows([Row { ..first_row, actions }]))
    tables.push(Table { ..base, endings: [Ending { ..ending, actions }] })
  }

  tables
}

test "summaries of tables that differ in any one part are never mixed" {
  var machines = List<Machine>()
  for source in look_alikes() { machines.push(Machine(source)) }

  for index, ours in machines {
    var tally = Tally(ours, 2)
    for theirs in machines[..index] {
      for foreign in [Summary.of(theirs, 1, [1]), Summary.of(theirs, 1, [])] {
        expect Summary.of(ours, 0, [1]).join(foreign) fails :other_machine
        expect foreign.join(Summary.of(ours, 0, [1])) fails :other_machine
        expect tally.add(foreign) fails :other_machine
      }
    }
  }
}

test "a summary that was joined and sent is accepted by just the table that made it" {
  tables = look_alikes()
  maker = each(0, tables.size - 1)
  machine = Machine(tables[maker])
  sent = Summary.of(machine, 0, [1]).join(Summary.of(machine, 1, [2]))
  received = each(
    json.decode<Summary>(json.encode(sent)),
    bytes.try_decode<Summary>(bytes.encode(sent)) else panic("it reads back"),
  )

  for index, source in tables {
    var tally = Tally(Machine(source), 2)
    if index == maker {
      expect tally.add(received) succeeds
    } else {
      expect tally.add(received) fails :other_machine
    }
  }
}

test "the order and repeats in a `one_of` make another table" {
  var tally = Tally(Machine(outages_on("xy")), 4)
  other = Machine(each(outages_on("yx"), outages_on("xyy")))
  expect tally.add(Summary.of(other, 0, "xy.y")) fails :other_machine
  expect "{tally.missing()}" == "[0..4]"

  tally.add(Summary.of(Machine(outages_on("xy")), 0, "xy.y"))
  results = final_results(tally)
  expect results.totals["outages"] == 2 and results.longest["outage"] == Range { start: 0, end: 2 }
}
