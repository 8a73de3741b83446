// Adds up days that carry their state over, as README.md says to.

import chunkcount { Ending, Machine, Results, Row, Summary, Table, Tally }

// Counts a word at the space after it, and the last one in an ending.
fn words() -> Table {
  Table {
    start: "gap",
    counters: ["words"],
    rows: [
      Row { from: "gap", on: :one_of(" "), to: "gap" },
      Row { from: "gap", on: :other, to: "word" },
      Row { from: "word", on: :one_of(" "), to: "gap", actions: [:add("words", 1)] },
      Row { from: "word", on: :other, to: "word" },
    ],
    endings: [Ending { state: "word", actions: [:add("words", 1)] }],
  }
}

fn final_results(tally: Tally) -> Results {
  :final(results) = tally.report() else panic("nothing is missing")
  results
}

// A tally for each day, which starts where the day before ended.
fn carried(source: Table, days: [Str]) -> List<Tally> {
  machine = Machine(source)
  var tallies = List<Tally>(), state = source.start
  for day in days {
    var tally = Tally.starting_in(machine, state, day.size)
    tally.add(Summary.of(machine, 0, day))
    state = final_results(tally).state
    tallies.push(tally)
  }

  tallies
}

test "a word that crosses midnight is counted once" {
  days = carried(words(), ["hel", "", "lo ", "you"])
  totals = days.map(day => final_results(day).totals["words"])
  expect totals == [1, 1, 1, 1]
  expect totals.sum() == 2
}
