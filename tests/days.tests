// Adds up days that carry their state over, as README.md says to.

import chunkcount { Bounds, Ending, Table, Tally }
import ./samples { word_ends }
import ./tallies { final_results, whole_tally }

// A tally for each day, which starts where the day before ended.
fn carried(source: Table, days: [Str]) -> List<Tally> {
  var tallies = List<Tally>(), state = source.start
  for day in days {
    tally = whole_tally(source, day, from: state)
    state = final_results(tally).state
    tallies.push(tally)
  }

  tallies
}

fn words_before_endings(tally: Tally) -> i128 {
  totals = tally.totals_before_endings() else panic("the report is final")
  totals["words"]
}

test "a word that crosses midnight is counted once" {
  days = carried(word_ends(), ["hel", "", "lo ", "you"])
  totals = days.map(day => final_results(day).totals["words"])
  before_endings = days.map(words_before_endings)
  expect totals == [1, 1, 1, 1] and before_endings == [0, 0, 1, 0]
  expect before_endings[..3].sum() + totals[3] == 2
}

test "a total before the endings leaves out every one of them" {
  var source = word_ends()
  source.endings.push(Ending { state: "word", actions: [:add("words", -5)] })
  tally = carried(source, ["a b c"])[0]
  expect words_before_endings(tally) == 2
  expect final_results(tally).totals["words"] == -2
  expect tally.outlook().totals["words"] == Bounds { least: -2, most: -2 }
}

test "a total before the endings can be larger than an Int" {
  var source = word_ends()
  source.rows[2].actions = [:add("words", Int.max_value())]
  expect words_before_endings(carried(source, ["a b c"])[0]) == 2 * i128(Int.max_value())
}
