// Adds up days that carry their state over, as README.md says to.

import chunkcount { Bounds, Ending, Machine, Table, Tally }
import random
import ./generators { any_chunks, any_stream, any_table, watch_arrivals }
import ./model { one_pass }
import ./samples { word_ends }
import ./tallies { final_results, whole_tally }

// A tally for each day, which starts where the day before ended.
fn carried(source: Table, days: [Str]) -> List<Tally> {
  var tallies = List<Tally>(), state = source.start
  for day in days {
    tally = whole_tally(source, day, from: state)
    state = final_results(tally).state
    tallies.push(tally)
  }

  tallies
}

fn words_before_endings(tally: Tally) -> i128 {
  totals = tally.totals_before_endings() else panic("the report is final")
  totals["words"]
}

test "a word that crosses midnight is counted once" {
  days = carried(word_ends(), ["hel", "", "lo ", "you"])
  totals = days.map(day => final_results(day).totals["words"])
  before_endings = days.map(words_before_endings)
  expect totals == [1, 1, 1, 1] and before_endings == [0, 0, 1, 0]
  expect before_endings[..3].sum() + totals[3] == 2
}

test "an empty last day runs the ending for the word that the day before left open" {
  days = carried(word_ends(), ["a b", ""])
  totals = days.map(day => final_results(day).totals["words"])
  before_endings = days.map(words_before_endings)
  expect totals == [2, 1] and before_endings == [1, 0]
  expect before_endings[0] + totals[1] == 2
}

test "a total before the endings leaves out every one of them" {
  var source = word_ends()
  source.endings.push(Ending { state: "word", actions: [:add("words", -5)] })
  tally = carried(source, ["a b c"])[0]
  expect words_before_endings(tally) == 2
  expect final_results(tally).totals["words"] == -2
  expect tally.outlook().totals["words"] == Bounds { least: -2, most: -2 }
}

test "a total before the endings can be larger than an Int" {
  var source = word_ends()
  source.rows[2].actions = [:add("words", Int.max_value())]
  expect words_before_endings(carried(source, ["a b c"])[0]) == 2 * i128(Int.max_value())
}

test "days that carry their state on add up to one long pass" (seed: u64) {
  var rng = random.new(seed)
  source = any_table(edit rng)
  machine = Machine(source)
  days = List.filled_by(1 + rng.below(4), _ => any_stream(edit rng))
  var state = source.start, totals = Map.of(source.counters, name => (name, i128(0)))
  for index, day in days {
    var tally = Tally.starting_in(machine, state, day.size)
    for chunk in any_chunks(edit rng, machine, day) { tally.add(chunk) }
    results = final_results(tally)
    before_endings = tally.totals_before_endings() else panic("the report is final")
    added = if index == days.size - 1 { results.totals } else { before_endings }
    for name, total in added { totals[name] += total }
    state = results.state
  }

  whole = one_pass(source, days.flat_map(day => copy day), is_whole: true)
  expect totals == whole.totals and state == whole.state
}

test "the totals before the endings are the plain pass's, once the report is final" (seed: u64) {
  var rng = random.new(seed)
  source = any_table(edit rng)
  stream = any_stream(edit rng)
  watch_arrivals(edit rng, source, stream, (tally, has_arrived) => {
    if tally.length is none or has_arrived.has(false) {
      expect tally.totals_before_endings() is none
    } else {
      expect tally.totals_before_endings() == one_pass(source, stream, is_whole: false).totals
    }
  })
}
