// A state's several endings run as one list of actions.

import chunkcount { Action, Ending, Machine, Range, Results, Table }
import ./model { one_pass }
import ./samples
import ./tallies { final_results, whole_tally }

const text = "a three"

fn in_word(actions: List<Action>) -> Ending { Ending { state: "word", actions } }

// Counts the words of the text, which ends in the state "word" with its longest span still open.
fn results_with(endings: List<Ending>) -> Results {
  source = Table { ..samples.words(), endings }
  results = final_results(whole_tally(source, text))
  expect results == one_pass(source, text, is_whole: true)
  results
}

test "all of the last state's endings run, and no other state's" {
  results = results_with([
    in_word([:add("words", 10)]),
    Ending { state: "gap", actions: [:add("words", 100), :discard("word")] },
    in_word([:add("words", 1000)]),
    in_word([:add("words", 1000)]),
  ])

  expect results.totals["words"] == 2012
  expect results.longest["word"] == Range { start: 2, end: 7 }
}

test "a state's endings run in the order that they're listed" {
  (close, discard) = (in_word([:close("word")]), in_word([:discard("word")]))
  expect results_with([close, discard]).longest["word"] == Range { start: 2, end: 7 }
  expect results_with([discard, close]).longest["word"] == Range { start: 0, end: 1 }
}

test "an `_after` action runs last, even if it's in an earlier ending" {
  results = results_with([in_word([:close_after("word")]), in_word([:discard("word")])])
  expect results.longest["word"] == Range { start: 0, end: 1 }
}

test "what a state's endings add has to fit in an Int together" {
  endings = [in_word([:add("words", Int.max_value())]), in_word([:add("words", 1)])]
  expect Machine(Table { ..samples.words(), endings }) fails :amount_too_large("words")
}
