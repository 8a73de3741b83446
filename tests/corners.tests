// Spans, symbols and positions at the edges of what's allowed, worked out by hand.

import chunkcount { Bounds, CertainSpan, Range, Row, Summary, Table }
import ./samples { outages }
import ./tallies { empty_tally, final_results, partial_report, whole_tally }

test "a span of size 0 counts, and a close with no open doesn't" {
  source = Table {
    start: "only",
    spans: ["inside"],
    rows: [
      Row { from: "only", on: :one_of("("), to: "only", actions: [:open_after("inside")] },
      Row { from: "only", on: :one_of(")"), to: "only", actions: [:close("inside")] },
      Row { from: "only", on: :other, to: "only" },
    ],
  }

  expect final_results(whole_tally(source, "a()()")).longest["inside"] == Range { start: 2, end: 2 }
  expect final_results(whole_tally(source, "ab(")).longest["inside"] == Range { start: 3, end: 3 }
  expect final_results(whole_tally(source, "ab)")).longest["inside"] is none
}

test "`one_of` takes each byte of a character by itself" {
  source = Table {
    start: "only",
    counters: ["n"],
    rows: [
      Row { from: "only", on: :one_of("é"), to: "only", actions: [:add("n", 1)] },
      Row { from: "only", on: :other, to: "only" },
    ],
  }

  expect final_results(whole_tally(source, "éè")).totals["n"] == 3
}

test "the longest stream that there can be has a partial report and an outlook" {
  end = Int.max_value()
  var tally = empty_tally(outages(), end)
  tally.add(Summary.of(tally.machine, 0, ".x."))
  tally.add(Summary.of(tally.machine, end - 2, "xx"))

  partial = partial_report(tally)
  expect partial.counted == 3 and partial.missing == [Range { start: 3, end: end - 2 }]
  expect partial.so_far.totals["outages"] == 1
  expect partial.so_far.longest["outage"] == Range { start: 1, end: 2 }
  expect not tally.is_complete() and tally.totals_before_endings() is none

  outlook = tally.outlook()
  expect outlook.arrived == 5 and outlook.totals["outages"] == Bounds { least: 1, most: 2 }
  expect outlook.longest["outage"] == CertainSpan { size: 2, within: Range { start: end - 2, end } }
}
