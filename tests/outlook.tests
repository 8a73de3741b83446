// Outlooks that were worked out by hand. In a picture, "?" is a symbol that hasn't arrived.

import chunkcount { Bounds, Ending, Range, Row, Summary, Table }
import ./samples { balance, outages, q_quotes }
import ./tallies { described, tally_of }

fn outlook_of(source: Table, picture: Str, has_length: Bool = true) -> Text {
  described(tally_of(source, picture, has_length).outlook())
}

test "an outlook sees past the gap at which a report stops" {
  tally = tally_of(outages(), ".x.??.xxx.x.")
  expect described(tally.outlook()) == "10 arrived, outages 3 to 3, outage 3 within 6..9"
  expect tally.report() is :partial(partial)
    and partial.counted == 3
    and partial.so_far.totals["outages"] == 1
}

test "a run may have begun in a gap, until the gap is filled" {
  var tally = tally_of(outages(), ".x.??xxxx.x.")
  expect described(tally.outlook()) == "10 arrived, outages 2 to 3, outage 4 within 5..9"
  tally.add(Summary.of(tally.machine, 3, ".x"))
  expect described(tally.outlook()) == "12 arrived, outages 3 to 3, outage 5 within 4..9"
  expect tally.report() is :final(results)
    and results.totals["outages"] == 3
    and results.longest["outage"] == Range { start: 4, end: 9 }
}

test "an ongoing outage counts as far as it has gone" {
  tally = tally_of(outages(), ".x.xxxxx", has_length: false)
  expect described(tally.outlook()) == "8 arrived, outages 2 to 2, outage 5 within 3..8"
  expect tally.report() is :partial(partial)
    and partial.so_far.longest["outage"] == Range { start: 1, end: 2 }
}

test "the largest offer wins, and the earliest stretch wins a tie" {
  expect outlook_of(outages(), "??xx.??.xx") == "6 arrived, outages 1 to 2, outage 2 within 2..4"
  expect outlook_of(outages(), "??xx.??xxx") == "6 arrived, outages 0 to 2, outage 3 within 7..10"
}

test "the earliest span wins a tie in a reading, also against one that's still open" {
  expect outlook_of(outages(), "?xx.xx.xx?") == "8 arrived, outages 2 to 3, outage 2 within 1..3"
}

test "a stretch offers nothing if any of its readings has no span" {
  expect outlook_of(outages(), "?..") == "2 arrived, outages 0 to 0, no outage"
  expect outlook_of(q_quotes(), "?aaq?") == "3 arrived, quotes 0 to 1, unclosed 0 to 0, no quote"
}

test "an outlook is empty until something arrives" {
  expect outlook_of(outages(), each("????", ""), each(true, false))
    == "0 arrived, outages 0 to 0, no outage"
}

test "each reading runs its own ending, if the stretch reaches the known end" {
  expect outlook_of(q_quotes(), "??aqaaaqaq")
    == "8 arrived, quotes 1 to 2, unclosed 0 to 1, quote 3 within 3..10"
  expect outlook_of(q_quotes(), "??aqaaaqaq", has_length: false)
    == "8 arrived, quotes 1 to 2, unclosed 0 to 0, quote 3 within 3..10"
  expect outlook_of(q_quotes(), "??aqaaaqaq?")
    == "8 arrived, quotes 1 to 2, unclosed 0 to 0, quote 3 within 3..10"
}

test "an open span doesn't count if it may be discarded" {
  expect outlook_of(q_quotes(), "qaaaa", has_length: false)
    == "5 arrived, quotes 0 to 0, unclosed 0 to 0, no quote"
}

test "any discard of its name rules out an open span, but not one that the stream's end closes" {
  var source = outages()
  source.spans.push("other")
  source.rows.push(Row { from: "unreached", on: :other, to: "up", actions: [:discard("other")] })
  expect outlook_of(source, "?xx?") == "2 arrived, outages 0 to 1, outage 2 within 1..3, no other"

  source.rows[4].actions = [:discard("outage")]
  expect outlook_of(source, "?xx?") == "2 arrived, outages 0 to 1, no outage, no other"
  expect outlook_of(source, "?xx") == "2 arrived, outages 0 to 1, outage 2 within 1..3, no other"
}

test "a state that's reached with the span both open and shut is read both ways" {
  source = Table {
    start: "only",
    spans: ["run"],
    rows: [
      Row { from: "only", on: :one_of("("), to: "only", actions: [:open("run")] },
      Row { from: "only", on: :one_of(")"), to: "only", actions: [:close("run")] },
      Row { from: "only", on: :other, to: "only" },
    ],
  }

  expect outlook_of(source, "?...)") == "4 arrived, no run"
  expect outlook_of(source, "?..(.)") == "5 arrived, run 2 within 1..5"
}

test "a span of size 0 can be certain" {
  source = Table {
    start: "only",
    spans: ["gap"],
    rows: [
      Row { from: "only", on: :other, to: "only", actions: [:open_after("gap"), :close("gap")] },
    ],
    endings: [Ending { state: "only", actions: [:discard("gap")] }],
  }

  expect outlook_of(source, "??a?") == "1 arrived, gap 0 within 2..2"
}

test "a length of 0 is one empty stretch, whose ending runs" {
  source = Table { ..balance(), endings: [Ending { state: "new", actions: [:add("n", 7)] }] }
  expect outlook_of(source, "") == "0 arrived, n 7 to 7"
  expect outlook_of(source, "", has_length: false) == "0 arrived, n 0 to 0"
  expect outlook_of(source, "?") == "0 arrived, n 0 to 0"
}

test "amounts may be negative, and a state that nothing leads back to is only read at the start" {
  expect outlook_of(balance(), "aa?aaa?taa") == "8 arrived, n 97 to 112"
}

test "the sums are exact, even where they're too large for an Int" {
  (least, most) = (Int.min_value(), Int.max_value())
  expect tally_of(balance(on: most, off: least), "?aa?aaa").outlook().totals["n"]
    == Bounds { least: 5 * i128(least), most: 5 * i128(most) }
}
