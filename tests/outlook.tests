// Outlooks that were worked out by hand. In a picture, "?" is a symbol that hasn't arrived.

import chunkcount { Bounds, Ending, Machine, Outlook, Row, Summary, Table, Tally }
import ./samples { outages }

// Its span takes in both quote marks, which are written "q".
fn quotes() -> Table {
  Table {
    start: "out",
    counters: ["quotes", "unclosed"],
    spans: ["quote"],
    rows: [
      Row { from: "out", on: :one_of("q"), to: "in", actions: [:open("quote")] },
      Row { from: "out", on: :other, to: "out" },
      Row {
        from: "in",
        on: :one_of("q"),
        to: "out",
        actions: [:add("quotes", 1), :close_after("quote")],
      },
      Row { from: "in", on: :other, to: "in" },
    ],
    endings: [Ending { state: "in", actions: [:add("unclosed", 1), :discard("quote")] }],
  }
}

fn balance(on: Int = 2, off: Int = -1) -> Table {
  Table {
    start: "new",
    counters: ["n"],
    rows: [
      Row { from: "new", on: :other, to: "on", actions: [:add("n", 100)] },
      Row { from: "on", on: :one_of("t"), to: "off" },
      Row { from: "on", on: :other, to: "on", actions: [:add("n", on)] },
      Row { from: "off", on: :one_of("t"), to: "on" },
      Row { from: "off", on: :other, to: "off", actions: [:add("n", off)] },
    ],
  }
}

// Each symbol arrives as a chunk of its own.
fn tally_of(source: Table, picture: Str, has_length: Bool = true) -> Tally {
  var tally = Tally(Machine(source))
  if has_length { tally.set_length(picture.size) }
  for at, symbol in picture.bytes {
    if symbol != '?' { tally.add(Summary.of(tally.machine, at, [symbol])) }
  }

  tally
}

fn described(outlook: Outlook) -> Text {
  var text = "{outlook.arrived} arrived"
  for name, bounds in outlook.totals { text += ", {name} {bounds.least} to {bounds.most}" }
  text
}

fn outlook_of(source: Table, picture: Str, has_length: Bool = true) -> Text {
  described(tally_of(source, picture, has_length).outlook())
}

test "an outlook sees past the gap at which a report stops" {
  tally = tally_of(outages(), ".x.??.xxx.x.")
  expect described(tally.outlook()) == "10 arrived, outages 3 to 3"
  expect tally.report() is :partial(partial)
    and partial.counted == 3
    and partial.so_far.totals["outages"] == 1
}

test "a run may have begun in a gap, until the gap is filled" {
  var tally = tally_of(outages(), ".x.??xxxx.x.")
  expect described(tally.outlook()) == "10 arrived, outages 2 to 3"
  tally.add(Summary.of(tally.machine, 3, ".x"))
  expect described(tally.outlook()) == "12 arrived, outages 3 to 3"
}

test "a stream may begin with a gap" {
  expect outlook_of(outages(), "??xx.??.xx") == "6 arrived, outages 1 to 2"
}

test "an outlook is empty until something arrives" {
  expect outlook_of(outages(), each("????", ""), each(true, false)) == "0 arrived, outages 0 to 0"
}

test "each reading runs its own ending, if the stretch reaches the known end" {
  expect outlook_of(quotes(), "??aqaaaqaq") == "8 arrived, quotes 1 to 2, unclosed 0 to 1"
  expect outlook_of(quotes(), "??aqaaaqaq", has_length: false)
    == "8 arrived, quotes 1 to 2, unclosed 0 to 0"
  expect outlook_of(quotes(), "??aqaaaqaq?") == "8 arrived, quotes 1 to 2, unclosed 0 to 0"
}

test "a length of 0 is one empty stretch, whose ending runs" {
  source = Table { ..balance(), endings: [Ending { state: "new", actions: [:add("n", 7)] }] }
  expect outlook_of(source, "") == "0 arrived, n 7 to 7"
  expect outlook_of(source, "", has_length: false) == "0 arrived, n 0 to 0"
  expect outlook_of(source, "?") == "0 arrived, n 0 to 0"
}

test "amounts may be negative, and a state that nothing leads back to is only read at the start" {
  expect outlook_of(balance(), "aa?aaa?taa") == "8 arrived, n 97 to 112"
}

test "the sums are exact, even where they're too large for an Int" {
  (least, most) = (Int.min_value(), Int.max_value())
  expect tally_of(balance(on: most, off: least), "?aa?aaa").outlook().totals["n"]
    == Bounds { least: 5 * i128(least), most: 5 * i128(most) }
}
