import bytes
import chunkcount { Bounds, CertainSpan, Ending, Machine, Range, Row, Summary, Table, Tally }
import codec
import json
import ./samples
import ./tallies { Stream }

const quoted = Stream { source: samples.quotes(), text: `say "hello there" twice` }
const length = quoted.text.size

test "summaries that were sent as bytes or JSON still join" {
  left = bytes.try_decode<Summary>(bytes.encode(quoted.chunk(0, 8))) else panic("it reads back")
  right = json.decode<Summary>(json.encode(quoted.chunk(8, length)))
  expect left.join(right) == quoted.chunk(0, length)
}

// These were written by an earlier version, for the words of "one three a" at position 100.
const sample_hex = "83c6366dcb0ef684d1032d3d5681f9ac010201582075b8220f5eec19d95a04b2d3"
  + "adb609f9265f61c38a002bd3d557ccdedd14a038a203c74aecd07ae201a1026ec5"
  + "2ad7186483bb4bfc6e36af82241ff461186d1868186e1867610301a1026ec52ad7"
  + "e083bb4bfc6e36af82241ff461186d1868186e1867610282241ff461186f1864"

const sample_json = `{"range":{"start":100,"end":111},"signature":`
  + `{"digest":"dbgiD17sGdlaBLLTrbYJ+SZfYcOKACvT1VfM3t0UoDg=","states":2,"counters":1,"spans":1},`
  + `"effects":[{"state":1,"counts":["3"],"tracks":[{"first_open":100,`
  + `"rest":{"first_close":103,"longest":{"start":104,"end":109},"last_open":110}}]},`
  + `{"state":1,"counts":["2"],"tracks":[{`
  + `"rest":{"first_close":103,"longest":{"start":104,"end":109},"last_open":110}}]}]}`

test "what an earlier version sent is still the same table's summary" {
  summary = Summary.of(Machine(samples.words()), 100, "one three a")
  expect json.decode<Summary>(sample_json) == summary
  expect codec.from_hex(sample_hex) is some(sent) and bytes.try_decode<Summary>(sent) == summary
}

test "what an earlier version sent serves for an outlook" {
  var tally = Tally(Machine(samples.words()))
  tally.add(json.decode<Summary>(sample_json))
  outlook = tally.outlook()
  expect outlook.arrived == 11 and outlook.totals["words"] == Bounds { least: 2, most: 3 }
  expect outlook.longest["word"] == CertainSpan { size: 5, within: Range { start: 104, end: 109 } }
}

test "what an earlier version sent serves a tally that names its starting state" {
  machine = Machine(samples.words())
  var tally = Tally.starting_in(machine, "word", 111)
  tally.add(json.decode<Summary>(sample_json))
  tally.add(Summary.of(machine, 0, "a".repeat(100)))
  expect tally.report() is :final(results)
    and results.totals["words"] == 2
    and results.longest["word"] == Range { start: 104, end: 109 }
}

// An earlier version gave this digest, and a summary only serves a table that has the same one.
test "a table with every kind of part keeps its digest" {
  source = Table {
    start: "é\"",
    counters: ["n"],
    spans: ["s"],
    rows: [
      Row {
        from: "é\"",
        on: :one_of([255, 254, 0, 255]),
        to: "b",
        actions: [:add("n", Int.min_value()), :open("s"), :close_after("s")],
      },
      Row { from: "é\"", on: :between(0, 255), to: "b", actions: [:close("s"), :open_after("s")] },
      Row { from: "b", on: :other, to: "b" },
    ],
    endings: [Ending { state: "b", actions: [:discard("s")] }],
  }

  sent = json.parse(json.encode(Summary.of(Machine(source), 0, "")))
  expect sent.at("signature").at("digest").text() == "IkVihVMQPgfqd1J5k9Dif5GW59E7NENlJQ4aPJIFV3E="
}

// No test could read this many symbols, so the summary of a few is stretched.
test "an outlook takes in a chunk that reaches the last position there is" {
  end = Int.max_value()
  var tally = Tally(Machine(samples.words()), end)
  tally.add(json.decode<Summary>(sample_json.replace(`"end":111`, "\"end\":{end}")))
  outlook = tally.outlook()
  expect outlook.arrived == end - 100
  expect outlook.longest["word"]
    == CertainSpan { size: end - 110, within: Range { start: 110, end } }
}

test "a summary that couldn't be joined safely isn't read" {
  sent = json.encode(quoted.chunk(0, 8))
  (good, bad) = each(
    (`"state":1`, `"state":2`),
    (`"start":0`, `"start":9`),
    (`"states":2`, `"states":3`),
    (`"spans":1`, `"spans":2`),
    (`"counts":["0",`, `"counts":["-170141183460469231731687303715884105728",`),
    (`"counts":["0","0"]`, `"counts":["0"]`),
    (`"counts":["0",`, `"counts":["170141183460469231731687303715884105727",`),
  )

  expect sent.contains(good)
  expect json.try_decode<Summary>(sent.replace(good, bad)) is none
}

test "a summary isn't read if a span in it could run backward, or out of its chunk" {
  (good, bad) = each(
    (`"first_open":100`, `"first_open":99`),
    (`"first_open":100`, `"first_open":104`),
    (`"first_close":103`, `"first_close":903`),
    (`"start":104`, `"start":4`),
    (`"start":104`, `"start":110`),
    (`"end":109`, `"end":909`),
    (`"last_open":110`, `"last_open":10`),
    (`"last_open":110`, `"last_open":112`),
  )

  expect sample_json.contains(good)
  expect json.try_decode<Summary>(sample_json.replace(good, bad)) is none
}

test "a summary with a damaged byte never causes a panic" {
  sent = bytes.encode(quoted.chunk(8, length))
  var started = Tally(Machine(samples.quotes()), length)
  started.add(quoted.chunk(0, 8))
  for at in 0..sent.size {
    for byte in 0..256 {
      var damaged = copy sent, tally = copy started
      damaged[at] = u8(byte)
      summary = bytes.try_decode<Summary>(damaged) else continue
      tally.add(summary) catch _ { continue }
      expect (tally.report() is :final(_)) == (summary.range.size() == length - 8)
      expect tally.outlook().arrived == 8 + summary.range.size()
    }
  }
}
