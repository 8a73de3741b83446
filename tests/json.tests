// Tables that are kept as JSON.

import chunkcount { Machine, Range, Summary, Table, Tally }
import codec
import json
import ./samples { outages_on }

const letters = "[65,67,71,84]"

// README.md's table, with this JSON for each of its two `one_of`s.
fn outages_json(first: Str, second: Str) -> Text {
  `{"start":"up","counters":["outages"],"spans":["outage"],"rows":[`
    + `{"from":"up","on":{"one_of":`
    + first
    + `},"to":"down",`
    + `"actions":[{"add":["outages",1]},{"open":"outage"}]},`
    + `{"from":"up","on":"other","to":"up","actions":[]},`
    + `{"from":"down","on":{"one_of":`
    + second
    + `},"to":"down","actions":[]},`
    + `{"from":"down","on":"other","to":"up","actions":[{"close":"outage"}]}`
    + `],"endings":[]}`
}

// Reads a table in each of the ways that can say why one is refused.
fn each_read(text: Str) -> Table {
  match each(0..4) {
    0 => json.decode<Table>(text)
    1 => json.decode_strict<Table>(text)
    2 => json.parse(text).root().decode<Table>()
    else => json.parse(text).root().decode_strict<Table>()
  }
}

fn expect_list_needed(string: Str) {
  text = outages_json(letters, json.quote(string))
  expect json.try_decode<Table>(text) is none
  expect each_read(text) fails error and "{error}" == `"rows[2].on.one_of": must be a list`
}

test "a string is refused, with an error that says where a list is needed" {
  expect_list_needed(each("ACGT", "eA==", "x", "", letters))
}

test "any string is refused, whether or not it's base64" (string: Text) {
  expect_list_needed(string)
  expect_list_needed(codec.base64(string))
}

test "a list is refused unless each item is a number from 0 to 255" {
  text = outages_json(letters, each("[256]", "[-1]", "[1.5]", `["A"]`, `["65"]`, "[null]"))
  expect json.try_decode<Table>(text) is none
  expect each_read(text) fails json.Error { path: "rows[2].on.one_of[0]", .. }
}

test "any symbols are written and read as numbers, in order and with repeats" (symbols: List<u8>) {
  listed = symbols + [255, 0] + symbols
  numbers = "[{listed.map(symbol => "{symbol}").join(",")}]"
  text = outages_json(numbers, numbers)
  expect json.encode(outages_on(listed)) == text
  expect each_read(text) == outages_on(listed)
}

test "a table in JSON counts its letters, and takes summaries from the same one in source" {
  source = outages_on("ACGT")
  text = outages_json(letters, letters)
  expect json.encode(source) == text

  var tally = Tally(Machine(each_read(text)), 6)
  tally.add(Summary.of(tally.machine, 0, "A.C"))
  tally.add(Summary.of(Machine(source), 3, "G.T"))
  expect tally.report() is :final(results)
    and results.totals["outages"] == 3
    and results.longest["outage"] == Range { start: 2, end: 4 }
}

test "an empty `one_of` is read, and then refused as a row that can never match" {
  source = each_read(outages_json("[]", "[]"))
  expect Machine(source) fails :unused_row(0)
}
