// Tallies that name the state that their stream starts in.

import chunkcount { Machine, Range, Row, Summary, Tally }
import random
import ./generators { any_chunks, any_outlook_table, any_stream }
import ./samples { balance, outages, q_quotes }
import ./tallies { add_picture, described, final_results, partial_report, tally_of }

test "an outage that runs past midnight is left to the day that it began" {
  yesterday = final_results(tally_of(outages(), "..xx"))
  expect yesterday.totals["outages"] == 1 and yesterday.state == "down"

  today = final_results(tally_of(outages(), "xx.x", from: yesterday.state))
  expect today.totals["outages"] == 1 and today.state == "down"
  expect today.longest["outage"] == Range { start: 3, end: 4 }
}

test "the same summaries serve a tally with any starting state" {
  machine = Machine(outages())
  chunks = [Summary.of(machine, 0, "x"), Summary.of(machine, 1, "x.x")]
  var down = Tally.starting_in(machine, "down", 4)
  var up = each(Tally.starting_in(machine, "up", 4), Tally(machine, 4))
  for chunk in chunks {
    down.add(chunk)
    up.add(chunk)
  }

  expect final_results(down).totals["outages"] == 1
  expect final_results(up).totals["outages"] == 2
  expect final_results(up).longest["outage"] == Range { start: 0, end: 2 }
}

test "a partial report and an outlook both start in the named state" {
  tally = tally_of(outages(), "xxx.xx.???", from: "down")
  partial = partial_report(tally)
  expect partial.counted == 7 and "{partial.missing}" == "[7..10]"
  expect partial.so_far.totals["outages"] == 1
  expect partial.so_far.longest["outage"] == Range { start: 4, end: 6 }
  expect described(tally.outlook()) == "7 arrived, outages 1 to 1, outage 2 within 4..6"
}

test "a report that has counted nothing gives the named state" {
  tally = tally_of(outages(), each("????", "?.x."), from: "down")
  partial = partial_report(tally)
  expect partial.counted == 0 and partial.so_far.state == "down"
  expect partial.so_far.totals["outages"] == 0 and partial.so_far.longest["outage"] is none
}

test "no span is open at the start, so the first quote mark closes none" {
  results = final_results(tally_of(q_quotes(), "aqaqaaq", from: "in"))
  expect results.totals["quotes"] == 2 and results.totals["unclosed"] == 0
  expect results.longest["quote"] == Range { start: 3, end: 7 } and results.state == "out"
}

test "an empty stream runs the named state's ending" {
  tally = tally_of(q_quotes(), "", from: "in")
  results = final_results(tally)
  expect results.totals["quotes"] == 0 and results.totals["unclosed"] == 1
  expect results.longest["quote"] is none and results.state == "in"
  expect described(tally.outlook()) == "0 arrived, quotes 0 to 0, unclosed 1 to 1, no quote"
}

test "what only the table's start adds isn't added from another state" {
  named = final_results(tally_of(balance(), "aata", from: "off"))
  expect named.totals["n"] == 0 and named.state == "on"

  unnamed = final_results(tally_of(balance(), "aata"))
  expect unnamed.totals["n"] == 101 and unnamed.state == "off"
}

test "any other name is refused, with an error that gives it" {
  machine = Machine(outages())
  state = each("Down", "", "down ", "outage")
  expect Tally.starting_in(machine, state) fails :unknown_state(name) and name == state
  expect Tally.starting_in(machine, "Down", 4) fails error
    and "{error}" == `the state "Down" has no rows`
}

test "the state can be named before the length is known" {
  var tally = Tally.starting_in(Machine(outages()), "down")
  add_picture(edit tally, "xx.x")
  expect tally.report() is :partial(partial) and partial.so_far.totals["outages"] == 1
  tally.set_length(4)
  expect tally.report() == tally_of(outages(), "xx.x", from: "down").report()
}

test "a tally's machine doesn't carry the named state into another tally" {
  yesterday = Tally.starting_in(Machine(outages()), "down")
  expect Tally(yesterday.machine).report() is :partial(partial) and partial.so_far.state == "up"
}

test "a run after a gap isn't a certain span if it may have begun before the stream" {
  expect described(tally_of(outages(), "?xx?", from: "down").outlook())
    == "2 arrived, outages 0 to 1, no outage"
  expect described(tally_of(outages(), "?xx?", from: "up").outlook())
    == "2 arrived, outages 0 to 1, outage 2 within 1..3"
}

test "after a gap, an outlook allows for just what the named state can lead to" {
  var source = balance()
  source.rows.push(Row { from: "apart", on: :other, to: "apart", actions: [:add("n", 7)] })
  expect described(tally_of(source, "?aa", from: "apart").outlook()) == "2 arrived, n 14 to 14"
  expect described(tally_of(source, "?aa", from: "off").outlook()) == "2 arrived, n -2 to 4"
}

test "naming the table's own start gives the same answers as naming none" (seed: u64) {
  var rng = random.new(seed)
  source = any_outlook_table(edit rng)
  stream = any_stream(edit rng)
  machine = Machine(source)
  length: Size? = each(some(stream.size), none)
  var named = Tally.starting_in(machine, source.start, length), unnamed = Tally(machine, length)
  var chunks = any_chunks(edit rng, machine, stream)
  rng.shuffle(edit chunks)
  for chunk in chunks {
    named.add(chunk)
    unnamed.add(chunk)
    expect named.report() == unnamed.report() and named.outlook() == unnamed.outlook()
  }
}
