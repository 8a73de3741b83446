# chunkcount

This Stet package counts words, quoted records, runs of failures and the like in a stream that's been cut at arbitrary places. You describe a small state machine as a table. Each chunk is summarized by itself, for every state that it could start in, and the summaries join, in any order, into exactly what one sequential pass would find. You get the totals, the longest spans and any ranges that are still missing. The package does no input or output of its own.

It's proved that the results are those of one pass, that nothing is counted twice, and that a total is only called final when nothing is missing. The last two sections give the limits of those proofs, and say what's only tested.

## A first count
This example counts the outages in twelve health checks, which arrive in three chunks and out of order. Make a project, and add the package to it, with this folder's full path in place of `PATH_TO_THIS_FOLDER`:

    stet new outages tool empty
    cd outages
    stet add PATH_TO_THIS_FOLDER local/chunkcount

Replace src/main.stet with this program. It makes a *machine* from a table, makes a *summary* of each chunk, adds those to a *tally*, and asks the tally for a *report*.

```stet
import local/chunkcount { Machine, Row, Summary, Table, Tally }

fn show(tally: Tally) {
  match tally.report() {
    :partial(partial) => Console.print("waiting for {partial.missing}")
    :final(results) => {
      Console.print("{results.totals["outages"]} outages")
      if results.longest["outage"] is some(span) { Console.print("the longest is {span}") }
    }
  }
}

fn main() {
  // Each symbol is a health check, and "x" is one that failed.
  machine = Machine(Table {
    start: "up",
    counters: ["outages"],
    spans: ["outage"],
    rows: [
      Row { from: "up", on: :one_of("x"), to: "down", actions: [:add("outages", 1), :open("outage")] },
      Row { from: "up", on: :other, to: "up" },
      Row { from: "down", on: :one_of("x"), to: "down" },
      Row { from: "down", on: :other, to: "up", actions: [:close("outage")] },
    ],
  })

  var tally = Tally(machine, length: 12)
  tally.add(Summary.of(machine, 8, "x..x"))
  tally.add(Summary.of(machine, 0, ".x.x"))
  show(tally)
  tally.add(Summary.of(machine, 4, "xxxx"))
  show(tally)
}
```

Then run it:

    stet run src/main.stet

That prints:

    waiting for [4..8]
    3 outages
    the longest is 3..9

## Calls
| Call | What it does |
|-|-|
| `Machine(table)` | Checks a table and makes its machine, or fails with a `TableError`. The next section says how to write a table. |
| `Summary.of(machine, start, symbols)` | Summarizes the chunk that begins at `start`. |
| `summary.join(other)` | Joins two neighbors. It refuses an overlap, a gap, or another table's summary. |
| `Tally(machine, length)` | Starts gathering one stream. If the length isn't known yet, leave it out, and call `tally.set_length(length)` when it is. |
| `Tally.starting_in(machine, state, length)` | The same, for a stream that starts in this state and not in the table's start. The length can be left out here too. |
| `tally.add(summary)` | Adds a summary, and joins it to its neighbors. It refuses an overlap (even a repeat), a chunk past the end, or another table's summary. |
| `tally.missing()` | Lists the ranges that haven't arrived. Without a length, those are just the gaps before the furthest chunk. |
| `tally.is_complete()` | Says whether the report would be final. It changes nothing, and is cheap enough to ask after every chunk. |
| `tally.report()` | Returns `:final(results)` if the length is known and nothing is missing. Otherwise it returns `:partial`, with what's `missing` and the results `so_far` for the `counted` symbols before the first gap. Those leave out a span that's still open. |
| `tally.totals_before_endings()` | Returns a final report's totals without anything that the endings add, or none if the report isn't final yet. |
| `tally.outlook()` | Says what's certain from all that has arrived, including the chunks after a gap. Ask at any time, since it changes nothing. |

A refused chunk or length is a failure of type `Refusal`. A starting state that the table doesn't have fails with `TableError.unknown_state(name)`. An empty chunk is accepted anywhere, and changes nothing.

To send a summary to another program that has the same table, use `bytes.encode` or `json.encode`. Reading one checks that it can be joined safely and that its spans lie within its chunk, but not that its numbers are true, so use a channel and workers that you trust. Nor can a tally tell that a chunk came from a different stream.

## Tables
A symbol is a byte. For other items, map each to a symbol first, as in `checks.map(check => u8(check.failed))`. A position counts symbols from 0, and a range leaves out its end.

A row applies to `:one_of("abc")`, `:between('a', 'z')` or `:other` symbols, and the first that matches wins. `:one_of` takes each byte by itself, so a character of several bytes needs a row for each of them in turn. `Machine(table)` refuses a table that has a misspelled name, a state with no row for some symbol, or a row that can never match.

| Action | What it does |
|-|-|
| `:add(counter, amount)` | Adds any Int to a counter. Totals are i128s, so they're exact. |
| `:open(span)`, `:open_after(span)` | Opens a span just before or just after this symbol, unless it's open already. |
| `:close(span)`, `:close_after(span)` | Closes it just before or just after this symbol, if it's open. |
| `:discard(span)` | Drops an open span, as when a match fails partway. |

A row's actions run in order, except that the `_after` ones run last. Spans with different names are independent, and the earliest wins a tie for longest.

When the stream ends, the table's `endings` for its last state run, such as `Ending { state: "quoted", actions: [:discard("quote")] }`. Any span that's still open is then closed, and counts.

## Starting where yesterday ended
With a tally for each day, an outage that runs past midnight would be counted on both. So start each day in the state that the last day's final report gives. With the first example's machine:

```stet
var state: Text = "up"
for day in ["..xx", "xx.x"] {
  summary = Summary.of(machine, 0, day)  // A worker can do this before yesterday is done.
  var tally = Tally.starting_in(machine, state, length: day.size)
  tally.add(summary)
  :final(results) = tally.report() else panic("the whole day was added")
  Console.print("{results.totals["outages"]} began, and the day ended {results.state}")
  state = results.state
}
```

That prints:

    1 began, and the day ended down
    1 began, and the day ended down

Workers aren't told the state, since a summary serves a tally that starts in any of them. Reports and outlooks both use it, and it can't be changed later. Take it from a final report, since a partial one gives the state at its first gap.

**Only the state is carried over.** Each day starts at position 0, with every counter at 0 and no span open, and its endings run as usual. So the outage that crosses midnight is 2..4 on the first day and isn't a span on the second, whose longest is 3..4. Neither report gives its whole size.

### Adding up days
Each day's totals include its endings, though the stream only ends once. So **add the totals before the endings for every day but the last, and the usual totals for the last.** That gives the totals of one pass over the whole stream, however it's cut.

```stet
// Counts a word at the space after it, and the last one in an ending.
machine = Machine(Table {
  start: "gap",
  counters: ["words"],
  rows: [
    Row { from: "gap", on: :one_of(" "), to: "gap" },
    Row { from: "gap", on: :other, to: "word" },
    Row { from: "word", on: :one_of(" "), to: "gap", actions: [:add("words", 1)] },
    Row { from: "word", on: :other, to: "word" },
  ],
  endings: [chunkcount.Ending { state: "word", actions: [:add("words", 1)] }],
})

days = ["hel", "lo ", "you"]
var state: Text = "gap", words: i128 = 0
for index, day in days {
  var tally = Tally.starting_in(machine, state, length: day.size)
  tally.add(Summary.of(machine, 0, day))
  :final(results) = tally.report() else panic("the whole day was added")
  before_endings = tally.totals_before_endings() else panic("the report is final")
  words += if index < days.size - 1 { before_endings["words"] } else { results.totals["words"] }
  state = results.state
}

Console.print("{words} words")
```

That prints `2 words`, where adding the usual totals would give 3.

## Outlooks
A report stops at the first gap, and some chunks never come. An outlook uses all that has arrived. With the first example's machine, and two of twelve checks lost:

```stet
var tally = Tally(machine, length: 12)
tally.add(Summary.of(machine, 0, ".x."))
tally.add(Summary.of(machine, 5, "xxxx.x."))

outlook = tally.outlook()
outages = outlook.totals["outages"]
Console.print("{outages.least} to {outages.most} outages began in {outlook.arrived} checks")
if outlook.longest["outage"] is some(certain) {
  Console.print("one lasted for at least {certain.size} of the checks in {certain.within}")
}
```

That prints the following, since the run at 5 may have begun in the gap:

    2 to 3 outages began in 10 checks
    one lasted for at least 4 of the checks in 5..9

**The least and the most don't bound the final total.** They bound what the symbols that have arrived add. Missing symbols add nothing to them, and may turn out to add any amount, even a negative one.

A *stretch* is a whole unbroken range that has arrived. The one at position 0 has one *reading*, from the tally's starting state with no span open. Any other has a reading from each state that one or more symbols can lead to from there, with a span open or shut as such symbols can leave it. If the length is known and a stretch reaches it, its readings finish as a stream does. A length of 0 counts as one empty stretch.
- **`totals`** has each counter's `least` and `most`: the least and the most that each stretch's readings add, summed exactly over the stretches.
- **`longest`** has each span's `size` and the range that it's `within`, or none. If every reading of a stretch has a span, the stretch offers the smallest size among their longest spans, within the smallest range that holds those. The largest offer wins, and the earliest wins a tie.
- A span that's open at a stretch's start is measured from there. One that's still open at the end of an unfinished reading counts as far as it has gone, unless some row or ending discards that name. So the real span may be longer, and reach outside the range.

An outlook ignores a gap's size, which can make it looser than it need be. After a gap of one symbol, it still allows for a state that takes ten to reach.

## Tables in JSON
This is the first example's table:

```json
{
  "start": "up",
  "counters": ["outages"],
  "spans": ["outage"],
  "rows": [
    {"from": "up", "on": {"one_of": [120]}, "to": "down",
     "actions": [{"add": ["outages", 1]}, {"open": "outage"}]},
    {"from": "up", "on": "other", "to": "up"},
    {"from": "down", "on": {"one_of": [120]}, "to": "down"},
    {"from": "down", "on": "other", "to": "up", "actions": [{"close": "outage"}]}
  ],
  "endings": []
}
```

Write one with `json.encode(table)`. Read it with `json.decode_strict<Table>(text)`, since `json.decode` skips a misspelled field.

A symbol is a number from 0 to 255, so `:one_of("ACGT")` is `{"one_of": [65, 67, 71, 84]}` and `:between('a', 'z')` is `{"between": [97, 122]}`. A string could mean letters or base64, so it's refused, with an error such as `"rows[0].on.one_of": must be a list`.

## Converting tables from an earlier version
To convert a table that an earlier version saved as JSON, replace each `one_of` string, which is base64, with the list of its bytes. Keep their order and any repeats. It's then the same table, and its old summaries still serve. In Python:

```python
import base64, json, sys

table = json.load(sys.stdin)
for row in table["rows"]:
    if "one_of" in row["on"]:
        row["on"]["one_of"] = list(base64.b64decode(row["on"]["one_of"], validate=True))
json.dump(table, sys.stdout)
```

If you wrote a string by hand and meant its letters, list their bytes instead, as `list("ACGT".encode())` does. Then summarize your chunks again, since the earlier version took those letters for base64.

A table inside a type of yours that's saved as bytes needs no converting. Its bytes are the same, though stet will ask you to confirm that with `stet accept`.

## The CSV demo
demo/main.stet counts a CSV file's records on several cores, though its quoted fields may hold line breaks. Its function `tally_chunks` shows how to count a file in chunks. Run these commands in this folder:

    stet build demo/main.stet -o tmp/demo
    printf 'id,note\n1,"two\nlines"\n' > tmp/notes.csv
    tmp/demo tmp/notes.csv 4    # in chunks of 4 bytes

That prints:

    records: 2
    fields: 4
    unclosed quotes: 0
    longest record: 13 bytes, at 8..21

The demo needs commas between fields, and an encoding such as UTF-8. It refuses a file that begins with UTF-16's mark, FF FE or FE FF, and exits with 1. It makes no other guess, so it miscounts a file with another separator, or one in UTF-16 that has no mark.

UTF-8's byte order mark (EF BB BF) at the very start of the file belongs to no record, though positions still count from the file's first byte. Anywhere else it's ordinary text, and so is part of one.

## Cost
A summary's size is the states times the counters and spans, however long its chunk is. A tally keeps one for each unbroken range, and finds a new one's place among them in logarithmic time. Each chunk also takes time for a summary's size, both to summarize and to add, so use large chunks with a large table. With 1,000 states and 1,000 counters, a chunk of one symbol took 2 ms.

Making a machine takes time for each row times each counter, which came to 3 s for 65,536 of each, so make it once.

`missing()` takes time and memory for each gap. A report takes them for each counter and span, and a partial one for each gap too, since it lists them. So asking for either after every chunk is quadratic if there are many gaps. Ask `is_complete()` instead, whose cost doesn't grow with the gaps or the table. Adding 200,000 shuffled chunks took 0.4 s with that after each one, and 40 s with a report.

An outlook takes time for each stretch times a summary's size, and for each span times the table's size, however long the chunks and gaps are. It took 15 ms for 100,000 stretches of the first example's table, and 11 s for a table that opens and closes 65,536 kinds of span.

Starting states share their work once they lead to the same state, so most machines read a chunk about once, at 100 to 200 MB/s on one core when we measured it. States that never meet, such as inside and outside quotes, each cost a reading.

## What's proved
These hold for every table and stream, and for calls that return, within the limits at the end of this section. *One pass* means reading the stream a symbol at a time, by the table as you wrote it.

**Tables**
- A table is accepted unless it has an unknown or repeated name, a state with no row for some symbol, a row that can never match, or a row or a state's endings that add more than an Int holds. A `TableError` gives a fault that the table really has, with the right name or row in it.
- Its machine takes the first row that matches, and does just what that row's actions and the last state's endings say.
- A table reads back unchanged from its JSON, strictly or not, and its summaries then join with the original's.

**Summaries**
- A chunk's summary says what one pass does from each state, and so does any join of summaries, in any grouping.
- Two summaries join exactly when they were made with the same table, and they're neighbors or one is empty.
- A summary reads back unchanged from its bytes or its JSON.

**Tallies and reports**
- A tally starts in the state that you name, or else in the table's start, and that never changes. A name is refused exactly when the table has no such state, and the error holds that name.
- Naming the table's own start makes the very same tally as naming none.
- A final report has the totals, longest spans and last state of one pass from the starting state, whatever order the chunks came in. A partial report has those of the symbols before the first gap, without the endings or a span that's still open.
- A report is final exactly when the length is known and accepted chunks cover all of it.
- A tally says that it's complete exactly when its report is final.
- There are totals before the endings exactly when the report is final, and they're just what the rows add in one pass from the starting state.
- However a stream is cut into days, carrying the state over from the table's start and adding the days up as above gives the totals of one pass over all of it.
- A span in a report never runs backward, or past the symbols that were counted, even if a summary was altered.
- A tally refuses a chunk exactly when it was summarized with another table, or one of its symbols has already arrived or is past the end. It refuses a length exactly when that differs from an earlier one or cuts off an accepted chunk.
- Each `Refusal` gives a true reason, with the right range or length in it. A refusal changes nothing, and nor does adding or joining an empty chunk.
- The missing ranges hold exactly the positions that no accepted chunk covers, up to the length, or else up to the furthest chunk. They're in order, and each gap is listed once and whole. If the length is known and you fetch each of them, none is refused, and the report is then final.

**Outlooks**
- An outlook counts exactly the symbols that have arrived. Like a report, it lists just the table's counters and spans.
- Whatever the missing symbols turn out to be, what the arrived ones add in one pass from the starting state is between the least and the most. That includes the endings, if the length is known and the last symbol has arrived.
- The whole stream has a span with at least the certain size of its symbols in the stated range.
- An outlook depends only on the starting state, which symbols have arrived and the length. A certain size never shrinks as more symbols or the length arrive.
- When the report is final, the least and the most are both its total, and the certain span is exactly its longest.

No index in the library is out of range, and no sum in a join or an outlook overflows.

**The limits**
- What's proved of totals, spans and last states, in outlooks as well as reports, assumes that every summary came from the same stream, at the position that you gave, and hasn't been altered since. The package can't check that for you.
- For joins, reports and outlooks, it also assumes a stream of at most 2^48 symbols, counting the missing ones.
- Tables are told apart by a SHA-256 hash of all that's in them, so the proofs assume that two tables never have the same hash.

To read the definitions, see core/spec/meaning.stet for one pass, `longest_span` in core/spans.stet for which span wins, and core/spec/validity.stet for which tables are accepted. proved.stet ties the calls together, from a table to its report. core/outlook/spec/promise.stet says when an outlook is true, and core/outlook/spec/laws.stet compares outlooks.

## What's only tested or checked
These are tested, and not proved:
- The proofs' definitions say what this page does. Random tables, starting states, streams, cuts and orders are compared with a separate plain pass, beside examples that were worked out by hand.
- Before the report is final, an outlook's bounds and ranges are no wider than this page says, its certain sizes are no smaller, and the earliest stretch wins a tie. Outlooks on random tables are compared with a separate plain one.
- Joins and outlooks are right in a stream of more than 2^48 symbols. Partial reports have just one test there, and final ones have none.
- An outlook is quick on 100,000 stretches.
- Asking whether a tally is complete takes no longer for many gaps or a large table. It's timed after each of 200,000 chunks, and with up to 100,000 gaps or 1,000 states and counters.
- Each error has the right wording.
- `one_of` is a list of numbers in JSON, and every string there is refused.
- A table's hash is the one that earlier versions gave it. A summary from one of them still reads, and serves for an outlook and for a tally that names its starting state.
- The demo counts correctly. It's run on files of up to 100 MB from Python's CSV writer, against Python's reader on random text, on random files with byte order marks, and on files that change as they're read.

Three things are checked at run time. A summary that's read is refused unless it can be joined safely and its spans lie in order within its chunk. Adding an amount to a counter is checked for overflow, though no stream is long enough to cause one. Reading a chunk checks that each block was run from every state in use, which is also proved.
