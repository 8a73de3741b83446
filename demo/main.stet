// Counts the records and fields of a CSV file, whose chunks are read on several cores. A quoted
// field may hold commas and line breaks, so no chunk can tell by itself where its records begin.

import chunkcount { Action, Ending, Machine, Range, Results, Row, Summary, Table, Tally }
import cores
import io

const default_chunk_size = 1 << 20
const utf8_mark: List<u8> = [0xef, 0xbb, 0xbf]

// The table reads bytes, so it would take half of each of UTF-16's characters for text.
type Utf16File {}

Utf16File is Shown {
  fn text(self) -> LogLine { "the file is in UTF-16, so save it as UTF-8 first" }
}

fn csv_table() -> Table {
  begin: List<Action> = [:add("records", 1), :add("fields", 1), :open("record")]
  next_field: List<Action> = [:add("fields", 1)]
  Table {
    start: "between",
    counters: ["records", "fields", "unclosed quotes"],
    spans: ["record"],
    rows: [
      Row { from: "between", on: :one_of("\r\n"), to: "between" },
      Row { from: "between", on: :one_of(`"`), to: "quoted", actions: begin },
      Row { from: "between", on: :one_of(","), to: "field", actions: begin + next_field },
      Row { from: "between", on: :other, to: "plain", actions: begin },
      Row { from: "field", on: :one_of("\r\n"), to: "between", actions: [:close("record")] },
      Row { from: "field", on: :one_of(`"`), to: "quoted" },
      Row { from: "field", on: :one_of(","), to: "field", actions: next_field },
      Row { from: "field", on: :other, to: "plain" },
      // Past a field's start, a quote mark is just text, as in `5" long`.
      Row { from: "plain", on: :one_of("\r\n"), to: "between", actions: [:close("record")] },
      Row { from: "plain", on: :one_of(","), to: "field", actions: next_field },
      Row { from: "plain", on: :other, to: "plain" },
      // A doubled quote mark leaves this state and comes straight back.
      Row { from: "quoted", on: :one_of(`"`), to: "field" },
      Row { from: "quoted", on: :other, to: "quoted" },
    ],
    endings: [Ending { state: "quoted", actions: [:add("unclosed quotes", 1)] }],
  }
}

// Cuts a range of the file into chunks, summarizes them on several cores, and adds each to the
// tally as soon as it's ready.
fn tally_chunks(take begun: Tally, file: io.File, range: Range, chunk_size: Int) -> Tally {
  require chunk_size > 0

  machine = begun.machine
  starts =
    List.filled_by(range.size().ceil_div(chunk_size), index => range.start + index * chunk_size)
  cores.fold(
    starts,
    :any_order,
    begun,
    start => summarize(machine, file, start, min(chunk_size, range.end - start)),
    (edit tally, summary) => tally.add(summary),
  )
}

// If the file ends early, this summarizes less than was asked for, and the tally reports the gap.
fn summarize(machine: Machine, file: io.File, start: Size, size: Size) -> Summary {
  Summary.of(machine, start, read_chunk(file, start, size))
}

fn read_chunk(file: io.File, start: Size, size: Size) -> List<u8> {
  var buffer = List.filled(size, u8(0))
  filled = file.read_at(start, edit buffer)
  buffer.truncate(filled)
  buffer
}

// A tally can't tell one stream from another. So every chunk is read through one handle, in case
// the file is replaced, and this fails if it's edited.
fn tally_file(path: Path, chunk_size: Int) -> Tally {
  require chunk_size > 0

  file = io.open(path)
  length = file.size()
  file.fail_if_changed(() => {
    var tally = Tally(Machine(csv_table()), length)
    start = skip_byte_order_mark(edit tally, file, length)
    tally = tally_chunks(tally, file, Range { start, end: length }, chunk_size)
    refuse_extra_bytes(edit tally, file, length)
    tally
  })
}

// Accounts for UTF-8's mark, if the file has one, and returns where its text begins. It fails on
// UTF-16's.
fn skip_byte_order_mark(edit tally: Tally, file: io.File, length: Size) -> Size {
  head = read_chunk(file, 0, min(utf8_mark.size, length))
  if head is [0xff, 0xfe, ..] | [0xfe, 0xff, ..] { fail Utf16File {} }
  if head != utf8_mark { return 0 }

  // Blank lines stand in for the mark, since they too take up positions and are in no record.
  tally.add(Summary.of(tally.machine, 0, "\n".repeat(utf8_mark.size)))
  utf8_mark.size
}

// Some files, such as those in /proc, hold more than their size says. The tally refuses that.
fn refuse_extra_bytes(edit tally: Tally, file: io.File, length: Size) {
  tally.add(summarize(tally.machine, file, length, 1))
}

fn print_results(results: Results) {
  for name, total in results.totals { Console.print("{name}: {total}") }
  if results.longest["record"] is some(record) {
    Console.print("longest record: {record.size()} bytes, at {record}")
  }
}

fn usage() -> u8 {
  Log.line("usage: demo FILE [CHUNK_SIZE]")
  2
}

fn main() -> u8 {
  tally = match Env.args() {
    [path] => tally_file("{path}", default_chunk_size)
    [path, size] if size.to_int() is some(bytes) and bytes > 0 => tally_file("{path}", bytes)
    else => return usage()
  }

  match tally.report() {
    :final(results) => print_results(results)
    :partial(partial) => {
      Log.line("the file holds less than its size says, so {partial.missing} is missing")
      return 1
    }
  }

  0
}
