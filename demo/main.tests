import chunkcount { Range }
import system { FakeDisk }
import tasks
import server/scenarios { CommandResult, run_command }
import ../tests/tallies { final_results, whole_tally }

const mark: List<u8> = [0xef, 0xbb, 0xbf]

fn results_of(text: [u8]) -> Results { final_results(whole_tally(csv_table(), text)) }

// The numbers of records, fields and unclosed quotes.
fn totals_of(text: Str) -> List<i128> { results_of(text).totals.values() }

test "a quote mark only opens a quoted field at the field's start" {
  expect totals_of("nail,5\" long\nbolt,3\" long\nnut,1\n") == [3, 6, 0]
  expect totals_of("\"a\"b\"c,d\ne\n") == [2, 3, 0]
}

// Counts a file while another task changes it. The result is none if the demo gives up.
fn totals_during(change: concurrent fn() fails io.Error) -> List<i128>? {
  (tally, _) = tasks.all(() => some(tally_file("file.csv", 2)) catch _ { none }, () => change())
  :final(results) = (try tally).report() else return none
  results.totals.values()
}

test "a file that's replaced as it's read isn't mixed with the new one"
    with Fs, Disk, FileInfo, FileControl = FakeDisk.new() {
  (before, after) = ("a,b\n".repeat(8), "abcdefg\n".repeat(4))
  io.save("file.csv", before)
  io.save("new.csv", after)
  simulate(only: [], () => {
    totals = totals_during(() => io.rename("new.csv", "file.csv"))
    expect totals is some(found) and (found == totals_of(before) or found == totals_of(after))
  })
}

test "however a file is edited as it's read, final totals are those of one version of it"
    with Fs, Disk, FileInfo, FileControl = FakeDisk.new() {
  (before, after) = ("a,b\n".repeat(8), "abcdefg\n".repeat(each(0, 3, 4, 5)))
  io.save("file.csv", before)
  simulate(only: [], () => {
    totals = totals_during(() => {
      Fs.time += 1_000_000_000
      Fs.write_file("file.csv", after)
    })

    if totals is some(found) {
      expect found == totals_of(before) or found == totals_of(after)
    }
  })
}

// Runs the demo on a file, in chunks of 1 to 4 bytes and of the default size.
fn expect_demo(contents: [u8], expected: CommandResult) {
  scenarios.run(main, autostart: false, files: [("file.csv", contents)], () => {
    for chunk_size in ["1", "2", "3", "4", ""] {
      expect run_command("file.csv {chunk_size}") == expected
    }
  })
}

fn printed(totals: [i128], longest: Range?) -> CommandResult {
  var stdout = "records: {totals[0]}\nfields: {totals[1]}\nunclosed quotes: {totals[2]}\n"
  if longest is some(record) {
    stdout += "longest record: {record.size()} bytes, at {record}\n"
  }

  CommandResult { stdout }
}

test "a carriage return by itself ends a record" with scenarios {
  expect_demo("a,b\rc\r", printed([2, 3, 0], Range { start: 0, end: 3 }))
}

test "a record with an unclosed quote runs to the end of the file" with scenarios {
  expect_demo("a\n\"b,c\n", printed([2, 2, 1], Range { start: 2, end: 7 }))
}

test "wrong arguments get the usage, and no totals" with scenarios {
  scenarios.run(main, autostart: false, files: [("file.csv", "a\n")], () => {
    for arguments in ["", "file.csv 1 2", "file.csv 0", "file.csv -1", "file.csv many"] {
      expect run_command(arguments)
        == CommandResult { exit_code: 2, stderr: "usage: demo FILE [CHUNK_SIZE]\n" }
    }
  })
}

test "a byte order mark at a file's start belongs to no record" with scenarios {
  contents = concat([mark, "\"name\n\",age\r\nJo,3\r\nAl,4\r\n"])
  expect_demo(contents, printed([3, 6, 0], Range { start: 3, end: 14 }))
  expect_demo(mark, printed([0, 0, 0], none))
}

test "a mark anywhere else, or part of one, is ordinary text" with scenarios {
  expect_demo(concat(["a\n", mark, "\"b,c\"\n"]), printed([2, 3, 0], Range { start: 2, end: 10 }))
  expect_demo(concat([mark[..2], "\"a,b\"\n"]), printed([1, 2, 0], Range { start: 0, end: 7 }))
}

// Files are drawn from these, so that they often have marks and parts of them.
const pieces: List<List<u8>> = [
  mark,
  [0xef],
  [0xbb],
  [0xbf],
  [0xff],
  [0xfe],
  [0],
  [';'],
  ['"'],
  [','],
  ['\n'],
  ['a'],
]

type Piece = Int where 0 <= it < pieces.size

test "any file is refused as UTF-16, or counts as what follows its mark" (drawn: List<Piece>)
    with scenarios {
  head: List<u8> = each([], [0xef], [0xef, 0xbb], mark, [0xff], [0xfe], [0xff, 0xfe], [0xfe, 0xff])
  contents = head + drawn.flat_map(piece => pieces[piece])
  if contents is [0xff, 0xfe, ..] | [0xfe, 0xff, ..] {
    return expect_demo(contents, refused_as_utf16)
  }

  // Any byte that isn't CSV's own counts as a letter does.
  text = contents.strip_prefix(mark) else contents[..]
  skipped = contents.size - text.size
  results = results_of(text.map(byte => if byte is '"' | ',' | '\n' { byte } else { 'a' }))
  longest = results.longest["record"].map(record => Range {
    start: skipped + record.start,
    end: skipped + record.end,
  })

  expect_demo(contents, printed(results.totals.values(), longest))
}

const refused_as_utf16 = CommandResult {
  exit_code: 1,
  stderr: "error: the file is in UTF-16, so save it as UTF-8 first\n",
}

test "a file in UTF-16 of either byte order is refused" with scenarios {
  units = [u16(0xfeff)] + "id,note\r\n1,\"a,b\"\r\n".bytes.map(byte => u16(byte))
  var little = List<u8>(), big = List<u8>()
  for unit in units {
    little.put_le16(unit)
    big.put_be16(unit)
  }

  expect_demo(each(little, big), refused_as_utf16)
}

test "half of UTF-16's mark is ordinary text" with scenarios {
  expect_demo([each(0xff, 0xfe)], printed([1, 1, 0], Range { start: 0, end: 1 }))
}
