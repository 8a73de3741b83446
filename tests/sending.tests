import bytes
import chunkcount { Machine, Summary, Tally }
import json
import ./samples

const text = `say "hello there" twice`

fn chunk(start: Size, end: Size) -> Summary {
  Summary.of(Machine(samples.quotes()), start, text[start..end])
}

test "summaries that were sent as bytes or JSON still join" {
  left = bytes.try_decode<Summary>(bytes.encode(chunk(0, 8))) else panic("it reads back")
  right = json.decode<Summary>(json.encode(chunk(8, text.size)))
  expect left.join(right) == chunk(0, text.size)
}

test "a summary that couldn't be joined safely isn't read" {
  sent = json.encode(chunk(0, 8))
  (good, bad) = each(
    (`"state":1`, `"state":2`),
    (`"start":0`, `"start":9`),
    (`"states":2`, `"states":3`),
    (`"spans":1`, `"spans":2`),
    (`"counts":["0",`, `"counts":["-170141183460469231731687303715884105728",`),
    (`"counts":["0","0"]`, `"counts":["0"]`),
    (`"counts":["0",`, `"counts":["170141183460469231731687303715884105727",`),
  )

  expect sent.contains(good)
  expect json.try_decode<Summary>(sent.replace(good, bad)) is none
}

test "a summary with a damaged byte never causes a panic" {
  sent = bytes.encode(chunk(8, text.size))
  var started = Tally(Machine(samples.quotes()), text.size)
  started.add(chunk(0, 8))
  for at in 0..sent.size {
    for byte in 0..256 {
      var damaged = copy sent, tally = copy started
      damaged[at] = u8(byte)
      summary = bytes.try_decode<Summary>(damaged) else continue
      tally.add(summary) catch _ { continue }
      expect (tally.report() is :final(_)) == (summary.range.size() == text.size - 8)
    }
  }
}
