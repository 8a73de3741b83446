// Checks outlooks on random tables, streams, cuts and orders.

import chunkcount { Bounds, CertainSpan, Machine, Tally }
import random
import ./generators { any_outlook_table, any_stream, watch_arrivals }
import ./model { Pass, one_pass }
import ./outlook_model { plain_outlook }

// The plain outlook knows nothing of cuts or order.
test "every outlook is the plain one, as chunks and the length arrive in any order" (seed: u64) {
  var rng = random.new(seed)
  source = any_outlook_table(edit rng)
  stream = any_stream(edit rng)
  watch_arrivals(edit rng, source, stream, (tally, has_arrived) => {
    expect tally.outlook() == plain_outlook(source, stream, has_arrived, tally.length is not none)
  })
}

test "an outlook is true, whatever the missing symbols turn out to be" (seed: u64) {
  var rng = random.new(seed), filler = random.new(~seed)
  source = any_outlook_table(edit rng)
  stream = any_stream(edit rng)
  watch_arrivals(edit rng, source, stream, (tally, has_arrived) => {
    var whole = copy stream
    if tally.length is none { whole.append(any_stream(edit filler)) }
    for at in 0..stream.size {
      if not has_arrived[at] { whole[at] = u8(filler.below(6)) }
    }

    var pass = Pass(source, source.start), added = copy pass.totals
    for at in 0..=whole.size {
      before = copy pass.totals
      if at < whole.size { pass.read(source, at, [whole[at]]) } else { pass.finish(source, at) }
      is_counted = if at < whole.size {
        has_arrived.get(at) == true
      } else {
        tally.length is not none and has_arrived.last() != false
      }

      if is_counted {
        for name, total in pass.totals { added[name] += total - before[name] }
      }
    }

    outlook = tally.outlook()
    for name, bounds in outlook.totals { expect bounds.least <= added[name] <= bounds.most }
    for name, longest in outlook.longest {
      CertainSpan { size, within } = longest else continue
      expect pass.closed[name].any(
        span => min(span.end, within.end) - max(span.start, within.start) >= size
      )
    }
  })
}

test "a certain size never shrinks, and ends as the final report's" (seed: u64) {
  var rng = random.new(seed)
  source = any_outlook_table(edit rng)
  stream = any_stream(edit rng)
  var latest = Tally(Machine(source)).outlook()
  watch_arrivals(edit rng, source, stream, (tally, _) => {
    outlook = tally.outlook()
    for name, longest in latest.longest {
      if longest is some(earlier) {
        expect outlook.longest[name] is some(later) and later.size >= earlier.size
      }
    }

    latest = outlook
  })

  results = one_pass(source, stream, is_whole: true)
  expect latest.arrived == stream.size
  for name, total in results.totals {
    expect latest.totals[name] == Bounds { least: total, most: total }
  }

  for name, longest in results.longest {
    expect latest.longest[name]
      == longest.map(within => CertainSpan { size: within.size(), within })
  }
}
