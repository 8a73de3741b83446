// Times an outlook on 100,000 stretches, which are spread over nearly all the positions there are.

import chunkcount { Bounds, CertainSpan, Machine, Range, Summary, Tally }
import ../tests/samples { outages }

const stretches = 100_000
const spacing = 90_000_000_000_000
const end = stretches * spacing + 4

fn main() -> u8 {
  machine = Machine(outages())
  is_ok = is_right_and_quick(Tally(machine, end))
    and is_right_and_quick(Tally.starting_in(machine, "down", end))
  if is_ok { 0 } else { 1 }
}

// Every stretch follows a gap, which can lead to either state, so both starts have one answer.
fn is_right_and_quick(take tally: Tally) -> Bool {
  for index in 1..stretches {
    tally.add(Summary.of(tally.machine, index * spacing, "x.x."))
  }

  tally.add(Summary.of(tally.machine, end - 4, "x.xx"))

  started = Clock.monotonic()
  outlook = tally.outlook()
  elapsed = Clock.monotonic() - started
  Console.print("an outlook on {stretches} stretches took {elapsed}")

  is_right = outlook.arrived == 4 * stretches
    and outlook.totals["outages"] == Bounds { least: stretches, most: 2 * stretches }
    and outlook.longest["outage"] == CertainSpan { size: 2, within: Range { start: end - 2, end } }
  if not is_right { Log.line("the outlook is wrong") }
  is_right and elapsed < 1s
}
