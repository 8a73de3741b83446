// What's certain about one unbroken range of a stream, whichever way it was entered.

import ./effect { Effect }
import ./entries { Entry }
import ./range { Range }

// A whole unbroken range that has arrived, with its effect from each state.
internal data Stretch { range: Range, effects: [Effect] }

// What the symbols that have arrived add to a counter lies between these, or is one of them.
pub data Bounds { least: i128, most: i128 }

// The least and the most that its readings add to a counter.
internal fn Stretch.bounds(self, entries: [Entry], counter: Size) -> Bounds {
  first = @effects[entries[0].state].counts[counter]
  var least = first, most = first
  for entry in entries[1..] {
    count = @effects[entry.state].counts[counter]
    least = min(least, count)
    most = max(most, count)
  }

  Bounds { least, most }
}
