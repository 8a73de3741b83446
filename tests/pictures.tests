// Helpers for examples that are worked out by hand. In a picture of a stream, "?" is a symbol that
// hasn't arrived.

import chunkcount { Outlook, Summary, Tally }

// Each symbol arrives as a chunk of its own.
pub fn add_picture(edit tally: Tally, picture: Str) {
  for at, symbol in picture.bytes {
    if symbol != '?' { tally.add(Summary.of(tally.machine, at, [symbol])) }
  }
}

pub fn described(outlook: Outlook) -> Text {
  var text = "{outlook.arrived} arrived"
  for name, bounds in outlook.totals { text += ", {name} {bounds.least} to {bounds.most}" }
  for name, longest in outlook.longest {
    text += match longest {
      some(span) => ", {name} {span.size} within {span.within}"
      none => ", no {name}"
    }
  }

  text
}
