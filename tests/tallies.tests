// Helpers that make tallies and read them.

import chunkcount { Machine, Outlook, Partial, Position, Results, Summary, Table, Tally }

// A text to cut into chunks, with the table that summarizes them.
pub data Stream { source: Table, text: Text }

pub fn Stream.chunk(self, start: Size, end: Size) -> Summary {
  Summary.of(Machine(@source), start, @text[start..end])
}

// It starts in the state `from`, if that's given.
pub fn empty_tally(source: Table, length: Position? = none, from: Str? = none) -> Tally {
  match from {
    some(state) => Tally.starting_in(Machine(source), state, length)
    none => Tally(Machine(source), length)
  }
}

// A tally that got all of its stream as one chunk.
pub fn whole_tally(source: Table, stream: [u8], from: Str? = none) -> Tally {
  var tally = empty_tally(source, stream.size, from)
  tally.add(Summary.of(tally.machine, 0, stream))
  tally
}

// A tally that got its stream from `add_picture`.
pub fn tally_of(source: Table, picture: Str, has_length: Bool = true, from: Str? = none) -> Tally {
  var tally = empty_tally(source, if has_length { picture.size } else { none }, from)
  add_picture(edit tally, picture)
  tally
}

// Each symbol arrives as a chunk of its own, except that "?" is one that hasn't arrived.
pub fn add_picture(edit tally: Tally, picture: Str) {
  for at, symbol in picture.bytes {
    if symbol != '?' { tally.add(Summary.of(tally.machine, at, [symbol])) }
  }
}

pub fn final_results(tally: Tally) -> Results {
  :final(results) = tally.report() else panic("the report should be final")
  results
}

pub fn partial_report(tally: Tally) -> Partial {
  :partial(partial) = tally.report() else panic("the report should be partial")
  partial
}

pub fn described(outlook: Outlook) -> Text {
  var text = "{outlook.arrived} arrived"
  for name, bounds in outlook.totals { text += ", {name} {bounds.least} to {bounds.most}" }
  for name, longest in outlook.longest {
    text += match longest {
      some(span) => ", {name} {span.size} within {span.within}"
      none => ", no {name}"
    }
  }

  text
}
