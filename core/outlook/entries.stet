// Finds the ways in which a stretch could be entered, whatever came before it. A stream's `origin`
// is the state that it starts in.

import ../machine { Machine, SpanEdge }
import ../range { Position, max_position }
import ../spec/pass { state_after }

// A state, and whether one kind of span is open in it.
pub data Entry { state: Size, is_open: Bool }

pub type Entries { at_start: [Entry; 1], after_gap: List<Entry> }

// Whether a stretch that begins here has a reading from this entry.
pub spec fn is_entry(
  machine: Machine,
  origin: Size,
  start: Position,
  entry: Entry,
  span: Size?,
) -> Bool {
  require origin < machine.states.size
  claim if result { entry.state < machine.states.size }

  if start == 0 { entry == first_entry(origin) } else { is_reached(machine, origin, entry, span) }
}

// Any number of symbols, even more than a List could hold.
spec data Path { symbols: List<u8> }

pub spec fn is_reached(machine: Machine, origin: Size, entry: Entry, span: Size?) -> Bool {
  require origin < machine.states.size

  any path: Path {
    path.symbols.size > 0 and entry_after(machine, first_entry(origin), path.symbols, span) == entry
  }
}

pub spec fn entry_after(machine: Machine, from: Entry, symbols: [u8], span: Size?) -> Entry {
  require from.state < machine.states.size
  claim result.state == state_after(machine, from.state, symbols)

  last = symbols.last() else return from
  entry_after(machine, from, symbols[..symbols.size - 1], span).after(machine, last, span)
}

pub spec fn Entries.are_exact(self, machine: Machine, origin: Size, span: Size?) -> Bool {
  require origin < machine.states.size

  every start: Position {
    are_states_of(@at(start), machine.states.size) and every entry: Entry {
      @at(start).has(entry) == is_entry(machine, origin, start, entry, span)
    }
  }
}

pub spec fn are_states_of(entries: [Entry], states: Int) -> Bool {
  entries.size > 0 and every entry in entries { entry.state < states }
}

// If no span is named, none is ever open, so each state is listed once.
pub fn Entries.new(machine: Machine, origin: Size, span: Size?) -> Entries {
  proved require origin < machine.states.size
  claim result.are_exact(machine, origin, span)

  Entries { at_start: [first_entry(origin)], after_gap: entries_after_gap(machine, origin, span) }
}

// The entries of a stretch that begins here. It has a reading for each.
pub fn Entries.at(self, start: Position) -> [Entry] {
  if start == 0 { @at_start } else { @after_gap }
}

pub fn first_entry(origin: Size) -> Entry { Entry { state: origin, is_open: false } }

// Wherever one or more symbols can lead from the origin.
fn entries_after_gap(machine: Machine, origin: Size, span: Size?) -> List<Entry> {
  proved require origin < machine.states.size
  claim are_states_of(result, machine.states.size)
  claim every entry in result { is_reached(machine, origin, entry, span) }
  claim every path: Path {
    if path.symbols.size > 0 {
      result.has(entry_after(machine, first_entry(origin), path.symbols, span))
    }
  } by {
    paths_stay_within(machine, origin, result, path.symbols, span)
  }

  var unseen = Set<Entry>(), found = List<Entry>()
  for state in 0..machine.states.size {
    invariant every each: Entry { unseen.has(each) == (each.state < state) }

    unseen.extend([Entry { state, is_open: false }, Entry { state, is_open: true }])
  }

  // A gap is never empty, so the origin is only found if something leads back to it.
  var pending: List<Entry> = [first_entry(origin)]
  while pending.pop() is some(entry) {
    invariant every each: Entry {
      (unseen.has(each) or found.has(each)) == (each.state < machine.states.size)
    }

    invariant every each in found { is_reached(machine, origin, each, span) }
    invariant every each in pending { each == first_entry(origin) or found.has(each) }
    invariant every each: Entry {
      if each == first_entry(origin) or found.has(each) {
        pending.has(each) or leads_into(machine, each, found, span)
      }
    }

    decreases pending.size + unseen.size

    spec (found_before, pending_before) = (found, pending)
    symbols = sample_symbols(machine, entry.state)
    for done, symbol in symbols {
      invariant every each: Entry {
        (unseen.has(each) or found.has(each)) == (each.state < machine.states.size)
      }

      invariant every each in found { is_reached(machine, origin, each, span) }
      invariant every each in found_before { found.has(each) }
      invariant every each in pending_before { pending.has(each) }
      invariant every each in found { found_before.has(each) or pending.has(each) }
      invariant every each in pending { pending_before.has(each) or found.has(each) }
      invariant every each in symbols[..done] { found.has(entry.after(machine, each, span)) }

      next = entry.after(machine, symbol, span)
      proof symbols_reach(machine, origin, entry, [symbol], span)
      if unseen.swap_remove(next) {
        found.push(next)
        pending.push(next)
      }
    }

    prove leads_into(machine, entry, found, span)
  }

  prove found.has(first_entry(origin).after(machine, 0, span))
  found
}

// Enough symbols to take each of this state's steps: the first of each run that shares a row.
fn sample_symbols(machine: Machine, state: Size) -> List<u8> {
  proved require state < machine.states.size
  claim every symbol: u8 {
    any sample in result {
      identical(machine.step(state, sample), machine.step(state, symbol))
    }
  }

  rows = machine.row_for[state]
  var symbols: List<u8> = [0]
  for code in 1..256 {
    if rows[code] != rows[code - 1] { symbols.push(u8(code)) }
  }

  symbols
}

fn Entry.after(self, machine: Machine, symbol: u8, span: Size?) -> Entry {
  proved require @state < machine.states.size

  step = machine.step(@state, symbol)
  Entry { state: step.next, is_open: leaves_open(step.changes.edges, span) else @is_open }
}

// Whether the span is open after these edges, or none if they leave it as it was.
pub fn leaves_open(edges: [SpanEdge], span: Size?) -> Bool? {
  (try edges.last_where(each => each.span == span)).edge is :open
}

spec fn leads_into(machine: Machine, from: Entry, entries: [Entry], span: Size?) -> Bool {
  from.state < machine.states.size
    and every symbol: u8 { entries.has(from.after(machine, symbol, span)) }
}

proof fn paths_stay_within(
  machine: Machine,
  origin: Size,
  entries: [Entry],
  symbols: [u8],
  span: Size?,
) {
  require leads_into(machine, first_entry(origin), entries, span)
  require every entry in entries { leads_into(machine, entry, entries, span) }
  claim symbols.is_empty() or entries.has(entry_after(machine, first_entry(origin), symbols, span))

  if not symbols.is_empty() {
    paths_stay_within(machine, origin, entries, symbols[..symbols.size - 1], span)
  }
}

// One or more symbols lead from any entry to one that can follow a gap.
pub proof fn symbols_reach(
  machine: Machine,
  origin: Size,
  from: Entry,
  symbols: [u8],
  span: Size?,
) {
  require origin < machine.states.size
  require from == first_entry(origin) or is_reached(machine, origin, from, span)
  require symbols.size > 0
  claim is_reached(machine, origin, entry_after(machine, from, symbols, span), span)

  prove every path: Path {
    if entry_after(machine, first_entry(origin), path.symbols, span) == from {
      is_reached(machine, origin, entry_after(machine, from, symbols, span), span)
    }
  } by {
    entry_carries_on(machine, first_entry(origin), path.symbols, symbols, span)
  }
}

// So whatever comes before a stretch, one of its readings is the true one.
pub proof fn true_entry_is_entry(machine: Machine, origin: Size, before: [u8], span: Size?) {
  require origin < machine.states.size, before.size <= max_position
  claim is_entry(
    machine,
    origin,
    before.size,
    entry_after(machine, first_entry(origin), before, span),
    span,
  )
}

proof fn entry_carries_on(machine: Machine, from: Entry, left: [u8], right: [u8], span: Size?) {
  require from.state < machine.states.size
  claim entry_after(machine, from, left + right, span)
    == entry_after(machine, entry_after(machine, from, left, span), right, span)

  if not right.is_empty() {
    entry_carries_on(machine, from, left, right[..right.size - 1], span)
  }
}
