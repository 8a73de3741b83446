// Finds the ways in which a stretch could be entered, whatever came before it.

import ./machine { Machine, SpanEdge, Step }
import ./range { Position }

// A state, and whether one kind of span is open in it.
internal data Entry { state: Size, is_open: Bool }

internal type Entries { at_start: [Entry; 1], after_gap: List<Entry> }

// If no span is named, none is ever open, so each state is listed once.
internal fn Entries.new(machine: Machine, span: Size?) -> Entries {
  Entries {
    at_start: [Entry { state: machine.start, is_open: false }],
    after_gap: entries_after_gap(machine, span),
  }
}

// The entries of a stretch that begins here. It has a reading for each.
internal fn Entries.at(self, start: Position) -> [Entry] {
  if start == 0 { @at_start } else { @after_gap }
}

// Wherever one or more symbols can lead from the start.
fn entries_after_gap(machine: Machine, span: Size?) -> List<Entry> {
  var unseen = Set<Entry>(), found = List<Entry>()
  for state in 0..machine.states.size {
    unseen.extend([Entry { state, is_open: false }, Entry { state, is_open: true }])
  }

  // A gap is never empty, so the start is only found if something leads back to it.
  var pending: List<Entry> = [Entry { state: machine.start, is_open: false }]
  while pending.pop() is some(entry) {
    decreases pending.size + unseen.size

    for symbol in machine.sample_symbols(entry.state) {
      next = entry.after(machine.step(entry.state, symbol), span)
      if unseen.swap_remove(next) {
        found.push(next)
        pending.push(next)
      }
    }
  }

  found
}

fn Entry.after(self, step: Step, span: Size?) -> Entry {
  Entry { state: step.next, is_open: leaves_open(step.changes.edges, span) else @is_open }
}

// Whether the span is open after these edges, or none if they leave it as it was.
fn leaves_open(edges: [SpanEdge], span: Size?) -> Bool? {
  (try edges.last_where(each => each.span == span)).edge is :open
}
