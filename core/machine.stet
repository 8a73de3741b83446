// Defines a machine, and the step that it takes for each symbol. The parts in machine/ make one
// from a table, beginning with `Machine.new` in machine/checking.stet.

part machine/checking, machine/names, machine/actions, machine/rows, machine/follows

import sha256
import ./digest { hashed_text }
import ./range { Position }
import ./spans { Edge }
import ./spec/meaning { amount_in, ending_actions, first_row, marks_after, marks_before, marks_of }
import ./spec/pass { marked }
import ./spec/validity {
  actions_have_fault, are_valid, has_fault, has_row_for_every_symbol, has_state, is_repeated,
  is_used, is_valid, rows_have_fault,
}
import ./tables { Action, Ending, Row, Table, TableError }

// A table that has been checked, and is ready to run.
pub type Machine {
  pub readonly states: List<Text>,
  pub readonly counters: List<Text>,
  pub readonly spans: List<Text>,
  internal readonly start: Size,
  // There's a step for each of the table's rows.
  internal readonly steps: List<Step>,
  // The row that applies, by state and then by symbol.
  internal readonly row_for: List<[Size; 256]>,
  // What the end of the stream does in each state.
  internal readonly endings: List<Changes>,
  internal readonly signature: Signature,
}
  claim @signature.states == @states.size
  claim @signature.counters == @counters.size and @signature.spans == @spans.size
  claim are_distinct(@states) and are_distinct(@counters) and are_distinct(@spans)
  // Every state has a step for every symbol, which leads to another of the states.
  claim @start < @states.size and @row_for.size == @states.size and @endings.size == @states.size
  claim every rows in @row_for {
    every row in rows { row < @steps.size }
  }
  claim every step in @steps { step.next < @states.size }
  // Nothing names a counter or a span that the machine doesn't have.
  claim every step in @steps { step.changes.fit(@counters.size, @spans.size) }
  claim every ending in @endings { ending.fit(@counters.size, @spans.size) }

internal fn Machine.step(self, state: Size, symbol: u8) -> read Step {
  proved require state < @states.size

  @steps[@row_for[state][symbol]]
}

// Tells one table from another by a hash, and says how large its summaries are.
internal data Signature { digest: [u8; 32], states: Size, counters: Size, spans: Size }

internal data Step { next: Size, changes: Changes }

// The most that one step can move a counter by, in either direction.
internal const max_amount: i128 = 1 << 63

// The edges are in the order that they happen.
internal type Changes { internal readonly adds: List<Add>, internal readonly edges: List<SpanEdge> }
  claim every counter: Size { -max_amount <= added(@adds, counter) <= max_amount }
  claim are_late_edges_last(@edges)

internal data Add { counter: Size, amount: Int }
internal data SpanEdge { span: Size, edge: Edge, is_after: Bool }

internal spec fn added(adds: [Add], counter: Int) -> Int {
  adds.sum(add => if add.counter == counter { add.amount } else { 0 })
}

internal spec fn are_late_edges_last(edges: [SpanEdge]) -> Bool {
  every at in 1..edges.size {
    if edges[at - 1].is_after { edges[at].is_after }
  }
}

internal spec fn Changes.fit(self, counters: Int, spans: Int) -> Bool {
  (every add in @adds { add.counter < counters }) and every edge in @edges { edge.span < spans }
}

internal spec fn are_distinct(names: [Text]) -> Bool {
  every j in 0..names.size {
    every i in 0..j { names[i] != names[j] }
  }
}
