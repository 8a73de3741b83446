// Defines one sequential pass, a symbol at a time. The other modules' claims compare their answers
// with it, and it never runs.

import ../machine { Changes, Machine, SpanEdge, added, max_amount }
import ../range { Position, max_position }
import ../spans { Mark }

pub spec fn state_after(machine: Machine, from: Size, symbols: [u8]) -> Size {
  require from < machine.states.size
  claim result < machine.states.size

  last = symbols.last() else return from
  machine.step(state_after(machine, from, symbols[..symbols.size - 1]), last).next
}

// What the last of these symbols does.
pub spec fn last_changes(machine: Machine, from: Size, symbols: [u8]) -> Changes {
  require from < machine.states.size, symbols.size > 0

  last = symbols.size - 1
  machine.step(state_after(machine, from, symbols[..last]), symbols[last]).changes
}

// What these symbols add to one counter.
pub spec fn count_in(machine: Machine, from: Size, symbols: [u8], counter: Size) -> Int {
  require from < machine.states.size
  claim -max_amount * symbols.size <= result <= max_amount * symbols.size

  if symbols.is_empty() { return 0 }
  count_in(machine, from, symbols[..symbols.size - 1], counter)
    + added(last_changes(machine, from, symbols).adds, counter)
}

// What these symbols, of which the first is at `start`, do to one kind of span.
pub spec fn marks_in(machine: Machine, from: Size, start: Int, symbols: [u8], span: Int) -> [Mark] {
  require from < machine.states.size, 0 <= start, start + symbols.size <= max_position

  if symbols.is_empty() { return [] }
  end = start + symbols.size
  marks_in(machine, from, start, symbols[..symbols.size - 1], span)
    + marked(last_changes(machine, from, symbols).edges, end - 1, end, span)
}

// The same, if the stream ends after these symbols.
pub spec fn marks_to_end(
  machine: Machine,
  from: Size,
  start: Int,
  symbols: [u8],
  span: Int,
) -> [Mark] {
  require from < machine.states.size, 0 <= start, start + symbols.size <= max_position

  end = start + symbols.size
  ending = machine.endings[state_after(machine, from, symbols)]
  marks_in(machine, from, start, symbols, span) + finishing_marks(ending, end, span)
}

// What the end of a stream does to one kind of span: its ending runs, and the span is closed.
pub spec fn finishing_marks(ending: Changes, end: Position, span: Int) -> [Mark] {
  marked(ending.edges, end, end, span) + [Mark { edge: :close, at: end }]
}

pub spec fn marked(edges: [SpanEdge], before: Position, after: Position, span: Int) -> [Mark] {
  last = edges.last() else return []
  earlier = marked(edges[..edges.size - 1], before, after, span)
  if last.span != span { return earlier }
  earlier + [Mark { edge: last.edge, at: if last.is_after { after } else { before } }]
}

pub proof fn edges_join(
  left: [SpanEdge],
  right: [SpanEdge],
  before: Position,
  after: Position,
  span: Int,
) {
  claim marked(left + right, before, after, span)
    == marked(left, before, after, span) + marked(right, before, after, span)

  if not right.is_empty() {
    edges_join(left, right[..right.size - 1], before, after, span)
  }
}

// A pass can stop anywhere, and carry on from the state that it had reached.

pub proof fn state_carries_on(machine: Machine, from: Size, left: [u8], right: [u8]) {
  require from < machine.states.size
  claim state_after(machine, from, left + right)
    == state_after(machine, state_after(machine, from, left), right)

  if not right.is_empty() {
    state_carries_on(machine, from, left, right[..right.size - 1])
  }
}

pub proof fn count_carries_on(
  machine: Machine,
  from: Size,
  left: [u8],
  right: [u8],
  counter: Size,
) {
  require from < machine.states.size
  claim count_in(machine, from, left + right, counter)
    == count_in(machine, from, left, counter)
      + count_in(machine, state_after(machine, from, left), right, counter)

  if not right.is_empty() {
    count_carries_on(machine, from, left, right[..right.size - 1], counter)
    state_carries_on(machine, from, left, right[..right.size - 1])
  }
}

pub proof fn marks_carry_on(
  machine: Machine,
  from: Size,
  start: Int,
  left: [u8],
  right: [u8],
  span: Int,
) {
  require from < machine.states.size, 0 <= start, start + left.size + right.size <= max_position
  claim marks_in(machine, from, start, left + right, span)
    == marks_in(machine, from, start, left, span)
      + marks_in(machine, state_after(machine, from, left), start + left.size, right, span)

  if not right.is_empty() {
    marks_carry_on(machine, from, start, left, right[..right.size - 1], span)
    state_carries_on(machine, from, left, right[..right.size - 1])
  }
}
