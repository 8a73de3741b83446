// Defines what the symbols that have arrived add in the one true pass, and proves that each
// stretch's part of it is one of that stretch's readings.

import ../../machine { Machine, added }
import ../../range { Position, Range, are_in_order_and_apart, are_nonempty, max_position }
import ../../spec/pass { count_carries_on, count_in, last_changes, state_after, state_carries_on }
import ../../tally { Tally }
import ./readings { reading_count }

// How many of the first `end` symbols have arrived.
pub spec fn arrived_before(tally: Tally, end: Position) -> Int {
  if end == 0 { return 0 }
  arrived_before(tally, end - 1) + Int(tally.covers(end - 1))
}

// What the symbols that have arrived add to a counter, with the ending if they reach the known end.
pub spec fn added_by_arrived(tally: Tally, stream: [u8], counter: Size) -> Int {
  require stream.size <= max_position

  machine = tally.machine
  ending = machine.endings[state_after(machine, tally.origin, stream)]
  is_finished = tally.length == stream.size and (stream.is_empty() or tally.covers(stream.size - 1))
  added_before(tally, stream, stream.size, counter)
    + if is_finished { added(ending.adds, counter) } else { 0 }
}

spec fn added_before(tally: Tally, stream: [u8], end: Position, counter: Size) -> Int {
  require end <= stream.size

  if end == 0 { return 0 }
  changes = last_changes(tally.machine, tally.origin, stream[..end])
  added_before(tally, stream, end - 1, counter)
    + if tally.covers(end - 1) { added(changes.adds, counter) } else { 0 }
}

// What these ranges add, when each is read from the state that the stream really has there.
pub spec fn true_sum(
  machine: Machine,
  origin: Size,
  stream: [u8],
  length: Position?,
  ranges: [Range],
  counter: Size,
) -> Int {
  require origin < machine.states.size

  last = ranges.last() else return 0
  if not (last.start <= last.end <= stream.size) { return 0 }
  from = state_after(machine, origin, stream[..last.start])
  true_sum(machine, origin, stream, length, ranges[..ranges.size - 1], counter)
    + reading_count(machine, stream, length, last, from, counter)
}

// Whether these ranges are in order, and hold just the symbols before `end` that have arrived.
internal spec fn are_arrived(tally: Tally, ranges: [Range], end: Position) -> Bool {
  (every each in ranges { each.start <= each.end <= end })
    and are_in_order_and_apart(ranges)
    and every at: Position {
      if at < end {
        tally.covers(at) == any each in ranges { each.has(at) }
      }
    }
}

internal proof fn sizes_add_up(tally: Tally, ranges: [Range], end: Position) {
  require are_arrived(tally, ranges, end)
  claim arrived_before(tally, end) == ranges.sum(each => each.end - each.start)

  if ranges.last() is some(last) {
    sizes_add_up(tally, ranges[..ranges.size - 1], last.start)
    run_arrives(tally, last.start, last.end, true)
    run_arrives(tally, last.end, end, false)
  }
}

proof fn run_arrives(tally: Tally, start: Position, end: Position, has_arrived: Bool) {
  require start <= end
  require every at: Position {
    if start <= at < end { tally.covers(at) == has_arrived }
  }

  claim arrived_before(tally, end)
    == arrived_before(tally, start) + if has_arrived { end - start } else { 0 }

  if start < end { run_arrives(tally, start, end - 1, has_arrived) }
}

internal proof fn true_sum_is_added(tally: Tally, stream: [u8], ranges: [Range], counter: Size) {
  require stream.size <= max_position, are_arrived(tally, ranges, stream.size)
  require tally.length is none or tally.length == stream.size
  require if tally.length == 0 { ranges.size == 1 } else { are_nonempty(ranges) }

  claim true_sum(tally.machine, tally.origin, stream, tally.length, ranges, counter)
    == added_by_arrived(tally, stream, counter)

  machine = tally.machine
  ranges_add_up(tally, stream, ranges, stream.size, counter)
  if ranges.last() is some(last) {
    length_is_ignored(
      machine,
      tally.origin,
      stream,
      tally.length,
      ranges[..ranges.size - 1],
      counter,
    )
    if tally.length == last.end {
      state_carries_on(machine, tally.origin, stream[..last.start], stream[last.start..last.end])
    }
  }
}

proof fn length_is_ignored(
  machine: Machine,
  origin: Size,
  stream: [u8],
  length: Position?,
  ranges: [Range],
  counter: Size,
) {
  require origin < machine.states.size
  require every each in ranges { length != each.end }
  claim true_sum(machine, origin, stream, length, ranges, counter)
    == true_sum(machine, origin, stream, none, ranges, counter)

  if not ranges.is_empty() {
    length_is_ignored(machine, origin, stream, length, ranges[..ranges.size - 1], counter)
  }
}

proof fn ranges_add_up(tally: Tally, stream: [u8], ranges: [Range], end: Position, counter: Size) {
  require end <= stream.size, are_arrived(tally, ranges, end)
  claim added_before(tally, stream, end, counter)
    == true_sum(tally.machine, tally.origin, stream, none, ranges, counter)

  if ranges.last() is some(last) {
    ranges_add_up(tally, stream, ranges[..ranges.size - 1], last.start, counter)
    run_adds(tally, stream, last.start, last.end, true, counter)
    run_adds(tally, stream, last.end, end, false, counter)
    count_carries_on(
      tally.machine,
      tally.origin,
      stream[..last.start],
      stream[last.start..last.end],
      counter,
    )
  }
}

proof fn run_adds(
  tally: Tally,
  stream: [u8],
  start: Position,
  end: Position,
  has_arrived: Bool,
  counter: Size,
) {
  require start <= end <= stream.size
  require every at: Position {
    if start <= at < end { tally.covers(at) == has_arrived }
  }

  spec machine = tally.machine
  spec amount = count_in(machine, tally.origin, stream[..end], counter)
    - count_in(machine, tally.origin, stream[..start], counter)

  claim added_before(tally, stream, end, counter)
    == added_before(tally, stream, start, counter) + if has_arrived { amount } else { 0 }

  if start < end {
    run_adds(tally, stream, start, end - 1, has_arrived, counter)
  }
}
