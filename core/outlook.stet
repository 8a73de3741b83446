// Says what's certain from all of a stream that has arrived, despite its gaps.

import ./entries { Entries }
import ./machine { Machine, max_amount }
import ./range { Position, Range }
import ./results { named }
import ./scan { from_every_state }
import ./stretch { Bounds, CertainSpan, Stretch, are_stretches, end_of }

pub data Outlook {
  // The number of symbols that have arrived.
  arrived: Position,
  // Missing symbols add nothing to these, so they don't bound the final totals.
  totals: Map<Text, Bounds>,
  // The longest span of each kind that's certain, or none if there isn't one.
  longest: Map<Text, CertainSpan?>,
}

internal fn Outlook.of(machine: Machine, stretches: [Stretch], length: Position?) -> Outlook {
  proved require are_stretches(stretches, machine, 0)

  // An empty stream still has an ending to run, so it counts as one stretch.
  if length == 0 {
    empty = from_every_state(machine, 0, [])
    return sum_up_to_end(machine, [], Stretch { range: Range { start: 0, end: 0 }, effects: empty })
  }

  if stretches.last() is some(last) and length == last.range.end {
    return sum_up_to_end(machine, stretches[..stretches.size - 1], last)
  }

  sum_up(machine, stretches)
}

// The last stretch reaches the stream's end, so each of its readings finishes as a stream does.
fn sum_up_to_end(machine: Machine, earlier: [Stretch], last: Stretch) -> Outlook {
  proved require are_stretches(earlier + [last], machine, 0)

  finished = last.effects.map(effect => effect.finished(machine, last.range.end))
  sum_up(machine, earlier + [Stretch { range: last.range, effects: finished }])
}

fn sum_up(machine: Machine, stretches: [Stretch]) -> Outlook {
  proved require are_stretches(stretches, machine, 1)

  states = Entries(machine, none)
  totals = List.filled_by(
    machine.counters.size,
    counter => sum_bounds(machine, stretches, states, counter),
  )
  longest = List.filled_by(machine.spans.size, span => best_offer(machine, stretches, span))
  var arrived: Position = 0
  for done, stretch in stretches {
    invariant arrived <= end_of(stretches[..done])

    arrived += stretch.range.size()
  }

  Outlook {
    arrived,
    totals: named(machine.counters, totals),
    longest: named(machine.spans, longest),
  }
}

fn sum_bounds(machine: Machine, stretches: [Stretch], entries: Entries, counter: Size) -> Bounds {
  proved require are_stretches(stretches, machine, 1), entries.are_exact(machine, none)
  proved require counter < machine.counters.size

  var sum = Bounds { least: 0, most: 0 }
  for done, stretch in stretches {
    spec limit = if done == 0 { 0 } else { max_amount * (stretches[done - 1].range.end + 1) }

    invariant -limit <= sum.least <= limit and -limit <= sum.most <= limit

    bounds = stretch.bounds(entries.at(stretch.range.start), counter)
    sum = Bounds { least: sum.least + bounds.least, most: sum.most + bounds.most }
  }

  sum
}

// The earliest stretch wins a tie.
fn best_offer(machine: Machine, stretches: [Stretch], span: Size) -> CertainSpan? {
  proved require are_stretches(stretches, machine, 1), span < machine.spans.size

  entries = Entries(machine, span)
  may_discard = machine.may_discard(span)
  var best: CertainSpan? = none
  for stretch in stretches {
    offer = stretch.offer(entries.at(stretch.range.start), span, may_discard) else continue
    if best is some(earlier) and earlier.size >= offer.size { continue }
    best = offer
  }

  best
}
