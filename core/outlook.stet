// Says what's certain from all of a stream that has arrived, despite its gaps.
//
// A stretch is an unbroken range that has arrived. It has a reading for each way in which it could
// be entered (outlook/entries.stet), and what all of those have in common is certain
// (outlook/stretch.stet). `Outlook.of` sums that up over the stretches. To see why the answer is
// true, begin at outlook/spec/promise.stet. Nothing in that folder runs.

import ./machine { Machine, max_amount }
import ./outlook/entries { Entries, true_entry_is_entry }
import ./outlook/spec/readings {
  all_readings_meet, finished_has_readings, has_passes, has_readings, longest_is_read,
  ranges_to_read, reading_span,
}
import ./outlook/spec/true_counts { true_sum }
import ./outlook/stretch {
  Bounds, CertainSpan, Stretch, are_stretches, end_of, has_discard, ranges_of,
}
import ./range { Position, Range }
import ./results { Results, named }
import ./scan { from_every_state }
import ./spec/pass

pub data Outlook {
  // The number of symbols that have arrived.
  arrived: Position,
  // Missing symbols add nothing to these, so they don't bound the final totals.
  totals: Map<Text, Bounds>,
  // The longest span of each kind that's certain, or none if there isn't one.
  longest: Map<Text, CertainSpan?>,
}

// Whether this leaves no doubt, and says just what these results do.
pub spec fn Outlook.is_exactly(self, results: Results) -> Bool {
  @totals.keys() == results.totals.keys()
    and @longest.keys() == results.longest.keys()
    and (every name, total in results.totals {
      @totals.get(name) is some(bounds) and bounds.least == total and bounds.most == total
    })
    and every name, longest in results.longest {
      @longest.get(name) is some(certain)
        and certain?.within == longest
        and certain?.size == longest.map(span => span.size())
    }
}

// Whether this is what the readings of these ranges of the stream have in common.
internal spec fn Outlook.sums_up(
  self,
  machine: Machine,
  origin: Size,
  stream: [u8],
  length: Position?,
  ranges: [Range],
) -> Bool {
  require origin < machine.states.size

  (every counter, name in machine.counters {
    @totals.get(name) is some(bounds)
      and bounds.least <= true_sum(machine, origin, stream, length, ranges, counter) <= bounds.most
      and (bounds.least == bounds.most or any range in ranges { range.start > 0 })
  })
    and every span, name in machine.spans {
      @longest.get(name) is some(longest)
        and is_best(longest, machine, origin, stream, length, ranges, span)
    }
}

// Whether all of one range's readings meet this span, and no range's all meet a larger one.
internal spec fn is_best(
  best: CertainSpan?,
  machine: Machine,
  origin: Size,
  stream: [u8],
  length: Position?,
  ranges: [Range],
  span: Size,
) -> Bool {
  require origin < machine.states.size

  (if best is some(certain) {
    any range in ranges {
      all_readings_meet(machine, origin, stream, length, range, span, certain)
        and (certain.size == certain.within.size() or range.start > 0)
    }
  })
    and every range in ranges {
      every other: CertainSpan {
        if all_readings_meet(machine, origin, stream, length, range, span, other) {
          best is some(certain) and certain.size >= other.size
        }
      }
    }
}

internal fn Outlook.of(
  machine: Machine,
  origin: Size,
  stretches: [Stretch],
  length: Position?,
) -> Outlook {
  proved require origin < machine.states.size, are_stretches(stretches, machine)
  proved require every stretch in stretches {
    stretch.range.start < stretch.range.end <= (length else stretch.range.end)
      and not stretch.is_finished
  }

  spec ranges = ranges_to_read(ranges_of(stretches), length)

  claim result.totals.keys() == machine.counters and result.longest.keys() == machine.spans
  claim result.arrived == ranges_of(stretches).sum(range => range.end - range.start)
  claim every stream: List<u8> {
    if every stretch in stretches { has_passes(stretch, machine, stream) } {
      result.sums_up(machine, origin, stream, length, ranges)
    }
  }

  // An empty stream still has an ending to run, so it counts as one stretch.
  if length == 0 {
    empty = from_every_state(machine, 0, [])
    return sum_up_to_end(machine, origin, [
      Stretch { range: Range { start: 0, end: 0 }, effects: empty },
    ])
  }

  if stretches.last() is some(last) and length == last.range.end {
    return sum_up_to_end(machine, origin, stretches)
  }

  sum_up(machine, origin, stretches)
}

// The last stretch reaches the stream's end, so each of its readings finishes as a stream does.
fn sum_up_to_end(machine: Machine, origin: Size, stretches: [Stretch]) -> Outlook {
  proved require origin < machine.states.size, are_stretches(stretches, machine)
  proved require stretches.last() is some(last) and not last.is_finished
  claim result.totals.keys() == machine.counters and result.longest.keys() == machine.spans
  claim result.arrived == ranges_of(stretches).sum(range => range.end - range.start)
  claim every stream: List<u8> {
    if every stretch in stretches { has_passes(stretch, machine, stream) } {
      result.sums_up(machine, origin, stream, end_of(stretches), ranges_of(stretches))
    }
  }

  last = stretches[stretches.size - 1]
  effects = last.effects.map(effect => effect.finished(machine, last.range.end))
  finished = Stretch { range: last.range, effects, is_finished: proof_only(true) }
  ended = stretches[..stretches.size - 1] + [finished]

  prove every stream: List<u8> {
    every index, stretch in stretches {
      if has_passes(stretch, machine, stream) {
        has_readings(ended[index], machine, stream, last.range.end)
      }
    }
  } by {
    if index == stretches.size - 1 {
      finished_has_readings(stretch, ended[index], machine, stream)
    }
  }

  sum_up(machine, origin, ended)
}

fn sum_up(machine: Machine, origin: Size, stretches: [Stretch]) -> Outlook {
  proved require origin < machine.states.size, are_stretches(stretches, machine)
  claim result.totals.keys() == machine.counters and result.longest.keys() == machine.spans
  claim result.arrived == ranges_of(stretches).sum(range => range.end - range.start)
  claim every stream: List<u8> {
    every length: Position? {
      if every stretch in stretches { has_readings(stretch, machine, stream, length) } {
        result.sums_up(machine, origin, stream, length, ranges_of(stretches))
      }
    }
  }

  states = Entries(machine, origin, none)
  totals = List.filled_by(
    machine.counters.size,
    counter => sum_bounds(machine, origin, stretches, states, counter),
  )
  longest = List.filled_by(machine.spans.size, span => best_offer(machine, origin, stretches, span))
  var arrived: Position = 0
  for done, stretch in stretches {
    invariant arrived <= end_of(stretches[..done])
    invariant arrived == ranges_of(stretches)[..done].sum(range => range.end - range.start)

    arrived += stretch.range.size()
  }

  Outlook {
    arrived,
    totals: named(machine.counters, totals),
    longest: named(machine.spans, longest),
  }
}

fn sum_bounds(
  machine: Machine,
  origin: Size,
  stretches: [Stretch],
  entries: Entries,
  counter: Size,
) -> Bounds {
  proved require origin < machine.states.size, are_stretches(stretches, machine)
  proved require entries.are_exact(machine, origin, none), counter < machine.counters.size
  claim result.least == result.most or any range in ranges_of(stretches) { range.start > 0 }
  claim every stream: List<u8> {
    every length: Position? {
      if every stretch in stretches { has_readings(stretch, machine, stream, length) } {
        result.least
          <= true_sum(machine, origin, stream, length, ranges_of(stretches), counter)
          <= result.most
      }
    }
  }

  var sum = Bounds { least: 0, most: 0 }
  for done, stretch in stretches {
    spec limit = if done == 0 { 0 } else { max_amount * (stretches[done - 1].range.end + 1) }

    invariant -limit <= sum.least <= limit and -limit <= sum.most <= limit
    invariant sum.least == sum.most or any range in ranges_of(stretches) { range.start > 0 }
    invariant every stream: List<u8> {
      every length: Position? {
        if every each in stretches { has_readings(each, machine, stream, length) } {
          sum.least
            <= true_sum(machine, origin, stream, length, ranges_of(stretches)[..done], counter)
            <= sum.most
        }
      }
    }

    prove every stream: List<u8> {
      if stretch.range.start <= stream.size {
        any entry in entries.at(stretch.range.start) {
          entry.state == pass.state_after(machine, origin, stream[..stretch.range.start])
        }
      }
    } by {
      true_entry_is_entry(machine, origin, stream[..stretch.range.start], none)
    }

    bounds = stretch.bounds(entries.at(stretch.range.start), counter)
    sum = Bounds { least: sum.least + bounds.least, most: sum.most + bounds.most }
  }

  sum
}

// The earliest stretch wins a tie.
fn best_offer(machine: Machine, origin: Size, stretches: [Stretch], span: Size) -> CertainSpan? {
  proved require origin < machine.states.size, are_stretches(stretches, machine)
  proved require span < machine.spans.size

  claim every stream: List<u8> {
    every length: Position? {
      if every stretch in stretches { has_readings(stretch, machine, stream, length) } {
        is_best(result, machine, origin, stream, length, ranges_of(stretches), span)
      }
    }
  }

  entries = Entries(machine, origin, span)
  may_discard = has_discard(machine, span)
  var best: CertainSpan? = none
  for done, stretch in stretches {
    invariant every stream: List<u8> {
      every length: Position? {
        if every each in stretches { has_readings(each, machine, stream, length) } {
          is_best(best, machine, origin, stream, length, ranges_of(stretches)[..done], span)
        }
      }
    }

    offer = stretch.offer(entries.at(stretch.range.start), span, may_discard)

    prove every stream: List<u8> {
      every length: Position? {
        if has_readings(stretch, machine, stream, length) {
          is_best(offer, machine, origin, stream, length, [stretch.range], span)
        }
      }
    } by {
      prove every entry in entries.at(stretch.range.start) {
        stretch.longest(entry, span, may_discard)
          == reading_span(machine, stream, length, stretch.range, entry, span)
      } by {
        longest_is_read(stretch, machine, stream, length, entry, span)
      }
    }

    if offer is some(found) and found.size > (best?.size else -1) { best = found }
  }

  best
}
