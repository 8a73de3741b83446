// Gives the effect of a stream back to the user, under the table's own names.

import ./effect { Effect }
import ./machine { Machine, added, are_distinct }
import ./range { Position, Range, max_position }
import ./spans { longest_span, track_finds_longest, tracks_join }
import ./spec/pass { count_in, finishing_marks, marks_in, marks_to_end, state_after }

pub data Results {
  // The state that the machine reached.
  state: Text,
  totals: Map<Text, i128>,
  // The longest span of each kind, or none if there wasn't one. The earliest wins a tie.
  longest: Map<Text, Range?>,
}

// Whether these are the results of one pass over the first symbols of a stream.
pub spec fn Results.are_so_far(self, machine: Machine, from: Size, symbols: [u8]) -> Bool {
  require from < machine.states.size

  symbols.size <= max_position
    and @state == machine.states[state_after(machine, from, symbols)]
    and @totals.keys() == machine.counters
    and @longest.keys() == machine.spans
    and (every counter, name in machine.counters {
      @totals.get(name) is some(total) and total == count_in(machine, from, symbols, counter)
    })
    and every span, name in machine.spans {
      @longest.get(name) is some(longest)
        and longest == longest_span(marks_in(machine, from, 0, symbols, span))
    }
}

// Whether these are the results of one pass over a whole stream, followed by its last state's
// ending, and then by closing every span.
pub spec fn Results.are_final(self, machine: Machine, from: Size, stream: [u8]) -> Bool {
  require from < machine.states.size

  state = state_after(machine, from, stream)
  ending = machine.endings[state]
  stream.size <= max_position
    and @state == machine.states[state]
    and @totals.keys() == machine.counters
    and @longest.keys() == machine.spans
    and (every counter, name in machine.counters {
      @totals.get(name) is some(total)
        and total == count_in(machine, from, stream, counter) + added(ending.adds, counter)
    })
    and every span, name in machine.spans {
      @longest.get(name) is some(longest)
        and longest == longest_span(marks_to_end(machine, from, 0, stream, span))
    }
}

pub spec fn spans_lie_within(results: Results, end: Int) -> Bool {
  every _, longest in results.longest {
    if longest is some(span) { span.start <= span.end <= end }
  }
}

internal fn Results.of(machine: Machine, origin: Size, effect: Effect) -> Results {
  proved require origin < machine.states.size
  require effect.state < machine.states.size
  require effect.counts.size == machine.counters.size, effect.tracks.size == machine.spans.size
  claim every end: Position {
    if every track in effect.tracks { track.lies_within(0, end) } { spans_lie_within(result, end) }
  }

  claim every symbols: List<u8> {
    if effect.is_pass(machine, origin, 0, symbols) { result.are_so_far(machine, origin, symbols) }
  } by {
    prove every span, track in effect.tracks {
      track.longest() == longest_span(marks_in(machine, origin, 0, symbols, span))
    } by {
      track_finds_longest(marks_in(machine, origin, 0, symbols, span))
    }
  }

  Results {
    state: machine.states[effect.state],
    totals: named(machine.counters, effect.counts),
    longest: named(machine.spans, effect.tracks.map(track => track.longest())),
  }
}

// The results of a stream that has had this effect, and ends at `end`.
internal fn Results.at_end(
  machine: Machine,
  origin: Size,
  effect: Effect,
  end: Position,
) -> Results {
  proved require origin < machine.states.size
  require effect.state < machine.states.size
  require effect.counts.size == machine.counters.size, effect.tracks.size == machine.spans.size
  proved require every track in effect.tracks { track.lies_within(0, end) }
  claim spans_lie_within(result, end)
  claim every stream: List<u8> {
    if stream.size == end and effect.is_pass(machine, origin, 0, stream) {
      result.are_final(machine, origin, stream)
    }
  } by {
    prove every span, name in machine.spans {
      result.longest.get(name) is some(longest)
        and longest == longest_span(marks_to_end(machine, origin, 0, stream, span))
    } by {
      tracks_join(
        marks_in(machine, origin, 0, stream, span),
        finishing_marks(machine.endings[effect.state], end, span),
      )
      track_finds_longest(marks_to_end(machine, origin, 0, stream, span))
    }
  }

  Results.of(machine, origin, effect.finished(machine, end))
}

internal fn named<T: Plain>(names: [Text], values: [T]) -> Map<Text, T> {
  require names.size == values.size
  proved require are_distinct(names)
  claim result.keys() == names
  claim every index, name in names {
    result.get(name) is some(value) and identical(value, values[index])
  }

  var by_name = Map<Text, T>()
  for index, name in names { by_name[name] = values[index] }
  by_name
}
