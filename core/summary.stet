// Summarizes a chunk without knowing what came before it.

import bytes { Bytes }
import json { Json }
import ./effect { Effect, passes_join }
import ./machine { Machine, Signature, max_amount }
import ./range { Position, Range, max_position }
import ./refusal { Refusal }
import ./scan { are_passes, from_every_state }
import ./spec/span_bounds { pass_fits }

// What one range of a stream does to a machine. Its size doesn't depend on the range's.
pub type Summary {
  pub readonly range: Range,
  internal readonly signature: Signature,
  // There's an effect for each state that the machine could be in at the start of the range.
  internal readonly effects: List<Effect>,
}
  claim @range.start <= @range.end
  claim @effects.size == @signature.states
  claim every effect in @effects {
    effect.state < @signature.states
      and effect.counts.size == @signature.counters
      and effect.tracks.size == @signature.spans
  }
  // No count is more than its range could add, so no join overflows.
  claim every effect in @effects {
    every count in effect.counts {
      -max_amount * (@range.end - @range.start) <= count <= max_amount * (@range.end - @range.start)
    }
  }
  // No span can run backward or out of the range, so nor can one in a report.
  claim every effect in @effects {
    every track in effect.tracks { track.lies_within(@range.start, @range.end) }
  }

pub Summary is Equal

// A worker can send a summary to another program. A reader refuses one that breaks the claims
// above.
pub Summary is Bytes, Json

pub proof fn summary_reads_back(summary: Summary) {
  claim bytes.try_decode<Summary>(bytes.encode(summary)) == summary
  claim json.try_decode<Summary>(json.encode(summary)) == summary
}

// Whether this says what one pass over its range of the stream would do, from every state.
pub spec fn Summary.describes(self, machine: Machine, stream: [u8]) -> Bool {
  @signature == machine.signature
    and @range.end <= stream.size
    and are_passes(@effects, machine, @range.start, stream[@range.start..@range.end])
}

// Summarizes a chunk whose first symbol is at `start` in the stream. For a stream of something
// other than bytes, map each item to a symbol first.
pub fn Summary.of(machine: Machine, start: Int, symbols: [u8]) -> Summary fails Refusal {
  spec end = start + symbols.size

  claim fails == (start < 0 or end > max_position)
  claim if fails { fails :out_of_range }
  claim if succeeds { result.range.start == start and result.range.end == end }
  claim if succeeds { result.signature == machine.signature }

  // The first of these also covers a chunk that's further out than any List could reach.
  claim if succeeds { are_passes(result.effects, machine, start, symbols) }
  claim every stream: List<u8> {
    if succeeds and 0 <= start and end <= stream.size and stream[start..end] == symbols {
      result.describes(machine, stream)
    }
  }

  if start < 0 or symbols.size > max_position - start { fail :out_of_range }
  effects = from_every_state(machine, start, symbols)

  prove every from, effect in effects {
    every track in effect.tracks { track.lies_within(start, end) }
  } by {
    pass_fits(effect, machine, from, start, symbols)
  }

  Summary {
    range: Range { start, end: start + symbols.size },
    signature: machine.signature,
    effects,
  }
}

// Joins two neighbors, which may be given in either order. An empty summary joins any other.
pub fn Summary.join(self, other: Summary) -> Summary fails Refusal {
  spec a = @range
  spec b = other.range

  claim succeeds
    == (@signature == other.signature
      and (a.is_empty() or b.is_empty() or a.end == b.start or b.end == a.start))

  // A refusal gives the true reason, and names all of the overlap or the gap.
  claim if fails reason {
    (reason is :other_machine) == (@signature != other.signature) and match reason {
      :other_machine => true
      :overlap(both) => not both.is_empty()
        and every at: Position { both.has(at) == (a.has(at) and b.has(at)) }
      :gap(between) => not between.is_empty() and every at: Position {
        between.has(at) == (a.end <= at < b.start or b.end <= at < a.start)
      }
      :out_of_range | :past_end(_) | :other_length(_) => false
    }
  }

  claim if succeeds { result.signature == @signature }

  // An empty summary changes nothing, even one that's past the stream's end.
  claim if succeeds and b.is_empty() { result == self }
  claim if succeeds and a.is_empty() and not b.is_empty() { result == other }

  // No symbol is lost, made up or counted twice.
  claim if succeeds {
    every at: Position { Int(result.range.has(at)) == Int(a.has(at)) + Int(b.has(at)) }
  }

  // So any grouping of joins gives the result of one pass.
  claim every machine: Machine {
    every stream: List<u8> {
      if succeeds and @describes(machine, stream) and other.describes(machine, stream) {
        result.describes(machine, stream)
      }
    }
  }

  if @signature != other.signature { fail :other_machine }
  if other.range.is_empty() { return self }
  if @range.is_empty() { return other }
  if @range.end == other.range.start { return @then(other) }
  if other.range.end == @range.start { return other.then(self) }
  if @range.overlap(other.range) is some(both) { fail :overlap(both) }
  fail :gap(Range {
    start: min(@range.end, other.range.end),
    end: max(@range.start, other.range.start),
  })
}

internal fn Summary.then(self, next: Summary) -> Summary {
  require @signature == next.signature, @range.end == next.range.start
  claim result.signature == @signature
  claim result.range == Range { start: @range.start, end: next.range.end }
  claim every machine: Machine {
    every stream: List<u8> {
      if @describes(machine, stream) and next.describes(machine, stream) {
        result.describes(machine, stream)
      }
    }
  } by {
    summaries_join(machine, stream, self, next, result)
  }

  Summary {
    range: Range { start: @range.start, end: next.range.end },
    signature: @signature,
    effects: @effects.map(effect => effect.then(next.effects[effect.state])),
  }
}

proof fn summaries_join(
  machine: Machine,
  stream: [u8],
  left: Summary,
  right: Summary,
  both: Summary,
) {
  require left.describes(machine, stream), right.describes(machine, stream)
  require left.range.end == right.range.start, both.signature == left.signature
  require both.range == Range { start: left.range.start, end: right.range.end }
  require every from, effect in left.effects {
    both.effects[from].is_join(effect, right.effects[effect.state])
  }

  claim both.describes(machine, stream)

  first = stream[left.range.start..left.range.end]
  second = stream[right.range.start..right.range.end]
  prove every from, effect in both.effects {
    effect.is_pass(machine, from, left.range.start, first + second)
  } by {
    passes_join(
      machine,
      from,
      left.range.start,
      first,
      second,
      left.effects[from],
      right.effects[left.effects[from].state],
      effect,
    )
  }
}
