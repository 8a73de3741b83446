// Gathers the summaries of one stream, in whatever order they arrive.

import ./effect { Effect }
import ./machine { Machine }
import ./outlook { Outlook }
import ./outlook/spec/promise { is_true_of, pieces_add_up, summing_up_is_true }
import ./outlook/spec/readings { ranges_to_read }
import ./outlook/spec/true_counts { arrived_before }
import ./pieces { Pieces }
import ./range { Position, Range, are_in_order_and_apart, are_nonempty, max_position }
import ./refusal { Refusal }
import ./results { Results, named, spans_lie_within }
import ./spec/pass { count_in }
import ./summary { Summary }
import ./tables { TableError }

pub type Tally {
  pub readonly machine: Machine,
  // The state that the stream starts in, as an index into the machine's states.
  pub readonly origin: Size,
  // The number of symbols in the whole stream, once that's known.
  pub readonly length: Position?,
  internal readonly pieces: Pieces,
}
  claim @origin < @machine.states.size
  claim @pieces.signature == @machine.signature
  claim if @length is some(length) {
    every at: Position {
      if @pieces.covers(at) { at < length }
    }
  }

// Results are final only if the stream's length is known, and chunks cover all of it.
pub type Report = final(Results) | partial(Partial)

// `so_far` is exact for the first `counted` symbols. It leaves out the chunks after a gap, since
// the state that they start in isn't known, and a span that's open, since it may yet be discarded.
pub data Partial { counted: Position, so_far: Results, missing: List<Range> }

// Whether a chunk that has this symbol in it has been accepted.
pub spec fn Tally.covers(self, at: Position) -> Bool { @pieces.covers(at) }

// Whether all that has been accepted agrees with this stream.
pub spec fn Tally.describes(self, stream: [u8]) -> Bool { @pieces.describes(@machine, stream) }

internal spec fn Tally.stretch_ranges(self) -> [Range] { ranges_to_read(@pieces.ranges(), @length) }

// Whether the whole stream could turn out to be this one.
pub spec fn Tally.could_be(self, stream: [u8]) -> Bool {
  @describes(stream) and (@length is none or @length == stream.size)
}

// Starts a stream in the table's start. If its length isn't known yet, leave that out and call
// `set_length` later.
pub fn Tally.new(machine: Machine, length: Position? = none) -> Tally {
  claim result.machine == machine and result.origin == machine.start and result.length == length
  claim every at: Position { not result.covers(at) }
  claim every stream: List<u8> { result.describes(stream) }

  Tally { machine, origin: machine.start, length, pieces: Pieces(machine.signature) }
}

// Starts a stream in one of the table's states, such as the one in which another stream ended.
// Every counter is at 0 there, and no span is open.
pub fn Tally.starting_in(machine: Machine, state: Str, length: Position? = none) -> Tally
    fails TableError {
  claim succeeds == any name in machine.states { name == state }
  claim if fails fault { fault is :unknown_state(name) and name == state }
  claim if succeeds { result.machine == machine and result.length == length }
  claim if succeeds { machine.states[result.origin] == state }
  claim if succeeds {
    (every at: Position { not result.covers(at) })
      and every stream: List<u8> { result.describes(stream) }
  }

  origin = machine.states.find_where(name => name == state) else fail :unknown_state(state)
  Tally { machine, origin, length, pieces: Pieces(machine.signature) }
}

// Adds a summary, and joins it to any neighbors that have arrived. An empty one changes nothing,
// even past the end, which is where a reader that has run out of input makes one.
pub fn Tally.add(edit self, summary: Summary) fails Refusal {
  spec chunk = summary.range
  spec is_foreign = summary.signature != old @machine.signature
  spec is_past_end = old @length is some(length) and not chunk.is_empty() and chunk.end > length

  // A chunk is refused if it overlaps, is past the end or is another table's, and only then.
  claim fails
    == (is_foreign or is_past_end or any at: Position { chunk.has(at) and (old self).covers(at) })

  // A refusal gives a true reason, with the stream's own length or symbols that really overlap.
  claim if fails reason {
    if is_foreign {
      reason is :other_machine
    } else if is_past_end {
      reason is :past_end(length) and @length == length
    } else {
      reason is :overlap(both) and (old @pieces).is_last_overlap(chunk, both)
    }
  }

  claim if fails or chunk.is_empty() { identical(self, old self) }
  claim @machine == old @machine and @origin == old @origin and @length == old @length
  claim if succeeds {
    every at: Position { @covers(at) == ((old self).covers(at) or chunk.has(at)) }
  }

  claim every stream: List<u8> {
    if (old self).describes(stream) and summary.describes(@machine, stream) { @describes(stream) }
  }

  if summary.signature != @machine.signature { fail :other_machine }
  if summary.range.is_empty() { return }
  if @length is some(length) and summary.range.end > length { fail :past_end(length) }
  @pieces.add(summary)
}

// Says where the stream ends. That can't change later, or a final report could turn out wrong.
pub fn Tally.set_length(edit self, length: Position) fails Refusal {
  claim fails
    == ((old @length is some(known) and known != length)
      or any at: Position { at >= length and @covers(at) })
  claim if fails reason {
    if old @length is some(known) {
      reason == :other_length(known)
    } else {
      reason == :past_end(length)
    }
  }

  claim identical(@pieces, old @pieces) and @machine == old @machine and @origin == old @origin
  claim @length == if succeeds { some(length) } else { old @length }

  if @length is some(known) and known != length { fail :other_length(known) }
  if @pieces.end() > length { fail :past_end(length) }
  @length = length
}

// The ranges that no chunk has covered yet, in order. While the stream's length is unknown, these
// are just the gaps before the furthest chunk.
pub fn Tally.missing(self) -> List<Range> {
  claim every at: Position {
    (any gap in result { gap.has(at) }) == (at < (@length else @pieces.end()) and not @covers(at))
  }

  // Each gap is listed once, whole and in its place.
  claim are_nonempty(result) and are_in_order_and_apart(result)

  @pieces.gaps(@length else @pieces.end())
}

// Whether the report would be final. It takes no longer for many gaps or a large table.
pub fn Tally.is_complete(self) -> Bool {
  claim result
    == (@length is some(length) and every at: Position {
      if at < length { @covers(at) }
    })

  claim never allocates

  @length == @pieces.prefix_end
}

pub fn Tally.report(self) -> Report {
  claim (result is :final(_)) == @is_complete()
  claim if result is :partial(partial) {
    partial.missing == @missing() and not @covers(partial.counted) and every at: Position {
      if at < partial.counted { @covers(at) }
    }
  }

  // Whatever order the chunks came in, the results are those of one sequential pass.
  claim every stream: List<u8> {
    if @describes(stream) and @length == stream.size and result is :final(results) {
      results.are_final(@machine, @origin, stream)
    }
  }

  claim every stream: List<u8> {
    if @describes(stream) and result is :partial(partial) {
      partial.counted <= stream.size
        and partial.so_far.are_so_far(@machine, @origin, stream[..partial.counted])
    }
  }

  // Any span that's reported can be cut out of the stream, even if a summary was damaged.
  claim match result {
    :final(results) => @length is some(length) and spans_lie_within(results, length)
    :partial(partial) => spans_lie_within(partial.so_far, partial.counted)
  }

  (counted, effect) = (@pieces.prefix_end, @effect_so_far())
  if @is_complete() {
    return :final(Results.at_end(@machine, @origin, effect, counted))
  }

  :partial(Partial { counted, so_far: Results.of(@machine, @origin, effect), missing: @missing() })
}

// A final report's totals without anything that the endings add, or none if it isn't final yet.
// Add these up for each day but the last, when one stream is cut into several.
pub fn Tally.totals_before_endings(self) -> Map<Text, i128>? {
  claim (result is not none) == (@report() is :final(_))
  claim if result is some(totals) { totals.keys() == @machine.counters }
  claim every stream: List<u8> {
    if @could_be(stream) and result is some(totals) {
      every counter, name in @machine.counters {
        totals.get(name) is some(total) and total == count_in(@machine, @origin, stream, counter)
      }
    }
  }

  if not @is_complete() { return none }
  named(@machine.counters, @effect_so_far().counts)
}

// The effect of the symbols before the first gap, from the starting state.
fn Tally.effect_so_far(self) -> Effect {
  match @pieces.prefix() {
    some(prefix) => prefix.effects[@origin]
    none => Effect.of(@machine, @origin, 0, [])
  }
}

// What's certain from all that has arrived, including the chunks after a gap.
pub fn Tally.outlook(self) -> Outlook {
  claim result.totals.keys() == @machine.counters and result.longest.keys() == @machine.spans
  claim result.arrived == arrived_before(self, max_position) by { pieces_add_up(self) }

  // It's true, whatever the missing symbols turn out to be.
  claim every stream: List<u8> {
    if @could_be(stream) { is_true_of(result, self, stream) }
  } by {
    summing_up_is_true(result, self, stream)
  }

  // The laws in outlook/spec/laws.stet rest on this.
  claim every stream: List<u8> {
    if @describes(stream) {
      result.sums_up(@machine, @origin, stream, @length, @stretch_ranges())
    }
  }

  Outlook.of(@machine, @origin, @pieces.stretches(), @length)
}
