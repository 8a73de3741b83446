// Keeps one summary for each unbroken range of a stream that has arrived.

import sorted { SortedMap }
import ./machine { Machine, Signature }
import ./outlook/spec/readings { has_passes }
import ./outlook/stretch { Stretch, are_stretches, ranges_of }
import ./range { Position, Range, are_in_order_and_apart, are_nonempty }
import ./refusal { Refusal }
import ./summary { Summary }

internal type Pieces {
  internal readonly signature: Signature,
  by_start: SortedMap<Int, Summary>,
  // Where the piece at position 0 ends, or 0 if there's none. It's kept here to save a search.
  internal readonly prefix_end: Position,
}
  claim @by_start.is_valid()
  claim every piece in @by_start.entries() {
    piece.key == piece.value.range.start
      and piece.key < piece.value.range.end
      and piece.value.signature == @signature
  }
  // Neighbors have been joined, so there's a gap between any two pieces.
  claim every left in @by_start.entries() {
    every right in @by_start.entries() {
      if left.key < right.key { left.value.range.end < right.key }
    }
  }
  claim every piece in @by_start.entries() {
    if piece.key == 0 { piece.value.range.end == @prefix_end }
  }
  claim @prefix_end == 0 or any piece in @by_start.entries() { piece.key == 0 }

internal spec fn Pieces.covers(self, at: Position) -> Bool {
  any piece in @by_start.entries() { piece.value.range.has(at) }
}

internal spec fn Pieces.describes(self, machine: Machine, stream: [u8]) -> Bool {
  every piece in @by_start.entries() { piece.value.describes(machine, stream) }
}

internal spec fn Pieces.ranges(self) -> [Range] {
  @by_start.entries().map(piece => piece.value.range)
}

// Whether `both` is all of the last unbroken part of the chunk that's covered already.
internal spec fn Pieces.is_last_overlap(self, chunk: Range, both: Range) -> Bool {
  chunk.start <= both.start < both.end <= chunk.end
    and (both.start == chunk.start or not @covers(both.start - 1))
    and every at: Position {
      if both.start <= at < chunk.end { @covers(at) == (at < both.end) }
    }
}

internal fn Pieces.new(signature: Signature) -> Pieces {
  Pieces { signature, by_start: SortedMap.new(), prefix_end: 0 }
}

// Adds a summary, and joins it to the pieces on either side.
internal fn Pieces.add(edit self, summary: Summary) fails Refusal {
  require summary.signature == @signature, not summary.range.is_empty()
  claim @signature == old @signature
  claim fails == any at: Position { summary.range.has(at) and (old self).covers(at) }
  claim if fails reason {
    reason is :overlap(both) and (old self).is_last_overlap(summary.range, both)
  }

  claim if fails { identical(self, old self) }
  claim if succeeds {
    every at: Position {
      @covers(at) == ((old self).covers(at) or summary.range.has(at))
    }
  }

  claim every machine: Machine {
    every stream: List<u8> {
      if (old self).describes(machine, stream) and summary.describes(machine, stream) {
        @describes(machine, stream)
      }
    }
  }

  // If any piece overlaps the summary, the last one that starts before its end does.
  var joined = match @last_before(summary.range.end) {
    some(left) if left.range.overlap(summary.range) is some(both) => fail :overlap(both)
    some(left) if left.range.end == summary.range.start => left.then(summary)
    else => summary
  }

  if @by_start.remove(summary.range.end) is some(right) { joined = joined.then(right) }
  if joined.range.start == 0 { @prefix_end = joined.range.end }
  _ = @by_start.put(joined.range.start, joined)
}

fn Pieces.last_before(self, at: Position) -> read Summary? {
  claim if result is some(found) {
    found.range.start < at and any piece in @by_start.entries() { piece.value == found }
  }

  claim every piece in @by_start.entries() {
    if piece.key < at { result is some(found) and piece.key <= found.range.start }
  }

  var earlier = @by_start.iter().less_than(at).descending()
  (try earlier.next()).value
}

// The summary of all that comes before the first gap, unless the stream starts with one.
internal fn Pieces.prefix(self) -> read Summary? {
  claim (result?.range.end else 0) == @prefix_end and not @covers(@prefix_end)
  claim if result is some(first) {
    first.range.start == 0 and any piece in @by_start.entries() { piece.value == first }
  }

  @by_start.get(0)
}

// Where the last piece ends, or 0 if there are none.
internal fn Pieces.end(self) -> Position {
  claim result == 0 or @covers(result - 1)
  claim every at: Position {
    if @covers(at) { at < result }
  }

  @by_start.last()?.value.range.end else 0
}

// All of the pieces, in order.
internal fn Pieces.stretches(self) -> List<Stretch> {
  spec all = @by_start.entries()

  claim ranges_of(result) == @ranges()
  claim every stretch in result {
    stretch.range.start < stretch.range.end and not stretch.is_finished
  }

  claim every at: Position {
    @covers(at) == any stretch in result { stretch.range.has(at) }
  }

  claim every machine: Machine {
    every stream: List<u8> {
      if @describes(machine, stream) {
        every stretch in result { has_passes(stretch, machine, stream) }
      }
    }
  }

  claim every machine: Machine {
    if machine.signature == @signature { are_stretches(result, machine) }
  }

  var stretches = List<Stretch>()
  for piece in @by_start.iter() {
    invariant stretches.size <= all.size and _rest.entries() == all[stretches.size..]
    invariant every index, stretch in stretches {
      stretch.range == all[index].value.range and stretch.effects == all[index].value.effects
    }

    stretches.push(Stretch { range: piece.value.range, effects: piece.value.effects })
  }

  // A summary's own claims give the first of these, and the order of the pieces gives the second.
  prove every machine: Machine {
    every index, stretch in stretches {
      if machine.signature == all[index].value.signature {
        stretch.fits(machine) and stretch.is_bounded()
      }
    }
  }

  prove are_in_order_and_apart(ranges_of(stretches))

  stretches
}

// The ranges up to `end` that no piece covers.
internal fn Pieces.gaps(self, end: Position) -> List<Range> {
  proved require every at: Position {
    if @covers(at) { at < end }
  }

  claim every at: Position {
    (any gap in result { gap.has(at) }) == (at < end and not @covers(at))
  }

  claim are_nonempty(result) and are_in_order_and_apart(result)

  spec all = @by_start.entries()
  prove every piece in all {
    @covers(piece.value.range.end - 1) and piece.value.range.end <= end
  }

  var gaps = List<Range>(), reached: Position = 0
  for piece in @by_start.iter() {
    spec done = all.size - _rest.entries().size

    invariant 0 <= done and _rest.entries() == all[done..]
    invariant reached == if done == 0 { 0 } else { all[done - 1].value.range.end }

    // A piece lies between each gap and the next one.
    invariant are_nonempty(gaps) and are_in_order_and_apart(gaps)
    invariant every gap in gaps { gap.end < reached }
    invariant every at: Position {
      (any gap in gaps { gap.has(at) }) == (at < reached and not @covers(at))
    }

    range = piece.value.range
    if reached < range.start { gaps.push(Range { start: reached, end: range.start }) }
    reached = range.end
  }

  if reached < end { gaps.push(Range { start: reached, end }) }
  gaps
}
