// What a stretch of symbols does to a machine that enters it in one particular state.

import ./machine { Changes, Machine, added }
import ./range { Position, max_position }
import ./spans { Mark, Track, track_of, tracks_join }
import ./spec/pass { count_in, finishing_marks, marked, marks_in, state_after }
import ./spec/span_bounds { ending_fits }

// A count is at most 2^63 symbols times 2^63 for each, so an i128 holds it in any grouping.
internal data Effect { state: Size, counts: List<i128>, tracks: List<Track> }

// Whether this is the effect of one pass over these symbols, of which the first is at `start`.
internal spec fn Effect.is_pass(
  self,
  machine: Machine,
  from: Size,
  start: Int,
  symbols: [u8],
) -> Bool {
  from < machine.states.size
    and 0 <= start
    and start + symbols.size <= max_position
    and @state == state_after(machine, from, symbols)
    and @counts.size == machine.counters.size
    and @tracks.size == machine.spans.size
    and (every counter, count in @counts { count == count_in(machine, from, symbols, counter) })
    and every span, track in @tracks {
      track == track_of(marks_in(machine, from, start, symbols, span))
    }
}

internal fn Effect.of(machine: Machine, from: Size, start: Position, symbols: [u8]) -> Effect {
  require from < machine.states.size, symbols.size <= max_position - start
  claim result.is_pass(machine, from, start, symbols)

  var effect = Effect {
    state: from,
    counts: List.filled(machine.counters.size, i128(0)),
    tracks: List.filled(machine.spans.size, Track {}),
  }

  for at, symbol in symbols {
    invariant effect.is_pass(machine, from, start, symbols[..at])

    step = machine.step(effect.state, symbol)
    effect.apply(step.changes, start + at, start + at + 1)
    effect.state = step.next

    prove every span, track in effect.tracks {
      track == track_of(marks_in(machine, from, start, symbols[..at + 1], span))
    } by {
      tracks_join(
        marks_in(machine, from, start, symbols[..at], span),
        marked(step.changes.edges, start + at, start + at + 1, span),
      )
    }
  }

  effect
}

// Makes the changes of a symbol that lies between these two positions.
internal inline fn Effect.apply(edit self, changes: Changes, before: Position, after: Position) {
  proved require changes.fit(@counts.size, @tracks.size)
  claim @state == old @state
    and @counts.size == old @counts.size
    and @tracks.size == old @tracks.size
  claim every counter, count in @counts {
    count == (old @counts)[counter] + added(changes.adds, counter)
  }

  claim every span, track in @tracks {
    track == (old @tracks)[span].then(track_of(marked(changes.edges, before, after, span)))
  }

  for add in changes.adds { @counts[add.counter] += add.amount }

  for at, each in changes.edges {
    invariant every span, track in @tracks {
      track == (old @tracks)[span].then(track_of(marked(changes.edges[..at], before, after, span)))
    }

    mark = Mark { edge: each.edge, at: if each.is_after { after } else { before } }
    @tracks[each.span] = @tracks[each.span].then(Track.of(mark))

    proof spans.grouping_is_ignored(
      (old @tracks)[each.span],
      track_of(marked(changes.edges[..at], before, after, each.span)),
      Track.of(mark),
    )
  }
}

// This effect followed by the stream's end: the last state's ending runs, and open spans close.
internal fn Effect.finished(self, machine: Machine, end: Position) -> Effect {
  require @state < machine.states.size
  require @counts.size == machine.counters.size, @tracks.size == machine.spans.size

  claim result.is_finish(self, machine, end) by {
    prove every span, track in result.tracks {
      track == @tracks[span].then(track_of(finishing_marks(machine.endings[@state], end, span)))
    } by {
      spans.grouping_is_ignored(
        @tracks[span],
        track_of(marked(machine.endings[@state].edges, end, end, span)),
        Track.of(Mark { edge: :close, at: end }),
      )
    }
  }

  claim every start: Position {
    every span, track in result.tracks {
      if @tracks[span].lies_within(start, end) { track.lies_within(start, end) }
    }
  } by {
    ending_fits(@tracks[span], machine.endings[@state].edges, start, end, span)
  }

  var ended = copy self
  ended.apply(machine.endings[@state], end, end)
  for edit track in ended.tracks { track = track.then(Track.of(Mark { edge: :close, at: end })) }
  ended
}

internal spec fn Effect.is_finish(self, before: Effect, machine: Machine, end: Position) -> Bool {
  ending = machine.endings.get(before.state) else return false
  @state == before.state
    and @counts.size == before.counts.size
    and @tracks.size == before.tracks.size
    and (every counter, count in @counts {
      count == before.counts[counter] + added(ending.adds, counter)
    })
    and every span, track in @tracks {
      track == before.tracks[span].then(track_of(finishing_marks(ending, end, span)))
    }
}

// This effect followed by the next, which has to begin in the state where this one ends.
internal fn Effect.then(self, next: Effect) -> Effect {
  require @counts.size == next.counts.size, @tracks.size == next.tracks.size
  proved require every counter, count in @counts {
    i128.min_value() <= count + next.counts[counter] <= i128.max_value()
  }

  claim result.is_join(self, next)

  Effect {
    state: next.state,
    counts: List.filled_by(@counts.size, counter => @counts[counter] + next.counts[counter]),
    tracks: List.filled_by(@tracks.size, span => @tracks[span].then(next.tracks[span])),
  }
}

internal spec fn Effect.is_join(self, left: Effect, right: Effect) -> Bool {
  @state == right.state
    and @counts.size == left.counts.size == right.counts.size
    and @tracks.size == left.tracks.size == right.tracks.size
    and (every counter, count in @counts { count == left.counts[counter] + right.counts[counter] })
    and every span, track in @tracks { track == left.tracks[span].then(right.tracks[span]) }
}

// Joining the effects of two neighbors gives the effect of one pass over both.
internal proof fn passes_join(
  machine: Machine,
  from: Size,
  start: Int,
  first: [u8],
  second: [u8],
  left: Effect,
  right: Effect,
  both: Effect,
) {
  require left.is_pass(machine, from, start, first)
  require right.is_pass(machine, left.state, start + first.size, second)
  require both.is_join(left, right)
  claim both.is_pass(machine, from, start, first + second)

  pass.state_carries_on(machine, from, first, second)
  prove every counter, count in both.counts {
    count == count_in(machine, from, first + second, counter)
  } by {
    pass.count_carries_on(machine, from, first, second, counter)
  }

  prove every span, track in both.tracks {
    track == track_of(marks_in(machine, from, start, first + second, span))
  } by {
    pass.marks_carry_on(machine, from, start, first, second, span)
    tracks_join(
      marks_in(machine, from, start, first, span),
      marks_in(machine, left.state, start + first.size, second, span),
    )
  }
}
