// Finds the longest span of one kind, from stretches of a stream that were read separately.

import ./range { Position, Range }

pub type Edge = open | close | discard

// Something that happened to the span at a place in the stream.
pub data Mark { edge: Edge, at: Position }

// Sums up any number of marks in constant space. A span may already be open when they begin, so
// the marks up to the first close or discard are kept apart from those that follow it.
pub data Track { first_open: Position? = none, rest: Rest? = none }

pub data Rest {
  // Where the first span ends. It's none if that span was discarded.
  first_close: Position?,
  // The longest span after the first.
  longest: Range? = none,
  // Where the span that's still open began.
  last_open: Position? = none,
}

pub fn Track.of(mark: Mark) -> Track {
  match mark.edge {
    :open => Track { first_open: mark.at }
    :close => Track { rest: Rest { first_close: mark.at } }
    :discard => Track { rest: Rest { first_close: none } }
  }
}

// The track of these marks followed by the next ones.
pub fn Track.then(self, next: Track) -> Track {
  left = @rest else return Track { first_open: @first_open else next.first_open, rest: next.rest }
  open = left.last_open else next.first_open
  right = next.rest else return Track { ..self, rest: Rest { ..left, last_open: open } }

  crossing = span_between(open, right.first_close)
  longest = longer(longer(left.longest, crossing), right.longest)
  Track { ..self, rest: Rest { ..left, longest, last_open: right.last_open } }
}

// The longest span that was closed, if none was open before the first mark.
pub fn Track.longest(self) -> Range? {
  rest = try @rest
  longer(span_between(@first_open, rest.first_close), rest.longest)
}

// Whether its positions are in order, and none is before `start` or after `end`.
pub fn Track.lies_within(self, start: Position, end: Position) -> Bool {
  opened = @first_open else start
  rest = @rest else return start <= opened <= end
  closed = rest.first_close else opened
  longest = rest.longest else Range { start: closed, end: closed }
  start <= opened <= closed <= longest.start <= longest.end <= (rest.last_open else end) <= end
}

fn span_between(open: Position?, close: Position?) -> Range? {
  Range { start: try open, end: try close }
}

// The earlier span wins a tie.
fn longer(earlier: Range?, later: Range?) -> Range? {
  first = earlier else return later
  if later is some(second) and second.size() > first.size() { second } else { first }
}

// What the marks mean, when they're read one by one. These definitions don't use tracks.

// Where the span that's open after these marks began. Opening an open span changes nothing.
internal spec fn open_since(marks: [Mark]) -> Position? {
  claim if result is some(start) {
    any mark in marks { mark.at == start }
  }

  last = try marks.last()
  if last.edge is :open { open_since(marks[..marks.size - 1]) else last.at } else { none }
}

// The span that the last of these marks closes, if it closes one.
internal spec fn just_closed(marks: [Mark]) -> Range? {
  last = try marks.last()
  start = try open_since(marks[..marks.size - 1])
  if last.edge is :close { Range { start, end: last.at } } else { none }
}

// The first of the longest spans that these marks close.
pub spec fn longest_span(marks: [Mark]) -> Range? {
  // No span is longer.
  claim every count in 0..=marks.size {
    if just_closed(marks[..count]) is some(span) {
      result is some(best) and best.end - best.start >= span.end - span.start
    }
  }

  if marks.is_empty() { return none }
  so_far = longest_span(marks[..marks.size - 1])
  span = just_closed(marks) else return so_far
  if so_far is some(best) and best.end - best.start >= span.end - span.start { best } else { span }
}

// The track that's built from these marks, one at a time.
pub spec fn track_of(marks: [Mark]) -> Track {
  last = marks.last() else return Track {}
  track_of(marks[..marks.size - 1]).then(Track.of(last))
}

pub proof fn grouping_is_ignored(a: Track, b: Track, c: Track) {
  claim a.then(b).then(c) == a.then(b.then(c))
}

// Joining two tracks loses nothing, wherever the marks were cut.
pub proof fn tracks_join(left: [Mark], right: [Mark]) {
  claim track_of(left).then(track_of(right)) == track_of(left + right)

  if right.last() is some(last) {
    tracks_join(left, right[..right.size - 1])
    grouping_is_ignored(track_of(left), track_of(right[..right.size - 1]), Track.of(last))
  }
}

// A track gives the same longest span as reading its marks one by one.
pub proof fn track_finds_longest(marks: [Mark]) {
  spec track = track_of(marks)

  claim track.longest() == longest_span(marks)
  claim open_since(marks)
    == if track.rest is some(rest) { rest.last_open } else { track.first_open }

  if not marks.is_empty() { track_finds_longest(marks[..marks.size - 1]) }
}
