// Places in a stream.

import bytes { Bytes }
import json { Json }

pub const max_position = 0x7fff_ffff_ffff_ffff

// The number of symbols that come before a place in the stream.
pub type Position = Int where 0 <= it <= max_position

// The symbols from start up to end, which isn't included.
pub data Range { start: Position, end: Position }

pub Range is Bytes, Json

pub Range is Shown {
  fn text(self) -> Text { "{@start}..{@end}" }
}

pub fn Range.size(self) -> Int { @end - @start }

pub fn Range.is_empty(self) -> Bool { @end <= @start }

pub fn Range.has(self, position: Int) -> Bool { @start <= position < @end }

// The symbols that are in both ranges, if there are any.
internal fn Range.overlap(self, other: Range) -> Range? {
  claim every at: Position {
    (result is some(both) and both.has(at)) == (@has(at) and other.has(at))
  }

  claim if result is some(both) { @has(both.start) and other.has(both.start) }

  common = Range { start: max(@start, other.start), end: min(@end, other.end) }
  if common.is_empty() { none } else { common }
}

// Whether each range ends before any later one starts, with a gap between them.
pub spec fn are_in_order_and_apart(ranges: [Range]) -> Bool {
  every later in 0..ranges.size {
    every earlier in 0..later { ranges[earlier].end < ranges[later].start }
  }
}

pub spec fn are_nonempty(ranges: [Range]) -> Bool {
  every range in ranges { range.start < range.end }
}
