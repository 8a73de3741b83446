// Places in a stream.

pub const max_position = 0x7fff_ffff_ffff_ffff

// The number of symbols that come before a place in the stream.
pub type Position = Int where 0 <= it <= max_position

// The symbols from start up to end, which isn't included.
pub data Range { start: Position, end: Position }

pub fn Range.size(self) -> Int { @end - @start }

pub Range is Shown {
  fn text(self) -> Text { "{@start}..{@end}" }
}
