import ./range { Position, Range, max_position }

// Why a chunk, or a stream's length, wasn't accepted.
pub type Refusal =
  // The chunk starts before 0, or its end doesn't fit in an Int.
  | out_of_range
  // It was summarized with a different table.
  | other_machine
  // These symbols would be counted twice.
  | overlap(Range)
  // These symbols lie between the two summaries.
  | gap(Range)
  // A chunk would reach past the end of a stream of this length.
  | past_end(Position)
  // The stream has already been given this other length.
  | other_length(Position)

pub Refusal is Shown {
  fn text(self) -> Text {
    match self {
      :out_of_range => "a chunk has to lie within 0..{max_position}"
      :other_machine => "the summary was made with a different table"
      :overlap(both) => "the chunks overlap at {both}"
      :gap(between) => "the chunks aren't neighbors, since {between} is missing"
      :past_end(length) => "a chunk reaches past the stream's end at {length}"
      :other_length(length) => "the stream's length is already {length}"
    }
  }
}
