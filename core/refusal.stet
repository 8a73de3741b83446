import ./range { Range, max_position }

// Why a chunk wasn't accepted.
pub type Refusal =
  // The chunk starts before 0, or its end doesn't fit in an Int.
  | out_of_range
  // It was summarized with a different table.
  | other_machine
  // These symbols would be counted twice.
  | overlap(Range)
  // These symbols lie between the two summaries.
  | gap(Range)

pub Refusal is Shown {
  fn text(self) -> Text {
    match self {
      :out_of_range => "a chunk has to lie within 0..{max_position}"
      :other_machine => "the summary was made with a different table"
      :overlap(both) => "the chunks overlap at {both}"
      :gap(between) => "the chunks aren't neighbors, since {between} is missing"
    }
  }
}
