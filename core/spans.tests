// In a picture, "(" opens a span, ")" closes it and "x" discards it.
fn track(picture: Str, start: Size, end: Size) -> Track {
  var so_far = Track {}
  for at in start..end {
    edge: Edge = match picture[at] {
      '(' => :open
      ')' => :close
      'x' => :discard
      else => continue
    }

    so_far = so_far.then(Track.of(Mark { edge, at }))
  }

  so_far
}

fn expect_longest(picture: Str, expected: Range?) {
  for cut in 0..=picture.size {
    expect track(picture, 0, cut).then(track(picture, cut, picture.size)).longest() == expected
  }
}

test "a span is found wherever it's cut" {
  expect_longest("().(...).(.)", Range { start: 3, end: 7 })
}

test "the earliest span wins a tie" { expect_longest("(.)(.)(.)", Range { start: 0, end: 2 }) }

test "opening an open span keeps its start" {
  expect_longest("()(.(.)", Range { start: 2, end: 6 })
}

test "closing a closed span does nothing" { expect_longest(")()...)", Range { start: 1, end: 2 }) }

test "a discarded span doesn't count" { expect_longest("(...x)()", Range { start: 6, end: 7 }) }

test "a span doesn't count until it's closed" { expect_longest(each("", "..", ").(.."), none) }
