import ../tests/samples
import ./range { Range }

test "the effect of a stretch depends on the state that it's entered in" {
  machine = Machine(samples.words())
  (gap, word) = (0, 1)
  expect Effect.of(machine, gap, 0, "ab c").counts == [2]
  expect Effect.of(machine, word, 0, "ab c").counts == [1]
}

test "spans are placed in the whole stream" {
  effect = Effect.of(Machine(samples.quotes()), 0, 100, `a "bc" "`)
  expect effect.state == 1
  expect effect.tracks[0].longest() == Range { start: 103, end: 105 }
}

test "two effects join into the effect of both stretches" {
  machine = Machine(each(samples.words(), samples.quotes()))
  text = `a "quoted word" and "b`
  cut = each(0..=text.size)
  left = Effect.of(machine, 0, 0, text[..cut])
  right = Effect.of(machine, left.state, cut, text[cut..])
  expect left.then(right) == Effect.of(machine, 0, 0, text)
}
