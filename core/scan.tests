import ../tests/samples

test "reading in blocks gives each state's own effect, on either side of a block's end" {
  machine = Machine(each(samples.words(), samples.quotes()))
  text = `some "quoted words" and others `.repeat(20)
  symbols = text[..each(0, 1, 63, 64, 65, 128, 129, 600)]
  separate = List.filled_by(2, from => Effect.of(machine, from, 9, symbols))
  expect from_every_state(machine, 9, symbols) == separate
}

test "runs that have met share one reading of the next block" {
  machine = Machine(samples.words())
  onward = run_block(machine, from_every_state(machine, 0, "a"), 1, "bc")
  expect onward.count(effect => effect is not none) == 1
}
