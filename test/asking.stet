// Times 200,000 shuffled chunks, with and without asking after each whether the tally is complete.

import chunkcount { Machine, Summary, Tally }
import random
import ./outages { outages }

const chunks = 200_000

fn main() -> u8 {
  (silent, _) = time_chunks(_ => false)
  (asking, yeses) = time_chunks(tally => tally.is_complete())
  Console.print("{chunks} chunks took {silent}, and {asking} when asking after each")
  if yeses != [chunks - 1] { Log.line("only the last chunk should complete the tally") }
  if yeses == [chunks - 1] and asking < silent * 3 + 1s { 0 } else { 1 }
}

// Returns the time, and the index of each chunk after which the answer was yes.
fn time_chunks(ask: fn(Tally) -> Bool) -> (Duration, List<Int>) {
  var starts = List.filled_by(chunks, index => 4 * index), rng = random.new(1)
  rng.shuffle(edit starts)

  var tally = Tally(Machine(outages()), 4 * chunks), yeses = List<Int>()
  started = Clock.monotonic()
  for index, start in starts {
    tally.add(Summary.of(tally.machine, start, "x.x."))
    if ask(tally) { yeses.push(index) }
  }

  (Clock.monotonic() - started, yeses)
}
