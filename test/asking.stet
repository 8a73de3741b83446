// Times asking whether a tally is complete.

import chunkcount { Machine, Row, Summary, Tally }
import random
import ../tests/samples { outages }

const chunks = 200_000

fn main() -> u8 {
  if is_quick_after_each_chunk() and is_quick_at_any_size() { 0 } else { 1 }
}

fn is_quick_after_each_chunk() -> Bool {
  (silent, _) = time_chunks(_ => false)
  (asking, yeses) = time_chunks(tally => tally.is_complete())
  Console.print("{chunks} chunks took {silent}, and {asking} when asking after each")
  if yeses != [chunks - 1] { Log.line("only the last chunk should complete the tally") }
  yeses == [chunks - 1] and asking < silent * 3 + 1s
}

// Adds shuffled chunks. Returns the time, and the index of each after which the answer was yes.
fn time_chunks(ask: fn(Tally) -> Bool) -> (Duration, List<Int>) {
  var starts = List.filled_by(chunks, index => 4 * index), rng = random.new(1)
  rng.shuffle(edit starts)

  var tally = Tally(Machine(outages()), 4 * chunks), yeses = List<Int>()
  started = Clock.monotonic()
  for index, start in starts {
    tally.add(Summary.of(tally.machine, start, "x.x."))
    if ask(tally) { yeses.push(index) }
  }

  (Clock.monotonic() - started, yeses)
}

fn is_quick_at_any_size() -> Bool {
  small = time_questions(gaps: 1, extra_states: 0)
  many_gaps = time_questions(gaps: 100_000, extra_states: 0)
  large_table = time_questions(gaps: 1, extra_states: 1000)
  Console.print("asking took {small}, {many_gaps} with many gaps, {large_table} with a large table")
  max(many_gaps, large_table) < small * 3 + 500ms
}

// Asks ten million times. Each extra state comes with a counter.
fn time_questions(gaps: Size, extra_states: Size) -> Duration {
  var source = outages()
  for index in 0..extra_states {
    source.counters.push("{index}")
    source.rows.push(Row { from: "{index}", on: :other, to: "up", actions: [:add("{index}", 1)] })
  }

  var tally = Tally(Machine(source), 2 * gaps)
  for index in 0..gaps { tally.add(Summary.of(tally.machine, 2 * index, "x")) }

  // Choosing between two at random keeps the compiler from asking just once.
  tallies = [tally, Tally(tally.machine, 0)]
  var rng = random.new(1)
  started = Clock.monotonic()
  for _ in 0..10_000_000 {
    chosen = rng.below(2)
    if tallies[chosen].is_complete() != (chosen == 1) { panic("only the empty one is complete") }
  }

  Clock.monotonic() - started
}
