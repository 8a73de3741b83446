// Laws about several calls together. This file is only here for its proofs.

must only panic explicitly

import json
import ./chunkcount { Machine, Position, Range, Report, Results, Summary, Table, Tally }
import ./core/results { spans_lie_within }
import ./core/spec/agreement
import ./core/spec/meaning {
  are_final_results, are_results_so_far, are_totals_before_endings, final_total, state_reached,
  total_of, with_start,
}
import ./core/spec/validity { is_valid }

// Goes from a table as its user wrote it to a report. Whichever chunks arrive, in any order, the
// results are what that table finds in one pass, from the named state or else from its own start.
pub fn count_by_table(source: Table, state: Text?, stream: List<u8>, chunks: [Range]) -> Report {
  spec started = if state is some(name) { with_start(source, name) } else { source }

  require every chunk in chunks { chunk.start <= chunk.end <= stream.size }
  claim succeeds == (is_valid(source) and any row in source.rows { row.from == started.start })
  claim if succeeds and result is :final(results) { are_final_results(results, started, stream) }
  claim if succeeds and result is :partial(partial) {
    partial.counted <= stream.size
      and are_results_so_far(partial.so_far, started, stream[..partial.counted])
  }

  // Any span that's reported can be cut out of the stream.
  claim if succeeds {
    match result {
      :final(results) => spans_lie_within(results, stream.size)
      :partial(partial) => spans_lie_within(partial.so_far, partial.counted)
    }
  }

  machine = Machine(source)
  tally = match state {
    some(name) => Tally.starting_in(machine, name, stream.size)
    none => Tally(machine, stream.size)
  }

  spec origin = tally.origin
  report = count_in_chunks(tally, stream, chunks)

  proof if report is :final(results) {
    agreement.final_results_agree(results, machine, origin, source, stream)
  }

  proof if report is :partial(partial) {
    agreement.results_so_far_agree(
      partial.so_far,
      machine,
      origin,
      source,
      stream[..partial.counted],
    )
  }

  report
}

// Offers a new tally any chunks of a stream, in any order, and carries on past those that it
// refuses. If the report is then final, the chunks covered the stream, and its results are those of
// one pass.
pub fn count_in_chunks(take tally: Tally, stream: List<u8>, chunks: [Range]) -> Report {
  spec machine = old tally.machine
  spec origin = old tally.origin

  proved require tally.length == stream.size and tally.describes(stream)
  proved require every at: Position { not tally.covers(at) }
  require every chunk in chunks { chunk.start <= chunk.end <= stream.size }
  claim succeeds
  claim if succeeds and result is :final(results) { results.are_final(machine, origin, stream) }

  claim if succeeds and result is :partial(partial) {
    partial.counted <= stream.size
      and partial.so_far.are_so_far(machine, origin, stream[..partial.counted])
  }

  claim if succeeds and result is :final(_) {
    every at: Position {
      if at < stream.size {
        any chunk in chunks { chunk.has(at) }
      }
    }
  }

  for chunk in chunks {
    invariant tally.length == stream.size and tally.describes(stream)
    invariant every at: Position {
      if tally.covers(at) {
        any each in chunks { each.has(at) }
      }
    }

    summary = Summary.of(tally.machine, chunk.start, stream[chunk.start..chunk.end])
    tally.add(summary) catch _ { continue }
  }

  tally.report()
}

// Naming the table's own start makes the very same tally as naming none, so no answer can differ.
pub fn start_both_ways(source: Table, length: Position?) -> (Tally, Tally) {
  claim succeeds == is_valid(source)
  claim if succeeds { identical(result.0, result.1) }

  machine = Machine(source)
  (Tally.starting_in(machine, source.start, length), Tally(machine, length))
}

// A caller who fetches each missing range has none of them refused, and then has the whole answer.
pub fn fetch_what_is_missing(take tally: Tally, stream: List<u8>) -> Report {
  proved require tally.length == stream.size and tally.describes(stream)
  claim succeeds
  claim if succeeds {
    result is :final(results) and results.are_final((old tally).machine, (old tally).origin, stream)
  }

  missing = tally.missing()
  for done, gap in missing {
    invariant tally.length == stream.size and tally.describes(stream)
    invariant every at: Position {
      tally.covers(at)
        == ((old tally).covers(at) or any index in 0..done { missing[index].has(at) })
    }

    tally.add(Summary.of(tally.machine, gap.start, stream[gap.start..gap.end]))
  }

  tally.report()
}

// A table reads back unchanged from its JSON, strictly or not.
pub fn read_back(source: Table) -> (Table, Table) {
  claim succeeds
  claim if succeeds { result.0 == source and result.1 == source }

  written = json.encode(source)
  (json.decode<Table>(written), json.decode_strict<Table>(written))
}

// And its summaries then join with the original's.
pub fn join_across_json(source: Table, first: List<u8>, second: List<u8>) -> Summary {
  claim succeeds == is_valid(source)

  (_, reread) = read_back(source)
  Summary.of(Machine(source), 0, first).join(Summary.of(Machine(reread), first.size, second))
}

// Cuts a stream into days at any midnights, carries the state over, and adds up one counter as
// README.md says to. That gives the total of one pass over the whole stream.
pub fn add_up_days(source: Table, stream: List<u8>, midnights: [Size], counter: Text) -> i128 {
  require source.counters.has(counter), midnights.is_sorted()
  require every midnight in midnights { midnight <= stream.size }
  claim succeeds == is_valid(source)
  claim if succeeds { result == final_total(source, stream, counter) }

  machine = Machine(source)
  var state = source.start, begun: Size = 0, sum: i128 = 0
  for midnight in midnights {
    invariant machine.states.has(state) and state == state_reached(source, stream[..begun])
    invariant sum == total_of(source, stream[..begun], counter)

    (results, before_endings) = count_day(machine, source, state, stream[begun..midnight])

    proof agreement.day_carries_on(
      machine,
      source,
      stream[..begun],
      stream[begun..midnight],
      counter,
    )

    sum += before_endings[counter]
    state = results.state
    begun = midnight
  }

  (results, _) = count_day(machine, source, state, stream[begun..])

  proof agreement.day_carries_on(machine, source, stream[..begun], stream[begun..], counter)

  sum + results.totals[counter]
}

// A day's final results, and its totals before the endings.
fn count_day(
  machine: Machine,
  source: Table,
  state: Text,
  day: [u8],
) -> (Results, Map<Text, i128>) {
  proved require machine.follows(source), machine.states.has(state)
  claim succeeds
  claim if succeeds { machine.states.has(result.0.state) }
  claim if succeeds { are_final_results(result.0, with_start(source, state), day) }
  claim if succeeds {
    are_totals_before_endings(result.1, with_start(source, state), day)
  }

  var tally = Tally.starting_in(machine, state, day.size)
  tally.add(Summary.of(machine, 0, day))
  prove tally.could_be(day)

  :final(results) = tally.report() else panic("the whole day was added")
  before_endings = tally.totals_before_endings() else panic("the report is final")

  proof agreement.final_results_agree(results, machine, tally.origin, source, day)
  proof agreement.passes_agree(machine, tally.origin, source, day)

  (results, before_endings)
}
