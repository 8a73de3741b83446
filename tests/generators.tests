// Draws random tables, streams, cuts and orders of arrival.

import chunkcount {
  Action, Ending, Machine, Refusal, Row, Summary, Symbols, Table, TableError, Tally,
}
import random { Rng }

fn any_actions(edit rng: Rng) -> List<Action> {
  List.filled_by(rng.below(4), _ => {
    name = if rng.below(2) == 0 { "x" } else { "y" }
    match rng.below(8) {
      0 | 1 => Action.open(name)
      2 => :open_after(name)
      3 => :close(name)
      4 => :close_after(name)
      5 => :discard(name)
      else => :add(name, rng.below(21) - 10)
    }
  })
}

// The states are first named in any order, and each has any number of endings, in no order.
pub fn any_table(edit rng: Rng) -> Table {
  states = 1 + rng.below(5)
  var rows = List<Row>(), order = List.filled_by(states, state => state)
  for on in [Symbols.one_of([0, 3]), :between(2, 4), :other] {
    rng.shuffle(edit order)
    for from in order {
      to = rng.below(states)
      rows.push(Row { from: "{from}", on, to: "{to}", actions: any_actions(edit rng) })
    }
  }

  endings = List.filled_by(rng.below(3 * states + 1), _ => Ending {
    state: "{rng.below(states)}",
    actions: any_actions(edit rng),
  })

  Table { start: "{rng.below(states)}", counters: ["x", "y"], spans: ["y", "x"], rows, endings }
}

// Nearly every random table discards both of its spans somewhere, and so would never have an open
// one counted. These never discard "x".
pub fn any_outlook_table(edit rng: Rng) -> Table {
  var source = any_table(edit rng)
  for edit row in source.rows { row.actions.retain(action => action != :discard("x")) }
  for edit ending in source.endings { ending.actions.retain(action => action != :discard("x")) }
  source
}

// Some symbols come in long runs, so that spans cross many chunks.
pub fn any_stream(edit rng: Rng) -> List<u8> {
  var stream = List<u8>()
  for _ in 0..rng.below(30) {
    run = if rng.below(8) == 0 { rng.below(60) } else { 1 }
    stream.grow_by(run, u8(rng.below(6)))
  }

  stream
}

// Cuts the stream into chunks, of which some may be empty.
pub fn any_chunks(edit rng: Rng, machine: Machine, stream: [u8], start: Int = 0) -> List<Summary> {
  cuts = (
    List.filled_by(rng.below(10), _ => Int(rng.below(stream.size + 1))) + [0, stream.size]
  ).sorted()
  List.filled_by(
    cuts.size - 1,
    i => Summary.of(machine, start + cuts[i], stream[cuts[i]..cuts[i + 1]]),
  )
}

// A tally whose stream starts where this table's plain pass does. Either it names no state, or its
// machine's table has any start, and it names the one that this table has.
pub fn each_tally(edit rng: Rng, source: Table, length: Size? = none) -> Tally {
  if each(true, false) { return Tally(Machine(source), length) }
  start = source.rows[rng.below(source.rows.size)].from
  Tally.starting_in(Machine(Table { ..source, start }), source.start, length)
}

// Calls `check` on an empty tally, and again as each chunk and the length arrive, in any order.
pub fn watch_arrivals<E>(
  edit rng: Rng,
  source: Table,
  stream: [u8],
  check: fn(Tally, [Bool]) fails E,
) fails E | Refusal | TableError {
  var tally = each_tally(edit rng, source), has_arrived = List.filled(stream.size, false)
  var arrivals: List<Summary?> = any_chunks(edit rng, tally.machine, stream).map(each => some(each))
  arrivals.push(none)
  rng.shuffle(edit arrivals)

  check(tally, has_arrived)
  for arrival in arrivals {
    if arrival is some(chunk) {
      tally.add(chunk)
      has_arrived[chunk.range.start..chunk.range.end].fill(true)
    } else {
      tally.set_length(stream.size)
    }

    check(tally, has_arrived)
  }
}
