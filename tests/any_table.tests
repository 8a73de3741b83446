// Compares the package with the plain pass, on random tables, streams, cuts and orders.

import chunkcount {
  Action, Bounds, CertainSpan, Ending, Machine, Partial, Range, Refusal, Report, Row, Summary,
  Symbols, Table, TableError, Tally,
}
import random { Rng }
import ./model { Pass, one_pass }
import ./outlook_model { plain_outlook }
import ./tallies { final_results, whole_tally }

fn any_actions(edit rng: Rng) -> List<Action> {
  List.filled_by(rng.below(4), _ => {
    name = if rng.below(2) == 0 { "x" } else { "y" }
    match rng.below(8) {
      0 | 1 => Action.open(name)
      2 => :open_after(name)
      3 => :close(name)
      4 => :close_after(name)
      5 => :discard(name)
      else => :add(name, rng.below(21) - 10)
    }
  })
}

// The states are first named in any order, and each has any number of endings, in no order.
fn any_table(edit rng: Rng) -> Table {
  states = 1 + rng.below(5)
  var rows = List<Row>(), order = List.filled_by(states, state => state)
  for on in [Symbols.one_of([0, 3]), :between(2, 4), :other] {
    rng.shuffle(edit order)
    for from in order {
      to = rng.below(states)
      rows.push(Row { from: "{from}", on, to: "{to}", actions: any_actions(edit rng) })
    }
  }

  endings = List.filled_by(rng.below(3 * states + 1), _ => Ending {
    state: "{rng.below(states)}",
    actions: any_actions(edit rng),
  })

  Table { start: "{rng.below(states)}", counters: ["x", "y"], spans: ["y", "x"], rows, endings }
}

// Some symbols come in long runs, so that spans cross many chunks.
fn any_stream(edit rng: Rng) -> List<u8> {
  var stream = List<u8>()
  for _ in 0..rng.below(30) {
    run = if rng.below(8) == 0 { rng.below(60) } else { 1 }
    stream.grow_by(run, u8(rng.below(6)))
  }

  stream
}

// Cuts the stream into chunks, of which some may be empty.
fn any_chunks(edit rng: Rng, machine: Machine, stream: [u8], start: Int = 0) -> List<Summary> {
  cuts = (
    List.filled_by(rng.below(10), _ => Int(rng.below(stream.size + 1))) + [0, stream.size]
  ).sorted()
  List.filled_by(
    cuts.size - 1,
    i => Summary.of(machine, start + cuts[i], stream[cuts[i]..cuts[i + 1]]),
  )
}

// A tally whose stream starts where this table's plain pass does. Either it names no state, or its
// machine's table has any start, and it names the one that this table has.
fn each_tally(edit rng: Rng, source: Table, length: Size? = none) -> Tally {
  if each(true, false) { return Tally(Machine(source), length) }
  start = source.rows[rng.below(source.rows.size)].from
  Tally.starting_in(Machine(Table { ..source, start }), source.start, length)
}

fn expected_report(source: Table, stream: [u8], has_arrived: [Bool]) -> Report {
  counted = has_arrived.find(false) else return :final(one_pass(source, stream, is_whole: true))
  var missing = List<Range>(), start = 0
  for run in has_arrived.chunks_by(each => each) {
    if not run[0] { missing.push(Range { start, end: start + run.size }) }
    start += run.size
  }

  :partial(Partial {
    counted,
    so_far: one_pass(source, stream[..counted], is_whole: false),
    missing,
  })
}

test "joining neighbors in any grouping gives the results of one pass" (seed: u64) {
  var rng = random.new(seed)
  source = any_table(edit rng)
  stream = any_stream(edit rng)
  var tally = each_tally(edit rng, source, stream.size)
  machine = tally.machine
  var parts = any_chunks(edit rng, machine, stream)
  while parts.size > 1 {
    at = rng.below(parts.size - 1)
    right = parts.remove(at + 1)
    parts[at] = parts[at].join(right)
  }

  expect parts[0] == Summary.of(machine, 0, stream)
  tally.add(parts[0])
  expect tally.report() == :final(one_pass(source, stream, is_whole: true))
}

test "chunks at the last positions that there are join just as well" (seed: u64) {
  var rng = random.new(seed)
  machine = Machine(any_table(edit rng))
  stream = any_stream(edit rng)
  start = Int.max_value() - stream.size
  var joined = Summary.of(machine, start, [])
  for part in any_chunks(edit rng, machine, stream, start) { joined = joined.join(part) }
  expect joined == Summary.of(machine, start, stream)
}

test "every report is right as the chunks of two readers arrive in any order" (seed: u64) {
  var rng = random.new(seed)
  source = any_table(edit rng)
  stream = any_stream(edit rng)
  var tally = each_tally(edit rng, source, stream.size)
  var chunks = any_chunks(edit rng, tally.machine, stream)
  chunks.append(any_chunks(edit rng, tally.machine, stream))
  rng.shuffle(edit chunks)

  var has_arrived = List.filled(stream.size, false)
  for chunk in chunks {
    Range { start, end } = chunk.range
    if has_arrived[start..end].has(true) {
      expect tally.add(chunk) fails :overlap(_)
    } else {
      tally.add(chunk)
      has_arrived[start..end].fill(true)
    }

    expect tally.report() == expected_report(source, stream, has_arrived)
  }
}

test "naming the table's own start gives the same answers as naming none" (seed: u64) {
  var rng = random.new(seed)
  source = any_outlook_table(edit rng)
  stream = any_stream(edit rng)
  machine = Machine(source)
  length: Size? = each(some(stream.size), none)
  var named = Tally.starting_in(machine, source.start, length), unnamed = Tally(machine, length)
  var chunks = any_chunks(edit rng, machine, stream)
  rng.shuffle(edit chunks)
  for chunk in chunks {
    named.add(chunk)
    unnamed.add(chunk)
    expect named.report() == unnamed.report() and named.outlook() == unnamed.outlook()
  }
}

test "days that carry their state on add up to one long pass" (seed: u64) {
  var rng = random.new(seed)
  source = any_table(edit rng)
  machine = Machine(source)
  days = List.filled_by(1 + rng.below(4), _ => any_stream(edit rng))
  var state = source.start, totals = Map.of(source.counters, name => (name, i128(0)))
  for index, day in days {
    var tally = Tally.starting_in(machine, state, day.size)
    for chunk in any_chunks(edit rng, machine, day) { tally.add(chunk) }
    results = final_results(tally)
    before_endings = tally.totals_before_endings() else panic("the report is final")
    added = if index == days.size - 1 { results.totals } else { before_endings }
    for name, total in added { totals[name] += total }
    state = results.state
  }

  whole = one_pass(source, days.flat_map(day => copy day), is_whole: true)
  expect totals == whole.totals and state == whole.state
}

test "any rows run as they're written, unless one can never match" (sets: List<Symbols>) {
  rows = List.filled_by(sets.size + 1, index => Row {
    from: "only",
    on: sets.get(index) else Symbols.other,
    to: "only",
    actions: [:add("{index}", 1)],
  })

  source = Table { start: "only", counters: List.filled_by(rows.size, index => "{index}"), rows }
  every_symbol = List.filled_by(256, code => u8(code))
  expected = one_pass(source, every_symbol, is_whole: true)
  if expected.totals.values().find(0) is some(unused) {
    expect Machine(source) fails :unused_row(index) and index == unused
    return
  }

  expect whole_tally(source, every_symbol).report() == :final(expected)
}

// Nearly every random table discards both of its spans somewhere, and so would never have an open
// one counted. These never discard "x".
fn any_outlook_table(edit rng: Rng) -> Table {
  var source = any_table(edit rng)
  for edit row in source.rows { row.actions.retain(action => action != :discard("x")) }
  for edit ending in source.endings { ending.actions.retain(action => action != :discard("x")) }
  source
}

// Calls `check` on an empty tally, and again as each chunk and the length arrive, in any order.
fn watch_arrivals<E>(edit rng: Rng, source: Table, stream: [u8], check: fn(Tally, [Bool]) fails E)
    fails E | Refusal | TableError {
  var tally = each_tally(edit rng, source), has_arrived = List.filled(stream.size, false)
  var arrivals: List<Summary?> = any_chunks(edit rng, tally.machine, stream).map(each => some(each))
  arrivals.push(none)
  rng.shuffle(edit arrivals)

  check(tally, has_arrived)
  for arrival in arrivals {
    if arrival is some(chunk) {
      tally.add(chunk)
      has_arrived[chunk.range.start..chunk.range.end].fill(true)
    } else {
      tally.set_length(stream.size)
    }

    check(tally, has_arrived)
  }
}

test "a tally is complete exactly when its report is final" (seed: u64) {
  var rng = random.new(seed)
  source = any_table(edit rng)
  stream = any_stream(edit rng)
  watch_arrivals(edit rng, source, stream, (tally, has_arrived) => {
    expect tally.is_complete() == (tally.report() is :final(_))
    expect tally.is_complete() == (tally.length is not none and not has_arrived.has(false))
  })
}

test "the totals before the endings are the plain pass's, once the report is final" (seed: u64) {
  var rng = random.new(seed)
  source = any_table(edit rng)
  stream = any_stream(edit rng)
  watch_arrivals(edit rng, source, stream, (tally, has_arrived) => {
    if tally.length is none or has_arrived.has(false) {
      expect tally.totals_before_endings() is none
    } else {
      expect tally.totals_before_endings() == one_pass(source, stream, is_whole: false).totals
    }
  })
}

// The plain outlook knows nothing of cuts or order.
test "every outlook is the plain one, as chunks and the length arrive in any order" (seed: u64) {
  var rng = random.new(seed)
  source = any_outlook_table(edit rng)
  stream = any_stream(edit rng)
  watch_arrivals(edit rng, source, stream, (tally, has_arrived) => {
    expect tally.outlook() == plain_outlook(source, stream, has_arrived, tally.length is not none)
  })
}

test "an outlook is true, whatever the missing symbols turn out to be" (seed: u64) {
  var rng = random.new(seed), filler = random.new(~seed)
  source = any_outlook_table(edit rng)
  stream = any_stream(edit rng)
  watch_arrivals(edit rng, source, stream, (tally, has_arrived) => {
    var whole = copy stream
    if tally.length is none { whole.append(any_stream(edit filler)) }
    for at in 0..stream.size {
      if not has_arrived[at] { whole[at] = u8(filler.below(6)) }
    }

    var pass = Pass(source, source.start), added = copy pass.totals
    for at in 0..=whole.size {
      before = copy pass.totals
      if at < whole.size { pass.read(source, at, [whole[at]]) } else { pass.finish(source, at) }
      is_counted = if at < whole.size {
        has_arrived.get(at) == true
      } else {
        tally.length is not none and has_arrived.last() != false
      }

      if is_counted {
        for name, total in pass.totals { added[name] += total - before[name] }
      }
    }

    outlook = tally.outlook()
    for name, bounds in outlook.totals { expect bounds.least <= added[name] <= bounds.most }
    for name, longest in outlook.longest {
      CertainSpan { size, within } = longest else continue
      expect pass.closed[name].any(
        span => min(span.end, within.end) - max(span.start, within.start) >= size
      )
    }
  })
}

test "a certain size never shrinks, and ends as the final report's" (seed: u64) {
  var rng = random.new(seed)
  source = any_outlook_table(edit rng)
  stream = any_stream(edit rng)
  var latest = Tally(Machine(source)).outlook()
  watch_arrivals(edit rng, source, stream, (tally, _) => {
    outlook = tally.outlook()
    for name, longest in latest.longest {
      if longest is some(earlier) {
        expect outlook.longest[name] is some(later) and later.size >= earlier.size
      }
    }

    latest = outlook
  })

  results = one_pass(source, stream, is_whole: true)
  expect latest.arrived == stream.size
  for name, total in results.totals {
    expect latest.totals[name] == Bounds { least: total, most: total }
  }

  for name, longest in results.longest {
    expect latest.longest[name]
      == longest.map(within => CertainSpan { size: within.size(), within })
  }
}
