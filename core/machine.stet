// Checks a table, and turns its names into indexes.

import sha256
import ./digest { hashed_text }
import ./meaning { amount_in, ending_actions, first_row, marks_after, marks_before, marks_of }
import ./pass { marked }
import ./range { Position }
import ./spans { Edge }
import ./tables { Action, Ending, Row, Table, TableError }
import ./validity {
  actions_have_fault, are_valid, has_fault, has_state, is_complete, is_repeated, is_used, is_valid,
  rows_have_fault,
}

// A table that has been checked, and is ready to run.
pub type Machine {
  pub readonly states: List<Text>,
  pub readonly counters: List<Text>,
  pub readonly spans: List<Text>,
  internal readonly start: Size,
  // There's a step for each of the table's rows.
  internal readonly steps: List<Step>,
  // The row that applies, by state and then by symbol.
  internal readonly row_for: List<[Size; 256]>,
  // What the end of the stream does in each state.
  internal readonly endings: List<Changes>,
  internal readonly signature: Signature,
}
  claim @signature.states == @states.size
  claim @signature.counters == @counters.size and @signature.spans == @spans.size
  claim are_distinct(@states) and are_distinct(@counters) and are_distinct(@spans)
  // Every state has a step for every symbol, which leads to another of the states.
  claim @start < @states.size and @row_for.size == @states.size and @endings.size == @states.size
  claim every rows in @row_for {
    every row in rows { row < @steps.size }
  }
  claim every step in @steps { step.next < @states.size }
  // Nothing names a counter or a span that the machine doesn't have.
  claim every step in @steps { step.changes.fit(@counters.size, @spans.size) }
  claim every ending in @endings { ending.fit(@counters.size, @spans.size) }

internal spec fn are_distinct(names: [Text]) -> Bool {
  every j in 0..names.size {
    every i in 0..j { names[i] != names[j] }
  }
}

// Tells one table from another by a hash, and says how large its summaries are.
internal data Signature { digest: [u8; 32], states: Size, counters: Size, spans: Size }

internal data Step { next: Size, changes: Changes }

// The most that one step can move a counter by, in either direction.
internal const max_amount: i128 = 1 << 63

// The edges are in the order that they happen.
internal type Changes { internal readonly adds: List<Add>, internal readonly edges: List<SpanEdge> }
  claim every counter: Size { -max_amount <= added(@adds, counter) <= max_amount }
  claim are_late_edges_last(@edges)

internal data Add { counter: Size, amount: Int }
internal data SpanEdge { span: Size, edge: Edge, is_after: Bool }

internal spec fn added(adds: [Add], counter: Int) -> Int {
  adds.sum(add => if add.counter == counter { add.amount } else { 0 })
}

internal spec fn are_late_edges_last(edges: [SpanEdge]) -> Bool {
  every at in 1..edges.size {
    if edges[at - 1].is_after { edges[at].is_after }
  }
}

internal spec fn Changes.fit(self, counters: Int, spans: Int) -> Bool {
  (every add in @adds { add.counter < counters }) and every edge in @edges { edge.span < spans }
}

// Whether each thing that the machine does is what the table says.
pub spec fn Machine.follows(self, source: Table) -> Bool {
  @states[@start] == source.start
    and @counters == source.counters
    and @spans == source.spans
    and @steps.size == source.rows.size
    and (every state, name in @states { are_first_rows(@row_for[state], source.rows, name) })
    and (every index, row in source.rows {
      @states[@steps[index].next] == row.to
        and @steps[index].changes.carry_out(row.actions, @counters, @spans)
    })
    and every state, name in @states {
      @endings[state].carry_out(ending_actions(source.endings, name), @counters, @spans)
    }
}

// Whether these changes do just what the actions say, to the counters and spans with these names.
internal spec fn Changes.carry_out(
  self,
  actions: [Action],
  counters: [Text],
  spans: [Text],
) -> Bool {
  (every counter, name in counters { added(@adds, counter) == amount_in(actions, name) })
    and every span, name in spans {
      every before: Position {
        every after: Position {
          marked(@edges, before, after, span) == marks_of(actions, name, before, after)
        }
      }
    }
}

spec fn are_first_rows(chosen: [Size; 256], rows: [Row], state: Str) -> Bool {
  every code, row in chosen { first_row(rows, state, u8(code)) == row }
}

pub fn Machine.new(source: Table) -> Machine fails TableError {
  claim succeeds == is_valid(source)
  claim if fails fault { has_fault(source, fault) }
  claim if succeeds { result.follows(source) }
  claim if succeeds {
    (every name in result.states { has_state(source.rows, name) })
      and every row in source.rows { result.states.has(row.from) }
  }

  // All of the table is hashed, just as it's written. A summary keeps its counts by position, so
  // even the order of the names matters.
  claim if succeeds {
    result.signature.digest == sha256.sha256(hashed_text(source))
  }

  names = Names.of(source)
  states = names.states.keys()
  start = names.state(source.start)
  steps = steps_of(source.rows, names)
  endings = endings_by_state(source.endings, names)
  row_for = rows_by_state(source.rows, names)

  signature = Signature {
    digest: sha256.sha256(hashed_text(source)),
    states: states.size,
    counters: source.counters.size,
    spans: source.spans.size,
  }

  Machine {
    states,
    counters: source.counters,
    spans: source.spans,
    start,
    steps,
    row_for,
    endings,
    signature,
  }
}

internal fn Machine.step(self, state: Size, symbol: u8) -> read Step {
  proved require state < @states.size

  @steps[@row_for[state][symbol]]
}

fn steps_of(rows: [Row], names: Names) -> List<Step> fails TableError {
  claim succeeds == every row in rows {
    names.states.has(row.to) and are_valid(row.actions, names.counters.keys(), names.spans.keys())
  }

  claim if fails fault {
    any row in rows {
      (fault is :unknown_state(name) and name == row.to and not names.states.has(name))
        or actions_have_fault(row.actions, names.counters.keys(), names.spans.keys(), fault)
    }
  }

  claim if succeeds { result.size == rows.size }
  claim if succeeds {
    every step in result {
      step.next < names.states.size and step.changes.fit(names.counters.size, names.spans.size)
    }
  }

  claim if succeeds {
    every index, row in rows {
      names.states.keys()[result[index].next] == row.to
        and result[index].changes.carry_out(row.actions, names.counters.keys(), names.spans.keys())
    }
  }

  var steps = List<Step>()
  for row in rows {
    steps.push(Step { next: names.state(row.to), changes: names.changes(row.actions) })
  }

  steps
}

// If a state has several endings, they run as one.
fn endings_by_state(endings: [Ending], names: Names) -> List<Changes> fails TableError {
  claim succeeds
    == ((every ending in endings { names.states.has(ending.state) })
      and every name in names.states.keys() {
        are_valid(ending_actions(endings, name), names.counters.keys(), names.spans.keys())
      })

  claim if fails fault {
    if fault is :unknown_state(name) {
      not names.states.has(name) and any ending in endings { ending.state == name }
    } else {
      any name in names.states.keys() {
        actions_have_fault(
          ending_actions(endings, name),
          names.counters.keys(),
          names.spans.keys(),
          fault,
        )
      }
    }
  }

  claim if succeeds { result.size == names.states.size }
  claim if succeeds {
    every changes in result { changes.fit(names.counters.size, names.spans.size) }
  }

  claim if succeeds {
    every state, name in names.states.keys() {
      result[state].carry_out(
        ending_actions(endings, name),
        names.counters.keys(),
        names.spans.keys(),
      )
    }
  }

  var actions_in = List.filled(names.states.size, List<Action>())
  for done, ending in endings {
    invariant every state, name in names.states.keys() {
      actions_in[state] == ending_actions(endings[..done], name)
    }

    actions_in[names.state(ending.state)].extend(ending.actions)
  }

  var by_state = List<Changes>()
  for actions in actions_in { by_state.push(names.changes(actions)) }
  by_state
}

fn rows_by_state(rows: [Row], names: Names) -> List<[Size; 256]> fails TableError {
  proved require every row in rows { names.states.has(row.from) }
  proved require every name in names.states.keys() { has_state(rows, name) }
  claim succeeds
    == ((every name in names.states.keys() { is_complete(rows, name) })
      and every index in 0..rows.size { is_used(rows, index) })

  claim if fails fault { rows_have_fault(rows, fault) }
  claim if succeeds { result.size == names.states.size }
  claim if succeeds {
    every state, name in names.states.keys() { are_first_rows(result[state], rows, name) }
  }

  states = names.states.keys()
  var rows_from = List.filled(states.size, List<Size>())
  for index, row in rows {
    invariant every state, name in states { are_rows_from(rows_from[state], rows[..index], name) }

    rows_from[names.state(row.from)].push(index)
  }

  List.filled_by(states.size, state => choose_rows(states[state], rows, rows_from[state]))
}

// Whether these are the indexes of just this state's rows, in order.
spec fn are_rows_from(indexes: [Size], rows: [Row], state: Str) -> Bool {
  (every index in indexes { index < rows.size and rows[index].from == state })
    and (every index, row in rows { row.from != state or indexes.has(index) })
    and every j in 0..indexes.size {
      every i in 0..j { indexes[i] < indexes[j] }
    }
}

// For each symbol, finds the first of one state's rows that matches it.
fn choose_rows(state: Str, rows: [Row], candidates: [Size]) -> [Size; 256] fails TableError {
  proved require are_rows_from(candidates, rows, state), has_state(rows, state)
  claim succeeds == (is_complete(rows, state) and every row in candidates { is_used(rows, row) })
  claim if fails fault { rows_have_fault(rows, fault) }
  claim if succeeds {
    every row in result { row < rows.size }
  }

  claim if succeeds { are_first_rows(result, rows, state) }

  var chosen: [Size; 256] = [0; 256]
  for code in 0..256 {
    symbol = u8(code)
    first = candidates.first_where(row => rows[row].on.has(symbol))
    prove (first is none) == (first_row(rows, state, symbol) is none)
    chosen[code] = first else fail :no_row(state, symbol)
  }

  prove are_first_rows(chosen, rows, state)

  if candidates.first_where(row => not chosen.has(row)) is some(row) { fail :unused_row(row) }
  chosen
}

type Names { states: Map<Text, Size>, counters: Map<Text, Size>, spans: Map<Text, Size> }
  claim every _, index in @states { index < @states.size }
  claim every _, index in @counters { index < @counters.size }
  claim every _, index in @spans { index < @spans.size }
  claim is_numbered(@states) and is_numbered(@counters) and is_numbered(@spans)

// Whether each name's index is its place among the keys.
spec fn is_numbered(indexes: Map<Text, Size>) -> Bool {
  every index, name in indexes.keys() { indexes.get(name) == index }
}

fn Names.of(source: Table) -> Names fails TableError {
  claim succeeds == (are_distinct(source.counters) and are_distinct(source.spans))
  claim if fails fault {
    fault is :repeated_name(name)
      and (is_repeated(source.counters, name) or is_repeated(source.spans, name))
  }

  claim if succeeds {
    result.counters.keys() == source.counters
      and result.spans.keys() == source.spans
      and (every row in source.rows { result.states.has(row.from) })
      and every name in result.states.keys() { has_state(source.rows, name) }
  }

  Names {
    states: numbered(Set.of(source.rows.map(row => row.from)).keys()),
    counters: numbered(source.counters),
    spans: numbered(source.spans),
  }
}

fn numbered(names: [Text]) -> Map<Text, Size> fails TableError {
  claim succeeds == are_distinct(names)
  claim if fails fault { fault is :repeated_name(name) and is_repeated(names, name) }
  claim if succeeds { result.size == names.size }
  claim if succeeds {
    every _, index in result { index < names.size }
  }

  claim if succeeds { result.keys() == names and is_numbered(result) }

  var indexes = Map<Text, Size>()
  for index, name in names {
    if indexes.put(name, index) is not none { fail :repeated_name(name) }
  }

  indexes
}

fn Names.state(self, name: Str) -> Size fails TableError {
  @states.get(name) else fail :unknown_state(name)
}

fn Names.counter(self, name: Str) -> Size fails TableError {
  @counters.get(name) else fail :unknown_counter(name)
}

fn Names.span(self, name: Str) -> Size fails TableError {
  @spans.get(name) else fail :unknown_span(name)
}

fn Names.changes(self, actions: [Action]) -> Changes fails TableError {
  claim succeeds == are_valid(actions, @counters.keys(), @spans.keys())
  claim if fails fault {
    actions_have_fault(actions, @counters.keys(), @spans.keys(), fault)
  }

  claim if succeeds { result.fit(@counters.size, @spans.size) }
  claim if succeeds { result.carry_out(actions, @counters.keys(), @spans.keys()) }

  var amounts = List.filled(@counters.size, i128(0))
  var early = List<SpanEdge>(), late = List<SpanEdge>()
  for done, action in actions {
    invariant every counter, name in @counters.keys() {
      amounts[counter] == amount_in(actions[..done], name)
    }

    invariant every span, name in @spans.keys() {
      every before: Position {
        every after: Position {
          marked(early, before, after, span) == marks_before(actions[..done], name, before)
            and marked(late, before, after, span) == marks_after(actions[..done], name, after)
        }
      }
    }

    (name, edge, is_after) = match action {
      :add(counter, amount) => {
        amounts[@counter(counter)] += amount
        continue
      }
      :open(span) => (span, Edge.open, false)
      :close(span) => (span, Edge.close, false)
      :discard(span) => (span, Edge.discard, false)
      :open_after(span) => (span, Edge.open, true)
      :close_after(span) => (span, Edge.close, true)
    }

    edit edges = if is_after { late } else { early }
    edges.push(SpanEdge { span: @span(name), edge, is_after })
  }

  var adds = List<Add>()
  for counter, total in amounts {
    invariant every each in 0..amounts.size {
      added(adds, each) == if each < counter { amounts[each] } else { 0 }
    }

    amount = Int.of(total) else fail :amount_too_large(@counters.keys()[counter])
    if amount != 0 { adds.push(Add { counter, amount }) }
  }

  prove every span in 0..@spans.size {
    every before: Position {
      every after: Position {
        marked(early + late, before, after, span)
          == marked(early, before, after, span) + marked(late, before, after, span)
      }
    }
  } by {
    pass.edges_join(early, late, before, after, span)
  }

  Changes { adds, edges: early + late }
}
