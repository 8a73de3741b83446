// A plain sequential pass, which reads a table as its user wrote it. It calls none of the package.

import chunkcount { Action, Range, Results, Symbols, Table }

type Pass { totals: Map<Text, i128>, open: Map<Text, Size>, closed: Map<Text, List<Range>> }

// If the symbols are a whole stream, its ending runs too.
pub fn one_pass(source: Table, symbols: [u8], is_whole: Bool) -> Results {
  var state = copy source.start
  var pass = Pass {
    totals: Map.of(source.counters, name => (name, i128(0))),
    open: Map(),
    closed: Map.of(source.spans, name => (name, List<Range>())),
  }

  for at, symbol in symbols {
    row = source.rows.first_where(row => row.from == state and matches(row.on, symbol))
      else panic("the table is complete")
    for action in row.actions.filter(action => not is_after(action)) { pass.act(action, at) }
    for action in row.actions.filter(is_after) { pass.act(action, at + 1) }
    state = row.to
  }

  if is_whole {
    actions =
      source.endings.filter(ending => ending.state == state).flat_map(ending => ending.actions)
    for action in actions.sorted_by(is_after) { pass.act(action, symbols.size) }
    for span in source.spans { pass.act(:close(span), symbols.size) }
  }

  longest = Map.of(source.spans, name => (name, first_longest(pass.closed[name])))
  Results { state, totals: pass.totals, longest }
}

fn matches(symbols: Symbols, symbol: u8) -> Bool {
  match symbols {
    :one_of(listed) => listed.any(each => each == symbol)
    :between(low, high) => not (symbol < low or symbol > high)
    :other => true
  }
}

fn is_after(action: Action) -> Bool { action is :open_after(_) | :close_after(_) }

fn Pass.act(edit self, action: Action, at: Size) {
  match action {
    :add(counter, amount) => @totals[counter] += amount
    :open(span) | :open_after(span) => if not @open.has(span) { @open[span] = at }
    :close(span) | :close_after(span) => if @open.swap_remove(span) is some(start) {
      @closed[span].push(Range { start, end: at })
    }
    :discard(span) => _ = @open.swap_remove(span)
  }
}

fn first_longest(spans: [Range]) -> Range? {
  most = try spans.map(span => span.end - span.start).max()
  spans.first_where(span => span.end - span.start == most)
}
