// A plain sequential pass, which reads a table as its user wrote it. It calls none of the package.

import chunkcount { Action, Partial, Range, Report, Results, Symbols, Table }

pub data Pass {
  state: Text,
  totals: Map<Text, i128>,
  open: Map<Text, Size>,
  closed: Map<Text, List<Range>>,
}

// If the symbols are a whole stream, its ending runs too.
pub fn one_pass(source: Table, symbols: [u8], is_whole: Bool) -> Results {
  var pass = Pass(source, source.start)
  pass.read(source, 0, symbols)
  if is_whole { pass.finish(source, symbols.size) }

  longest = Map.of(source.spans, name => (name, first_longest(pass.closed[name])))
  Results { state: pass.state, totals: pass.totals, longest }
}

// The report for a stream whose length is known.
pub fn plain_report(source: Table, stream: [u8], has_arrived: [Bool]) -> Report {
  counted = has_arrived.find(false) else return :final(one_pass(source, stream, is_whole: true))
  var missing = List<Range>(), start = 0
  for run in has_arrived.chunks_by(each => each) {
    if not run[0] { missing.push(Range { start, end: start + run.size }) }
    start += run.size
  }

  :partial(Partial {
    counted,
    so_far: one_pass(source, stream[..counted], is_whole: false),
    missing,
  })
}

pub fn Pass.new(source: Table, state: Str) -> Pass {
  Pass {
    state,
    totals: Map.of(source.counters, name => (name, i128(0))),
    open: Map(),
    closed: Map.of(source.spans, name => (name, List<Range>())),
  }
}

pub fn Pass.read(edit self, source: Table, start: Size, symbols: [u8]) {
  for index, symbol in symbols {
    at = start + index
    row = source.rows.first_where(row => row.from == @state and matches(row.on, symbol))
      else panic("the table is complete")
    for action in row.actions.filter(action => not is_after(action)) { @act(action, at) }
    for action in row.actions.filter(is_after) { @act(action, at + 1) }
    @state = row.to
  }
}

pub fn Pass.finish(edit self, source: Table, end: Size) {
  actions =
    source.endings.filter(ending => ending.state == @state).flat_map(ending => ending.actions)
  for action in actions.sorted_by(is_after) { @act(action, end) }
  for span in source.spans { @act(:close(span), end) }
}

fn matches(symbols: Symbols, symbol: u8) -> Bool {
  match symbols {
    :one_of(listed) => listed.any(each => each == symbol)
    :between(low, high) => not (symbol < low or symbol > high)
    :other => true
  }
}

fn is_after(action: Action) -> Bool { action is :open_after(_) | :close_after(_) }

fn Pass.act(edit self, action: Action, at: Size) {
  match action {
    :add(counter, amount) => @totals[counter] += amount
    :open(span) | :open_after(span) => if not @open.has(span) { @open[span] = at }
    :close(span) | :close_after(span) => if @open.swap_remove(span) is some(start) {
      @closed[span].push(Range { start, end: at })
    }
    :discard(span) => _ = @open.swap_remove(span)
  }
}

pub fn first_longest(spans: [Range]) -> Range? {
  most = try spans.map(span => span.end - span.start).max()
  spans.first_where(span => span.end - span.start == most)
}
