// A plain outlook, which reads the symbols themselves once for each reading. It calls none of the
// package.

import chunkcount { Bounds, CertainSpan, Outlook, Range, Table }
import ./model { Pass, first_longest }

// Only the symbols that have arrived are looked at.
pub fn plain_outlook(
  source: Table,
  stream: [u8],
  has_arrived: [Bool],
  has_length: Bool,
) -> Outlook {
  var totals = Map.of(source.counters, name => (name, Bounds { least: 0, most: 0 }))
  var longest: Map<Text, CertainSpan?> = Map.of(source.spans, name => (name, none))
  at_start: List<Pass> = [Pass(source, source.start)]
  after_gap = passes_after_gap(source)

  for stretch in stretches_of(has_arrived, has_length) {
    var readings = if stretch.start == 0 { copy at_start } else { copy after_gap }
    for edit reading in readings {
      reading.open = Map.of(reading.open.keys(), name => (name, Size(stretch.start)))
      reading.read(source, stretch.start, stream[stretch.start..stretch.end])
      if has_length and stretch.end == stream.size { reading.finish(source, stream.size) }
    }

    for name in source.counters {
      amounts = readings.map(reading => reading.totals[name]).sorted()
      totals[name].least += amounts[0]
      totals[name].most += amounts[amounts.size - 1]
    }

    for name in source.spans {
      spans = readings.filter_map(reading => longest_in(source, reading, name, stretch.end))
      if spans.size < readings.size { continue }
      size = spans.map(span => span.end - span.start).sorted()[0]
      start = spans.map(span => span.start).sorted()[0]
      end = spans.map(span => span.end).sorted()[spans.size - 1]
      if size > (longest[name]?.size else -1) {
        longest[name] = CertainSpan { size, within: Range { start, end } }
      }
    }
  }

  Outlook { arrived: has_arrived.count(each => each), totals, longest }
}

fn stretches_of(has_arrived: [Bool], has_length: Bool) -> List<Range> {
  if has_length and has_arrived.is_empty() { return [Range { start: 0, end: 0 }] }
  var stretches = List<Range>(), start = 0
  for run in has_arrived.chunks_by(each => each) {
    if run[0] { stretches.push(Range { start, end: start + run.size }) }
    start += run.size
  }

  stretches
}

// A fresh pass for each state and set of open spans that one or more symbols can lead to.
fn passes_after_gap(source: Table) -> List<Pass> {
  var passes: List<Pass> = [Pass(source, source.start)], done = 0
  while done < passes.size {
    for symbol in 0..256 {
      var moved = copy passes[done]
      moved.read(source, 0, [u8(symbol)])
      open = Map.of(moved.open.keys(), name => (name, Size(0)))
      fresh = Pass { ..Pass(source, moved.state), open }
      if not passes[1..].has(fresh) { passes.push(fresh) }
    }

    done += 1
  }

  passes[1..]
}

fn longest_in(source: Table, reading: Pass, name: Str, end: Int) -> Range? {
  actions =
    source.rows.flat_map(row => row.actions) + source.endings.flat_map(ending => ending.actions)
  var spans = copy reading.closed[name]
  if reading.open.get(name) is some(start) and not actions.has(:discard(name)) {
    spans.push(Range { start, end })
  }

  first_longest(spans)
}
