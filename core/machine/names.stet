// Numbers a table's states, counters and spans.

part of machine

type Names { states: Map<Text, Size>, counters: Map<Text, Size>, spans: Map<Text, Size> }
  claim every _, index in @states { index < @states.size }
  claim every _, index in @counters { index < @counters.size }
  claim every _, index in @spans { index < @spans.size }
  claim is_numbered(@states) and is_numbered(@counters) and is_numbered(@spans)

// Whether each name's index is its place among the keys.
spec fn is_numbered(indexes: Map<Text, Size>) -> Bool {
  every index, name in indexes.keys() { indexes.get(name) == index }
}

fn Names.of(source: Table) -> Names fails TableError {
  claim succeeds == (are_distinct(source.counters) and are_distinct(source.spans))
  claim if fails fault {
    fault is :repeated_name(name)
      and (is_repeated(source.counters, name) or is_repeated(source.spans, name))
  }

  claim if succeeds {
    result.counters.keys() == source.counters
      and result.spans.keys() == source.spans
      and (every row in source.rows { result.states.has(row.from) })
      and every name in result.states.keys() { has_state(source.rows, name) }
  }

  Names {
    states: numbered(Set.of(source.rows.map(row => row.from)).keys()),
    counters: numbered(source.counters),
    spans: numbered(source.spans),
  }
}

fn numbered(names: [Text]) -> Map<Text, Size> fails TableError {
  claim succeeds == are_distinct(names)
  claim if fails fault { fault is :repeated_name(name) and is_repeated(names, name) }
  claim if succeeds { result.size == names.size }
  claim if succeeds {
    every _, index in result { index < names.size }
  }

  claim if succeeds { result.keys() == names and is_numbered(result) }

  var indexes = Map<Text, Size>()
  for index, name in names {
    if indexes.put(name, index) is not none { fail :repeated_name(name) }
  }

  indexes
}

fn Names.state(self, name: Str) -> Size fails TableError {
  @states.get(name) else fail :unknown_state(name)
}

fn Names.counter(self, name: Str) -> Size fails TableError {
  @counters.get(name) else fail :unknown_counter(name)
}

fn Names.span(self, name: Str) -> Size fails TableError {
  @spans.get(name) else fail :unknown_span(name)
}
