// Checks a table, and makes its machine. The first fault that these steps find is the one reported.

part of machine

pub fn Machine.new(source: Table) -> Machine fails TableError {
  claim succeeds == is_valid(source)
  claim if fails fault { has_fault(source, fault) }
  claim if succeeds { result.follows(source) }
  claim if succeeds {
    (every name in result.states { has_state(source.rows, name) })
      and every row in source.rows { result.states.has(row.from) }
  }

  // All of the table is hashed, just as it's written. A summary keeps its counts by position, so
  // even the order of the names matters.
  claim if succeeds {
    result.signature.digest == sha256.sha256(hashed_text(source))
  }

  names = Names.of(source)
  states = names.states.keys()
  start = names.state(source.start)
  steps = steps_of(source.rows, names)
  endings = endings_by_state(source.endings, names)
  row_for = rows_by_state(source.rows, names)

  signature = Signature {
    digest: sha256.sha256(hashed_text(source)),
    states: states.size,
    counters: source.counters.size,
    spans: source.spans.size,
  }

  Machine {
    states,
    counters: source.counters,
    spans: source.spans,
    start,
    steps,
    row_for,
    endings,
    signature,
  }
}
