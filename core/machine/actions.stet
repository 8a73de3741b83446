// Compiles the actions of a table's rows and endings into changes.

part of machine

fn steps_of(rows: [Row], names: Names) -> List<Step> fails TableError {
  claim succeeds == every row in rows {
    names.states.has(row.to) and are_valid(row.actions, names.counters.keys(), names.spans.keys())
  }

  claim if fails fault {
    any row in rows {
      (fault is :unknown_state(name) and name == row.to and not names.states.has(name))
        or actions_have_fault(row.actions, names.counters.keys(), names.spans.keys(), fault)
    }
  }

  claim if succeeds { result.size == rows.size }
  claim if succeeds {
    every step in result {
      step.next < names.states.size and step.changes.fit(names.counters.size, names.spans.size)
    }
  }

  claim if succeeds {
    every index, row in rows {
      names.states.keys()[result[index].next] == row.to
        and result[index].changes.carry_out(row.actions, names.counters.keys(), names.spans.keys())
    }
  }

  var steps = List<Step>()
  for row in rows {
    steps.push(Step { next: names.state(row.to), changes: names.changes(row.actions) })
  }

  steps
}

// If a state has several endings, they run as one.
fn endings_by_state(endings: [Ending], names: Names) -> List<Changes> fails TableError {
  claim succeeds
    == ((every ending in endings { names.states.has(ending.state) })
      and every name in names.states.keys() {
        are_valid(ending_actions(endings, name), names.counters.keys(), names.spans.keys())
      })

  claim if fails fault {
    if fault is :unknown_state(name) {
      not names.states.has(name) and any ending in endings { ending.state == name }
    } else {
      any name in names.states.keys() {
        actions_have_fault(
          ending_actions(endings, name),
          names.counters.keys(),
          names.spans.keys(),
          fault,
        )
      }
    }
  }

  claim if succeeds { result.size == names.states.size }
  claim if succeeds {
    every changes in result { changes.fit(names.counters.size, names.spans.size) }
  }

  claim if succeeds {
    every state, name in names.states.keys() {
      result[state].carry_out(
        ending_actions(endings, name),
        names.counters.keys(),
        names.spans.keys(),
      )
    }
  }

  var actions_in = List.filled(names.states.size, List<Action>())
  for done, ending in endings {
    invariant every state, name in names.states.keys() {
      actions_in[state] == ending_actions(endings[..done], name)
    }

    actions_in[names.state(ending.state)].extend(ending.actions)
  }

  var by_state = List<Changes>()
  for actions in actions_in { by_state.push(names.changes(actions)) }
  by_state
}

fn Names.changes(self, actions: [Action]) -> Changes fails TableError {
  claim succeeds == are_valid(actions, @counters.keys(), @spans.keys())
  claim if fails fault {
    actions_have_fault(actions, @counters.keys(), @spans.keys(), fault)
  }

  claim if succeeds { result.fit(@counters.size, @spans.size) }
  claim if succeeds { result.carry_out(actions, @counters.keys(), @spans.keys()) }

  var amounts = List.filled(@counters.size, i128(0))
  var early = List<SpanEdge>(), late = List<SpanEdge>()
  for done, action in actions {
    invariant every counter, name in @counters.keys() {
      amounts[counter] == amount_in(actions[..done], name)
    }

    invariant every span, name in @spans.keys() {
      every before: Position {
        every after: Position {
          marked(early, before, after, span) == marks_before(actions[..done], name, before)
            and marked(late, before, after, span) == marks_after(actions[..done], name, after)
        }
      }
    }

    (name, edge, is_after) = match action {
      :add(counter, amount) => {
        amounts[@counter(counter)] += amount
        continue
      }
      :open(span) => (span, Edge.open, false)
      :close(span) => (span, Edge.close, false)
      :discard(span) => (span, Edge.discard, false)
      :open_after(span) => (span, Edge.open, true)
      :close_after(span) => (span, Edge.close, true)
    }

    edit edges = if is_after { late } else { early }
    edges.push(SpanEdge { span: @span(name), edge, is_after })
  }

  var adds = List<Add>()
  for counter, total in amounts {
    invariant every each in 0..amounts.size {
      added(adds, each) == if each < counter { amounts[each] } else { 0 }
    }

    amount = Int.of(total) else fail :amount_too_large(@counters.keys()[counter])
    if amount != 0 { adds.push(Add { counter, amount }) }
  }

  prove every span in 0..@spans.size {
    every before: Position {
      every after: Position {
        marked(early + late, before, after, span)
          == marked(early, before, after, span) + marked(late, before, after, span)
      }
    }
  } by {
    pass.edges_join(early, late, before, after, span)
  }

  Changes { adds, edges: early + late }
}
