// Defines what it means for a machine to follow a table. It's only for claims, and never runs.

part of machine

// Whether each thing that the machine does is what the table says.
pub spec fn Machine.follows(self, source: Table) -> Bool {
  @states[@start] == source.start
    and @counters == source.counters
    and @spans == source.spans
    and @steps.size == source.rows.size
    and (every state, name in @states { are_first_rows(@row_for[state], source.rows, name) })
    and (every index, row in source.rows {
      @states[@steps[index].next] == row.to
        and @steps[index].changes.carry_out(row.actions, @counters, @spans)
    })
    and every state, name in @states {
      @endings[state].carry_out(ending_actions(source.endings, name), @counters, @spans)
    }
}

// Whether these changes do just what the actions say, to the counters and spans with these names.
internal spec fn Changes.carry_out(
  self,
  actions: [Action],
  counters: [Text],
  spans: [Text],
) -> Bool {
  (every counter, name in counters { added(@adds, counter) == amount_in(actions, name) })
    and every span, name in spans {
      every before: Position {
        every after: Position {
          marked(@edges, before, after, span) == marks_of(actions, name, before, after)
        }
      }
    }
}

spec fn are_first_rows(chosen: [Size; 256], rows: [Row], state: Str) -> Bool {
  every code, row in chosen { first_row(rows, state, u8(code)) == row }
}
