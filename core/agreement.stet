// Proves that a machine which follows a table a step at a time gives that table's results on any
// stream. This carries the other modules' claims over from machines to tables.

import ./machine { Machine }
import ./meaning {
  all_marks, are_final_results, are_results_so_far, state_reached, total_of, with_start,
}
import ./pass { count_in, marks_in, state_after }
import ./range { max_position }
import ./results { Results }
import ./tables { Table }

pub proof fn final_results_agree(
  results: Results,
  machine: Machine,
  origin: Size,
  source: Table,
  stream: [u8],
) {
  require machine.follows(source), origin < machine.states.size
  require results.are_final_from(machine, origin, stream)
  claim are_final_results(results, with_start(source, machine.states[origin]), stream)

  passes_agree(machine, origin, source, stream)
}

pub proof fn results_so_far_agree(
  results: Results,
  machine: Machine,
  origin: Size,
  source: Table,
  symbols: [u8],
) {
  require machine.follows(source), origin < machine.states.size
  require results.are_so_far_from(machine, origin, symbols)
  claim are_results_so_far(results, with_start(source, machine.states[origin]), symbols)

  passes_agree(machine, origin, source, symbols)
}

proof fn passes_agree(machine: Machine, origin: Size, source: Table, symbols: [u8]) {
  require machine.follows(source), origin < machine.states.size, symbols.size <= max_position

  spec started = with_start(source, machine.states[origin])

  claim machine.states[state_after(machine, origin, symbols)] == state_reached(started, symbols)
  claim every counter, name in machine.counters {
    count_in(machine, origin, symbols, counter) == total_of(started, symbols, name)
  }

  claim every span, name in machine.spans {
    marks_in(machine, origin, 0, symbols, span) == all_marks(started, symbols, name)
  }

  if not symbols.is_empty() {
    passes_agree(machine, origin, source, symbols[..symbols.size - 1])
  }
}
