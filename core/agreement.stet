// Proves that a machine which follows a table a step at a time gives that table's results on any
// stream. This carries the other modules' claims over from machines to tables.

import ./machine { Machine }
import ./meaning { all_marks, are_final_results, are_results_so_far, state_reached, total_of }
import ./pass { count_in, marks_in, state_after }
import ./range { max_position }
import ./results { Results }
import ./tables { Table }

pub proof fn final_results_agree(results: Results, machine: Machine, source: Table, stream: [u8]) {
  require machine.follows(source), results.are_final(machine, stream)
  claim are_final_results(results, source, stream)

  passes_agree(machine, source, stream)
}

pub proof fn results_so_far_agree(
  results: Results,
  machine: Machine,
  source: Table,
  symbols: [u8],
) {
  require machine.follows(source), results.are_so_far(machine, symbols)
  claim are_results_so_far(results, source, symbols)

  passes_agree(machine, source, symbols)
}

proof fn passes_agree(machine: Machine, source: Table, symbols: [u8]) {
  require machine.follows(source), symbols.size <= max_position
  claim machine.states[state_after(machine, machine.start, symbols)]
    == state_reached(source, symbols)
  claim every counter, name in machine.counters {
    count_in(machine, machine.start, symbols, counter) == total_of(source, symbols, name)
  }

  claim every span, name in machine.spans {
    marks_in(machine, machine.start, 0, symbols, span) == all_marks(source, symbols, name)
  }

  if not symbols.is_empty() { passes_agree(machine, source, symbols[..symbols.size - 1]) }
}
