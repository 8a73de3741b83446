// Proves that a machine which follows a table a step at a time gives that table's results on any
// stream. This carries the other modules' claims over from machines to tables.

import ../machine { Machine }
import ../range { max_position }
import ../results { Results }
import ../tables { Table }
import ./meaning {
  all_marks, are_final_results, are_results_so_far, final_total, state_reached, total_of,
  with_start,
}
import ./pass { count_in, marks_in, state_after }

pub proof fn final_results_agree(
  results: Results,
  machine: Machine,
  origin: Size,
  source: Table,
  stream: [u8],
) {
  require machine.follows(source), origin < machine.states.size
  require results.are_final(machine, origin, stream)
  claim are_final_results(results, with_start(source, machine.states[origin]), stream)

  passes_agree(machine, origin, source, stream)
}

pub proof fn results_so_far_agree(
  results: Results,
  machine: Machine,
  origin: Size,
  source: Table,
  symbols: [u8],
) {
  require machine.follows(source), origin < machine.states.size
  require results.are_so_far(machine, origin, symbols)
  claim are_results_so_far(results, with_start(source, machine.states[origin]), symbols)

  passes_agree(machine, origin, source, symbols)
}

// A day that starts where the earlier ones ended carries their pass on.
pub proof fn day_carries_on(machine: Machine, source: Table, earlier: [u8], day: [u8], name: Text) {
  require machine.follows(source), source.counters.has(name)
  require earlier.size + day.size <= max_position

  spec today = with_start(source, state_reached(source, earlier))
  spec total = total_of(source, earlier + day, name)

  claim state_reached(source, earlier + day) == state_reached(today, day)
  claim total == total_of(source, earlier, name) + total_of(today, day, name)
  claim i128.min_value() <= total <= i128.max_value()
  claim i128.min_value() <= final_total(source, earlier + day, name) <= i128.max_value()

  passes_agree(machine, machine.start, source, earlier)
  passes_agree(machine, machine.start, source, earlier + day)
  passes_agree(machine, state_after(machine, machine.start, earlier), source, day)
  pass.state_carries_on(machine, machine.start, earlier, day)
  if source.counters.find_where(each => each == name) is some(counter) {
    pass.count_carries_on(machine, machine.start, earlier, day, counter)
  }
}

pub proof fn passes_agree(machine: Machine, origin: Size, source: Table, symbols: [u8]) {
  require machine.follows(source), origin < machine.states.size, symbols.size <= max_position

  spec started = with_start(source, machine.states[origin])

  claim machine.states[state_after(machine, origin, symbols)] == state_reached(started, symbols)
  claim every counter, name in machine.counters {
    count_in(machine, origin, symbols, counter) == total_of(started, symbols, name)
  }

  claim every span, name in machine.spans {
    marks_in(machine, origin, 0, symbols, span) == all_marks(started, symbols, name)
  }

  if not symbols.is_empty() {
    passes_agree(machine, origin, source, symbols[..symbols.size - 1])
  }
}
