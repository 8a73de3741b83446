// Runs a chunk from every state, without reading it once for each.
//
// Runs that reach the same state have the same future, and in most machines they soon do. So the
// chunk is read in blocks, and each block is run just once from each state that's still in use.

import ./effect { Effect, passes_join }
import ./machine { Machine }
import ./range { Position, max_position }

// Blocks start small, since every state runs the first, and then double, so that there are few
// joins.
const first_block_size = 64

// Whether these are the effects of one pass over the symbols from each of the machine's states.
internal spec fn are_passes(
  effects: [Effect],
  machine: Machine,
  start: Int,
  symbols: [u8],
) -> Bool {
  effects.size == machine.states.size
    and every from, effect in effects { effect.is_pass(machine, from, start, symbols) }
}

internal fn from_every_state(machine: Machine, start: Position, symbols: [u8]) -> List<Effect> {
  require symbols.size <= max_position - start
  claim are_passes(result, machine, start, symbols)

  var done = min(first_block_size, symbols.size)
  var effects =
    List.filled_by(machine.states.size, from => Effect.of(machine, from, start, symbols[..done]))
  while done < symbols.size {
    // Each effect is the one that a run of its own would have had so far.
    invariant are_passes(effects, machine, start, symbols[..done])
    decreases symbols.size - done

    end = min(2 * done, symbols.size)
    block = symbols[done..end]
    onward = run_block(machine, effects, start + done, block)
    joined = effects.map(
      effect => effect.then(onward[effect.state] else panic("each state in use was run"))
    )

    prove every from, both in joined {
      both.is_pass(machine, from, start, symbols[..done] + block)
    } by {
      if onward[effects[from].state] is some(next) {
        passes_join(machine, from, start, symbols[..done], block, effects[from], next, both)
      }
    }

    effects = joined
    done = end
  }

  effects
}

// A block's effect from each state that one of the runs so far has reached, and none for the rest.
fn run_block(machine: Machine, so_far: [Effect], start: Position, block: [u8]) -> List<Effect?> {
  require block.size <= max_position - start
  proved require every run in so_far { run.state < machine.states.size }
  claim result.size == machine.states.size
  claim every run in so_far {
    result.get(run.state) is some(some(next)) and next.is_pass(machine, run.state, start, block)
  }

  var onward: List<Effect?> = List.filled(machine.states.size, none)
  for run in so_far {
    invariant every from, slot in onward {
      if slot is some(next) { next.is_pass(machine, from, start, block) }
    }

    if onward[run.state] is none {
      onward[run.state] = Effect.of(machine, run.state, start, block)
    }
  }

  onward
}
