// Laws about several calls together. This file is only here for its proofs.

import ./chunkcount { Machine, Position, Range, Report, Summary, Tally }

// Offers a tally any chunks of a stream, in any order, and carries on past those that it refuses.
// If the report is then final, the chunks covered the stream, and its results are those of one
// pass.
pub fn count_in_chunks(machine: Machine, stream: List<u8>, chunks: [Range]) -> Report {
  require every chunk in chunks { chunk.start <= chunk.end <= stream.size }
  claim succeeds
  claim if succeeds and result is :final(results) { results.are_final(machine, stream) }
  claim if succeeds and result is :final(_) {
    every at: Position {
      if at < stream.size {
        any chunk in chunks { chunk.has(at) }
      }
    }
  }

  var tally = Tally(machine, stream.size)
  for chunk in chunks {
    invariant tally.machine == machine and tally.length == stream.size and tally.describes(stream)
    invariant every at: Position {
      if tally.covers(at) {
        any each in chunks { each.has(at) }
      }
    }

    summary = Summary.of(machine, chunk.start, stream[chunk.start..chunk.end])
    tally.add(summary) catch _ { continue }
  }

  tally.report()
}
