# Notes

## Open questions
- **Should a summary that's sent carry a checksum?** It has none, so a flipped bit in a count gives a wrong total that's called final. A checksum would catch that, but would change the format. We leave it to the caller's channel.
- **Should a summary name its stream?** It doesn't, so a tally accepts chunks of two streams, or of two versions of a file, if they have the same table. Refusing them would take an id from the caller, and change the format.
- **What should the totals be while chunks are missing?** SPEC.md doesn't say. The state after a gap is unknown, so a partial report counts only up to the first gap, and guesses nothing about the rest.
- **Does a span that's still open at the end of the stream count?** We say yes, so that a last word or a last run of failures isn't lost. A table can discard it instead.
- **Is a chunk that's sent twice an overlap?** We say yes, and refuse it, even if it's identical.

## Rules that must always hold
1. However I cut my stream, and in whatever order and grouping I join the summaries, I get the totals of one pass from start to end.
2. My longest span is the one that a single pass finds, even if it crosses many chunks.
3. Nothing is counted twice: a chunk that overlaps another is refused, and a chunk that fits is accepted.
4. A refused chunk changes nothing.
5. A total is called final only when my chunks cover the whole stream without gaps.
6. The ranges that I'm told are missing are exactly those that I haven't supplied, in order, with each gap listed once.
7. Summaries that were made with different tables are never mixed.

## Other rules
- Two tables are the same only if they're written the same, with the same names and the same order of rows.
- A state that has several endings runs them as one list of actions, so the `_after` actions of them all come last.
- A span that opens and closes at the same place has a size of 0, and still counts as a span.
- A stream's length can be given again, but not changed, and it can't be less than the end of an accepted chunk.
- Positions go up to the largest Int. A chunk that starts before 0 or ends after that is refused. A length is a `Position`, so passing a negative one panics in the caller.
- If a refusal has several reasons, another table comes first, then the stream's known length, and then an overlap or a gap.
- If a chunk overlaps what a tally has in several places, the refusal names all of the last one.
- The demo skips blank lines, and a quote mark only opens a quoted field at the field's start.
- The demo exits with 1, and prints no totals, if its file isn't a regular one, isn't the size that it says, or changes its size or modification time during the count. If the file is replaced meanwhile, it counts the one that it opened.
