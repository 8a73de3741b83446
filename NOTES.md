# Notes

## Open questions
None.

## Rules that must always hold
1. However I cut my stream, and in whatever order and grouping I join the summaries, I get the report of one pass from start to end, even if its longest span crosses many chunks. That pass begins in the state that I named, and naming none is just the same as naming the table's start.
2. A tally starts in one of the table's states, and that never changes. Any other name is refused, with an error that gives it. A summary serves a tally with any starting state.
3. Nothing is counted twice: a chunk that fits is accepted, and one that overlaps another is refused. A refused chunk changes nothing.
4. A total is called final only when my chunks cover the whole stream without gaps, and a tally says that it's complete exactly when its report is final. Asking whether it's complete changes nothing, and its cost doesn't grow with the number of gaps or the size of the table.
5. The ranges that I'm told are missing are exactly those that I haven't supplied, in order, with each gap listed once.
6. However I cut a stream into days and carry the state over, I get the totals of one pass over all of it by adding the totals before the endings for every day but the last, and the usual totals for the last.
7. Summaries that were made with different tables are never mixed.
8. A table that I write as JSON and read back is the same table, and its summaries join with the original's.
9. Summaries that an earlier version sent still serve.
10. Whatever the missing symbols turn out to be, what the arrived symbols add in one true pass (with the endings, if a stretch reaches the known end) is between an outlook's least and most, and the whole stream has a span with at least the stated size of its symbols inside the stated range. That span may reach outside the range. When my report is final, the least and the most are both its total, and the certain span is exactly its longest.
11. An outlook depends only on the starting state, which symbols have arrived and the length, never on cuts, order or grouping, and a certain size never shrinks as more arrives.
12. Asking for an outlook changes nothing, and its cost doesn't grow with the sizes of chunks or gaps.

## Other rules
- A summary carries no checksum and no stream name, since those are the caller's job.
- Two tables are the same only if they're written the same, with the same names, the same order of rows, and the same order and repeats in each `one_of`.
- A state that has several endings runs them as one list of actions, so the `_after` actions of them all come last.
- A span that opens and closes at the same place has a size of 0, and still counts as a span. It can be certain in an outlook too, as when it's open at a stretch's start and is closed just before the first symbol.
- Positions go up to the largest Int. A chunk that starts before 0 or ends after that is refused. A length is a `Position`, so passing a negative one panics in the caller.
- If a refusal has several reasons, another table comes first, then the stream's known length, and then an overlap or a gap.
- If a chunk overlaps what a tally has in several places, the refusal names all of the last one.
- A state that nothing leads to is still part of the table. A tally can start in it, and a `:discard` in it keeps an outlook from counting open spans of that name.
- A tally's `machine` is the one that it was given, so a new tally that's made from it and names no state uses the table's start.
- The demo skips blank lines, and a quote mark only opens a quoted field at the field's start.
- The demo exits with 1, and prints no totals, if its file isn't a regular one, isn't the size that it says, or changes its size or modification time during the count. If the file is replaced meanwhile, it counts the one that it opened.
