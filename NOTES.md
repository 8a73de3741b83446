# Notes

## Open questions
None.

## Rules that must always hold
1. However I cut my stream, and in whatever order and grouping I join the summaries, I get the report of one pass from start to end. That pass begins in the state that I named, or else in the table's start.
2. My longest span is the one that a single pass finds, even if it crosses many chunks.
3. Nothing is counted twice: a chunk that overlaps another is refused, and a chunk that fits is accepted.
4. A refused chunk changes nothing.
5. A total is called final only when my chunks cover the whole stream without gaps.
6. The ranges that I'm told are missing are exactly those that I haven't supplied, in order, with each gap listed once.
7. Summaries that were made with different tables are never mixed.
8. Whatever the missing symbols turn out to be, what the arrived symbols add in one true pass (with the endings, if a stretch reaches the known end) is between an outlook's least and most, and the whole stream has a span with at least the stated size of its symbols inside the stated range. That span may reach outside the range.
9. An outlook depends only on the starting state, which symbols have arrived and the length, never on cuts, order or grouping, and a certain size never shrinks as more arrives.
10. When my report is final, the least and the most are both its total, and the certain span is exactly its longest.
11. Asking for an outlook changes nothing, and its cost doesn't grow with the sizes of chunks or gaps.
12. Naming the table's own start gives just the same answers as naming none.
13. A tally starts in one of the table's states, and that never changes. Any other name is refused, with an error that gives it.
14. A summary doesn't depend on where a stream starts, so it serves a tally with any starting state.
15. However I cut a stream into days and carry the state over, I get the totals of one pass over all of it by adding the totals before the endings for every day but the last, and the usual totals for the last.
16. A table that I write as JSON and read back is the same table, and its summaries join with the original's.
17. Summaries keep their form, and those that an earlier version sent still serve.
18. A tally says that it's complete exactly when its report is final. Asking changes nothing, and its cost doesn't grow with the number of gaps or the size of the table.

## Other rules
- A summary carries no checksum and no stream name, since those are the caller's job.
- Two tables are the same only if they're written the same, with the same names, the same order of rows, and the same order and repeats in each `one_of`.
- A state that has several endings runs them as one list of actions, so the `_after` actions of them all come last.
- A span that opens and closes at the same place has a size of 0, and still counts as a span.
- A stream's length can be given again, but not changed, and it can't be less than the end of an accepted chunk.
- Positions go up to the largest Int. A chunk that starts before 0 or ends after that is refused. A length is a `Position`, so passing a negative one panics in the caller.
- If a refusal has several reasons, another table comes first, then the stream's known length, and then an overlap or a gap.
- If a chunk overlaps what a tally has in several places, the refusal names all of the last one.
- A tally can start in a state that nothing leads to. After a gap, its outlook allows for just what the starting state can lead to, whatever the table's start can.
- A tally's `machine` is the one that it was given, so a new tally that's made from it and names no state uses the table's start.
- In an outlook, a span of size 0 can be certain too, such as one that's open at a stretch's start and is closed just before its first symbol.
- A `:discard` keeps an outlook from counting open spans of that name even if it's in a state that nothing leads to.
- The demo skips blank lines, and a quote mark only opens a quoted field at the field's start.
- The demo exits with 1, and prints no totals, if its file isn't a regular one, isn't the size that it says, or changes its size or modification time during the count. If the file is replaced meanwhile, it counts the one that it opened.
