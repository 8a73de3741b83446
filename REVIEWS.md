# Reviews

## 2027-01-08, at 662ef13
**No bug found.**

### What I tried
- README.md's three samples, from a project that added the package. They print what it says.
- 10,000 random tables against a separate model in Python, comparing the report and the outlook after every call. They had named and unnamed starting states, odd names, several endings, ties, the largest and smallest amounts, empty and overlapping chunks, late and wrong lengths, and positions around 2^48 and up to the largest Int. Every summary was sent as bytes, and every join as JSON. All agreed.
- Size and speed. A million chunks took under 0.5 s in each of four orders. So did each of making a machine of 100,000 states, reading 30 MB with it and asking for an outlook.
- The demo, on a 5 GB file, random bytes, a link, a pipe, a folder, odd file names and odd chunk sizes, and on files that were cut, extended, edited or replaced during the count.

### For the owner to decide
Each of these could hurt a user, but is documented or could be deliberate. The first two aren't documented.

1. **A table in JSON has `one_of` in base64.** With `"on": {"one_of": "ACGT"}` on a row that adds 1, `json.decode_strict` and `Machine` both accept the table, and the stream `ACGT` gets a final count of 0, where its writer expects 4. `"01234567"` does the same, while `"x"` and `"aeiou"` are refused as not base64. That is the form that `json.encode` writes, but README.md suggests keeping tables as JSON and only shows `:one_of("abc")`.
2. **The demo takes a byte order mark as part of the first field,** so a quote after it opens nothing. After the bytes EF BB BF, `"last, first",age\r\n"Doe, J",3\r\n` gives 5 fields, not 4, and `"name\n",age\r\nJo,3\r\nAl,4\r\n` gives 2 records and an unclosed quote, not 3 and none. Spreadsheets write that mark. Python's reader agrees with the demo unless it's told to expect one.
3. **A span that crosses midnight is mostly lost.** With the state carried over, the days `...x`, `xxxx` and `xxx.` give a longest outage of 3..4, none and none. The outage lasted 8 checks, and the day that was down throughout has no outage and no longest. The ticket asks for this, and README.md warns of it.
4. **`:one_of` splits a character into bytes.** README.md's table with `:one_of("✗")` finds 3 outages in `✓✓✓`, since the two marks share their first two bytes.
5. **Altered or mixed summaries give a final report.** The JSON summary of `x.x.`, with its count changed from 2 to -9, gives -9 outages. The first half of `..xx` with the second half of `x...` gives 0, though each stream has 1. The demo likewise prints a total from two versions of a file, if it's rewritten in place with its size and modification time kept.
6. **`json.decode` skips a misspelled field.** A row with `"action"` for `"actions"` counts nothing. README.md says to use `json.decode_strict`.
7. **An outlook's bounds look like bounds on the total.** `..??????` gives 0 to 0 outages, though the stream may have 3. README.md warns of it in bold.
8. **States that never meet are slow.** A table that counts `x` modulo 1,000 took 26 s for 1 MB, where one of 1,000 states that meet took 0.2 s for 30 MB.

## 2027-01-08, a second review, at 3476a5a
**No bug found.**

### What I tried
I looked where the first review didn't.
- Real tables with known answers: C comments against a regular expression, in chunks of ten sizes, and up to 3,000 keywords and every DNA word of 3 or 6 letters against plain counts. All agreed, including with a summary of 10 MB that was sent as bytes and as JSON, and with the state carried through 361 days.
- Summaries that were cut short at every byte, or sent twice in one message, in both forms. None was read. 100,000 JSON summaries with one or two fields dropped or replaced caused no panic in a tally, a report or an outlook.
- A user's workflow. In a project that added the package, `stet prove deps` and `stet release` pass, and the released program counts correctly. The tests in tests/ also pass as JavaScript and as Wasm. A copied tally is independent, and reordering a JSON table's fields leaves it the same table.
- Costs that README.md doesn't give: a report after every chunk, and many states together with many counters.
- The demo, on CSV nested 12 deep in a field, lines that end in CR, a 3 GB record in one chunk, UTF-16, semicolons and a full output device.

### For the owner to decide
These are in addition to the eight above. Each could be deliberate.

1. **Carrying a state over counts an ending twice.** Take a table that adds 1 to "words" at the space after a word, and has an ending that adds 1 in the state "word". `hello you` has 2 words, but as the days `hel`, `lo ` and `you`, carried over as README.md shows, its totals add up to 3. The first day's ending counts `hello`, and so does the second day's space. The ticket asks for endings to run as usual, and README.md says that they do, but it only warns of what happens to spans.
2. **Asking for a report after every chunk takes quadratic time if there are many gaps.** With README.md's table and 200,000 shuffled chunks of 4 symbols, adding them all took 0.3 s. Testing `tally.report() is :final(_)` after each made that 31 s, and 7 s for half as many chunks. Each partial report lists every gap, and no call says just whether a tally is complete. README.md's sample asks as it goes, and its "Cost" doesn't mention `report` or `missing`.
3. **Many counters slow down a large table, even if its states meet.** For 1,000 keywords (5,086 states), 100 MB in chunks of 1 MB took 4.5 s with one counter, and 42 s with a counter for each keyword, though that took 6 s as one chunk. With 3,000 keywords and counters, one chunk of 1 MB took 5 s and 1.4 GB. README.md gives a summary's size, but not that each chunk takes time in proportion to it.
4. **The demo miscounts other forms of CSV, with no warning.** `id,note\r\n1,"a,b"\r\n` in UTF-16 gives 5 records and 8 fields, not 2 and 4. `id;note\n1;"two\nlines"\n` gives 3 records, not 2. Spreadsheets write both UTF-16 and semicolons, and README.md doesn't say that the demo needs commas and an encoding such as UTF-8.
