#!/bin/sh
# Runs the built demo on files that Python's csv module wrote, of up to 100 MB.
set -e

work=$(mktemp -d)
trap 'rm -r "$work"' EXIT
stet build demo/main.stet -o "$work/demo"

# Writes a file that repeats 2,000 random records $1 times, and what the demo should say of it.
write_sample() {
  python3 - "$work" "$1" <<'PYTHON'
import csv, io, random, sys

work, copies = sys.argv[1], int(sys.argv[2])
random.seed(1)
text = io.StringIO(newline="")
records, fields = [], 0
for _ in range(2000):
    row = ["".join(random.choices('abcdefghij ,"\n', k=random.randrange(20)))
           for _ in range(random.randrange(1, 9))]
    start = text.tell()
    csv.writer(text).writerow(row)
    records.append((start, text.tell() - len("\r\n")))
    fields += len(row)

start, end = max(records, key=lambda record: record[1] - record[0])
with open(f"{work}/sample.csv", "w", newline="") as sample:
    sample.write(text.getvalue() * copies)
with open(f"{work}/expected", "w") as expected:
    expected.write(f"records: {len(records) * copies}\nfields: {fields * copies}\n")
    expected.write(f"unclosed quotes: 0\nlongest record: {end - start} bytes, at {start}..{end}\n")
PYTHON
}

check() {
  "$work/demo" "$work/sample.csv" "$@" > "$work/actual"
  diff "$work/expected" "$work/actual"
}

write_sample 1
for chunk_size in 1 7 4096 1000000; do check $chunk_size; done

write_sample 900
check

: > "$work/sample.csv"
printf 'records: 0\nfields: 0\nunclosed quotes: 0\n' > "$work/expected"
check
