#!/bin/sh
# Runs the built demo on files of up to 100 MB, and compares it with Python's csv module.
set -e

work=$(mktemp -d)
trap 'rm -r "$work"' EXIT
stet build demo/main.stet -o "$work/demo"

# Writes a file that repeats 2,000 random records $1 times, and what the demo should say of it.
write_sample() {
  python3 - "$work" "$1" <<'PYTHON'
import csv, io, random, sys

work, copies = sys.argv[1], int(sys.argv[2])
random.seed(1)
text = io.StringIO(newline="")
records, fields = [], 0
for _ in range(2000):
    row = ["".join(random.choices('abcdefghij ,"\n', k=random.randrange(20)))
           for _ in range(random.randrange(1, 9))]
    start = text.tell()
    csv.writer(text).writerow(row)
    records.append((start, text.tell() - len("\r\n")))
    fields += len(row)

start, end = max(records, key=lambda record: record[1] - record[0])
with open(f"{work}/sample.csv", "w", newline="") as sample:
    sample.write(text.getvalue() * copies)
with open(f"{work}/expected", "w") as expected:
    expected.write(f"records: {len(records) * copies}\nfields: {fields * copies}\n")
    expected.write(f"unclosed quotes: 0\nlongest record: {end - start} bytes, at {start}..{end}\n")
PYTHON
}

check() {
  "$work/demo" "$work/sample.csv" "$@" > "$work/actual"
  diff "$work/expected" "$work/actual"
}

write_sample 1
for chunk_size in 1 7 4096 1000000; do check $chunk_size; done

write_sample 900
check

# With a byte order mark in front, the totals are the same. With UTF-16's, there are none.
{ printf '\357\273\277'; cat "$work/sample.csv"; } > "$work/marked.csv"
"$work/demo" "$work/marked.csv" > "$work/actual"
test "$(head -n 3 "$work/actual")" = "$(head -n 3 "$work/expected")"

{ printf '\377\376'; cat "$work/sample.csv"; } > "$work/marked.csv"
status=0
"$work/demo" "$work/marked.csv" > "$work/actual" 2> "$work/errors" || status=$?
diff /dev/null "$work/actual"
grep -q UTF-16 "$work/errors"
test $status = 1

: > "$work/sample.csv"
printf 'records: 0\nfields: 0\nunclosed quotes: 0\n' > "$work/expected"
check

# These say that their size is 0, though they aren't empty.
for file in /proc/version /dev/zero; do
  status=0
  "$work/demo" $file > "$work/actual" 2> /dev/null || status=$?
  diff /dev/null "$work/actual"
  test $status = 1
done

echo a | "$work/demo" /dev/stdin 2>&1 | grep -q 'a pipe'

# People write CSV that no writer would, so compare any jumble with what Python's reader finds.
python3 - "$work" <<'PYTHON'
import csv, io, random, subprocess, sys

work = sys.argv[1]
random.seed(1)

def read(text):
    return [row for row in csv.reader(io.StringIO(text, newline="")) if row]

for _ in range(300):
    text = "".join(random.choices('aa ,,""\r\n', k=random.randrange(40)))
    with open(f"{work}/sample.csv", "w", newline="") as sample:
        sample.write(text)
    rows = read(text)
    # An open quote swallows a line that's added.
    unclosed = int(len(read(text + "\na")) == len(rows))
    expected = [f"records: {len(rows)}", f"fields: {sum(map(len, rows))}",
                f"unclosed quotes: {unclosed}"]
    actual = subprocess.check_output([f"{work}/demo", f"{work}/sample.csv", "3"], text=True)
    assert actual.splitlines()[:3] == expected, (text, actual, expected)
PYTHON
