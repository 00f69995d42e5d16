#!/bin/sh
# Adds the library to another project, and runs README.md's example there.
set -eu
project="$(cd "$(dirname "$0")/.." && pwd)"
example="$project/examples/lotus.json"
later="$project/examples/lotus-february.json"

stet new caller tool empty
cd caller
stet add "$project" labor/findings

sed -n '/^```stet$/,/^```$/p' "$project/README.md" | grep -v '^```' > src/reports.stet
cat > src/main.stet <<'END'
import io
import ./reports

fn main() {
  // The forms come parted by a form feed.
  sources = io.read_stdin().split(12).map(source => copy source)
  (for_inspector, for_factory) = reports.both_reports(sources)
  io.write_stdout(for_inspector + for_factory)
}
END
stet build --dev -o caller

./caller < "$example" > got.txt
{ "$PROGRAM" inspector "$example"; "$PROGRAM" factory "$example"; } > expected.txt
cmp got.txt expected.txt

{ cat "$later"; printf '\f'; cat "$example"; } | ./caller > got.txt
{ "$PROGRAM" inspector "$example" "$later"; "$PROGRAM" factory "$example" "$later"; } > expected.txt
cmp got.txt expected.txt
grep -q 'Open issues: 2 (0 overdue)' got.txt
