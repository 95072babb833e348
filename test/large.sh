#!/bin/sh
# Runs the built program, $PROGRAM, on 20,000 files and a million lines. A tenth of the files have
# the same name, and then all of them move.
set -eu

# Writes the file list and a report, given the top folder, the machine's prefix, and which lines ran.
generate() {
  awk -v top="$1" -v prefix="$2" -v parity="$3" 'BEGIN {
    print "<coverage><packages><package><classes>"
    for (i = 0; i < 20000; i++) {
      file = top "/p" int(i / 10) "/" (i % 10 ? "f" i : "index") ".js"
      print file > "list"
      print "<class filename=\"" prefix file "\"><lines>"
      for (n = 1; n <= 50; n++) print "<line number=\"" n "\" hits=\"" (n % 2 == parity) "\"/>"
      print "</lines></class>"
    }
    print "</classes></package></packages></coverage>"
  }'
}

expect_run() {
  expected_code=$1
  expected_text=$2
  shift 2
  code=0
  "$PROGRAM" --files list --baseline base.json "$@" > out || code=$?
  if [ "$code" != "$expected_code" ] || ! grep -qF -- "$expected_text" out; then
    echo "$*: expected $expected_code and '$expected_text', but got $code: $(tail -n 3 out)"
    exit 1
  fi
}

generate src /ci/ 0 > even.xml
expect_run 0 '50.00% (500000/1000000)' even.xml

# Remembering the last good run adds at most half to the baseline.
test "$(($(wc -c < base.json) * 2))" -le "$(($(grep -v '"was": "25/50"' base.json | wc -c) * 3))"
test "$(grep -c '"was": "25/50"' base.json)" = 20000

generate lib /ci/ 0 > even.xml
generate lib C:/build/ 1 > odd.xml
expect_run 0 '100.00% (1000000/1000000)' even.xml odd.xml
test "$(grep -c '^Moved: ' out)" = 20000

cp base.json raised.json
expect_run 1 'FAIL: 2,002 folders slipped.' odd.xml
cmp base.json raised.json

expect_run 1 'lib/p7 needs 250 more covered lines.' --explain odd.xml
test "$(grep -c '^  lib/.*: 25/50, was 50/50; not covered: 2, 4, .*, 50$' out)" = 20000
cmp base.json raised.json

# Excluding half of the folders leaves just the others, and those above them, to slip.
excluded=$(awk 'BEGIN { for (i = 0; i < 1000; i++) print "--exclude lib/p" i }')
expect_run 1 'FAIL: 1,002 folders slipped.' $excluded --explain odd.xml
test "$(grep -c '^  lib/.*: 25/50, was 50/50; not covered: ' out)" = 10000
cmp base.json raised.json

# The folder is renamed again, and each of its subfolders gains an untested file.
generate pkg /ci/ 0 > even.xml
generate pkg /ci/ 1 > odd.xml
awk 'BEGIN {
  print "<coverage><packages>"
  for (i = 0; i < 2000; i++) {
    print "pkg/p" i "/new.js" >> "list"
    print "<class filename=\"pkg/p" i "/new.js\"><lines><line number=\"1\" hits=\"0\"/></lines></class>"
  }
  print "</packages></coverage>"
}' > new.xml
expect_run 1 'FAIL: 2,002 folders slipped. Updated the baseline.' even.xml odd.xml new.xml
test "$(grep -c '^Still counted in lib/p[0-9]*: pkg/p[0-9]*/new.js$' out)" = 2000

# That run's moves were doubtful, and losing the new files' report doesn't help.
expect_run 1 'FAIL: 2,002 folders slipped. The baseline is unchanged.' even.xml odd.xml
test "$(grep -c '^Missing from every report: ' out)" = 2000
