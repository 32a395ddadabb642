#!/bin/sh
# Tests the output and exit codes of the built program, $PROGRAM. It runs in an empty folder.
set -eu

# Runs a command, saves what it prints in the files out and err, and checks its exit code.
expect_exit() {
  expected_code=$1
  shift
  code=0
  "$@" > out 2> err || code=$?
  if [ "$code" != "$expected_code" ]; then
    echo "$*: expected exit code $expected_code, but got $code: $(cat err)"
    exit 1
  fi
}

expect_text() {
  grep -qF -- "$2" "$1" || { echo "expected '$2' in $1, but got: $(cat "$1")"; exit 1; }
}

examples=$(dirname "$0")/../examples
expect_exit 0 "$PROGRAM" report "$examples/lists.layout"
diff "$examples/lists.report" out
expect_exit 0 "$PROGRAM" plan "$examples/lists.layout"
diff "$examples/lists.plan" out

# Each command that README.md shows has to print just what's shown below it.
awk '
  /^    \$ / { is_shown = 1; blanks = "" }
  /^[^ ]/ { is_shown = 0 }
  is_shown && $0 == "" { blanks = blanks "\n"; next }
  is_shown { print blanks substr($0, 5); blanks = "" }
' "$(dirname "$0")/../README.md" > shown
expect_text shown '$ tmp/main plan'
mkdir tmp
ln -s "$PROGRAM" tmp/main
ln -s "$examples" examples
sed -n 's/^\$ //p' shown | while read -r line; do
  echo "\$ $line"
  sh -c "$line"
done > printed
diff shown printed

echo 'use missing' > bad
expect_exit 1 "$PROGRAM" report bad
expect_text err 'line 1: missing has no summary'

expect_exit 2 "$PROGRAM" report missing
expect_text err 'no such file or folder'

if [ -w /dev/full ]; then
  for command in report plan; do
    expect_exit 3 sh -c '"$PROGRAM" "$1" "$2" > /dev/full' sh "$command" "$examples/lists.layout"
    expect_text err 'the output is incomplete'
  done
fi

expect_exit 0 "$PROGRAM" --help
expect_text out usage
