#!/bin/sh
# Runs large inputs through the built program, $PROGRAM, and checks answers worked out by hand.
set -eu

generate() { awk "$(cat "$(dirname "$0")/generate.awk") BEGIN { $1 }" > in; }

expect_line() {
  grep -qxF -- "$1" out || { echo "missing: $1"; tail -n 1 out; exit 1; }
}

expect_near_matches() {
  count=$(grep -c 'near match' out || true)
  [ "$count" = "$1" ] || { echo "expected $1 near matches, but got $count"; exit 1; }
}

generate 'wide(10000)'
"$PROGRAM" report in > out
expect_line 'f0: 10000 copies in 12 bodies, 998800 bytes saved'
expect_line 'f199: 10000 copies in 4 bodies, 999600 bytes saved'
"$PROGRAM" why in 'f0<S1>' 'f0<S9997>' > out
expect_line 'f0<S1> and f0<S9997> share a body'

# Two million copies in 1,242 bodies. The 200 routines keep 348 groups, and 1,192 bodies need a stub.
timeout 30 "$PROGRAM" plan in > out || { echo "the wide plan ended with $?"; exit 1; }
expect_line 'f0: 12 bodies to 3, 780 bytes saved'
expect_line 'f199: 4 bodies to 1, 260 bytes saved'
expect_line 'total: 1242 bodies to 348, 77480 bytes saved (124200 before, 46720 after)'
timeout 30 "$PROGRAM" plan in --map > out || { echo "the wide map ended with $?"; exit 1; }
expect_line "$(printf 'f199<S9999>\tf199<S0>\t32')"
[ "$(wc -l < out)" -eq 2000000 ] || { echo "the map doesn't have a line for each copy"; exit 1; }

# f199 and its callers f99, f49, f24, f11, f5, f2 and f0 lose their joins, which saved 4,680 bytes.
generate 'wide(10000, "f199")'
timeout 30 "$PROGRAM" plan in > out || { echo "the hot wide plan ended with $?"; exit 1; }
expect_line 'total: 1242 bodies to 402, 72800 bytes saved (124200 before, 51400 after)'

# Trying each of these joins, down to the hot routine, would take quadratic time.
generate 'deep_calls(100000, "f99998")'
timeout 30 "$PROGRAM" plan in > out || { echo "the hot chain ended with $?"; exit 1; }
expect_line 'f99999: 3 bodies to 2, 80 bytes saved'
expect_line 'total: 300000 bodies to 299999, 80 bytes saved (30000000 before, 29999920 after)'
generate 'hot_callee(100000)'
timeout 30 "$PROGRAM" plan in > out || { echo "the hot callee ended with $?"; exit 1; }
expect_line 'h: 100000 bodies to 1, 8999900 bytes saved'
expect_line 'total: 300000 bodies to 200001, 8999900 bytes saved (30000000 before, 21000100 after)'

generate 'deep_calls(5000)'
"$PROGRAM" report in > out
expect_line '  1 and 2 differ 4999 calls down: the offset of T.key is 8 in f4999<A> but 16 in f4999<B>'
expect_near_matches 5000
"$PROGRAM" plan in > out
expect_line 'total: 15000 bodies to 10000, 400000 bytes saved (1500000 before, 1100000 after)'

generate 'deep_types(200000)'
"$PROGRAM" why in 'f<S0>' 'f<S1>' > out
expect_line '  the size of T is 64 in f<S199998> but 72 in f<S199999>'

# This has 124,750 near matches, and only the last two bodies can be joined.
generate 'near_chain(500)'
timeout 90 "$PROGRAM" plan in > out || { echo "the near chain ended with $?"; exit 1; }
expect_line '    8: f<S498>'
expect_line 'total: 500 bodies to 499, 80 bytes saved (50000 before, 49920 after)'

generate 'two_rings(20000)'
timeout 30 "$PROGRAM" why in 'f<A0>' 'f<B0>' > out || { echo "two rings ended with $?"; exit 1; }
expect_line '  the offset of T.key is 16 in f<A19999> but 8 in f<B19999>'
expect_near_matches 0

generate 'nested_ring(200000)'
code=0
"$PROGRAM" report in 2> out || code=$?
[ "$code" = 1 ] || { echo "expected exit code 1, but got $code"; exit 1; }
expect_line 'share-code: line 3: the field makes S0 contain itself'

generate 'tangle(1000)'
"$PROGRAM" report in > out
expect_near_matches 13000

# 70 more fields are too many columns for the table, and there are more pairs to search than there's
# room to keep verdicts for. That takes a few seconds.
for extra_count in 0 70; do
  generate "crowded_tangle(135, $extra_count)"
  timeout 90 "$PROGRAM" report in > out || { echo "the crowded tangle ended with $?"; exit 1; }
  expect_near_matches 1000
done

generate 'all_near(100000)'
"$PROGRAM" report in > out
expect_near_matches 1
"$PROGRAM" plan in > out
expect_line 'f: 100000 bodies to 1, 8999900 bytes saved'

generate 'none_near(5000)'
"$PROGRAM" report in > out
expect_near_matches 0
