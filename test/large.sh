#!/bin/sh
# Runs large inputs through the built program, $PROGRAM, each within a time limit.
#
# Every large input belongs here. To add one, write its function in generate.awk, and then
# `generate` it, `run` a command on it, and say what to expect.
set -eu

generator=$(cat "$(dirname "$0")/generate.awk")

fail() { echo "$input, $command: $1"; exit 1; }

# Makes the input for the runs that follow. Each has 30 seconds, unless a second argument gives more.
generate() {
  input=$1
  seconds=${2-30}
  awk "$generator BEGIN { $input }" > in
}

# Runs a command on the input, saves what it prints in the files out and err, and checks its exit
# code. That's 124 if its time ran out.
run_for_code() {
  expected_code=$1
  shift
  command=$*
  name=$1
  shift
  code=0
  timeout "$seconds" "$PROGRAM" "$name" in "$@" > out 2> err || code=$?
  [ "$code" = "$expected_code" ] || fail "it ended with $code, not $expected_code. $(cat err)"
}

run() { run_for_code 0 "$@"; }

expect_equal() { [ "$2" = "$3" ] || fail "expected $1 to be '$3', but got '$2'"; }

# These check answers that were worked out by hand.
expect_line() { grep -qxF -- "$1" out || fail "no line is '$1'"; }
expect_total() { expect_equal 'the last line' "$(tail -n 1 out)" "total: $1"; }
expect_line_count() { expect_equal 'the number of lines' "$(grep -c '' out)" "$1"; }
expect_near_matches() { expect_equal 'the number of near matches' "$(grep -c 'near match' out)" "$1"; }
expect_error() { expect_equal 'the error' "$(cat err)" "share-code: $1"; }

# Each sum is that of a build that tried every pair of bodies, given the minutes that it needed.
expect_sum() { expect_equal "the output's checksum" "$(cksum < out)" "$1"; }

# ---- Many copies

generate 'wide(10000)'
run report
expect_line 'f0: 10000 copies in 12 bodies, 998800 bytes saved'
expect_line 'f199: 10000 copies in 4 bodies, 999600 bytes saved'
run why 'f0<S1>' 'f0<S9997>'
expect_line 'f0<S1> and f0<S9997> share a body'

# Two million copies in 1,242 bodies. The 200 routines keep 348 groups, and 1,192 bodies need a stub.
run plan
expect_line 'f0: 12 bodies to 3, 780 bytes saved'
expect_line 'f199: 4 bodies to 1, 260 bytes saved'
expect_total '1242 bodies to 348, 77480 bytes saved (124200 before, 46720 after)'
run plan --map
expect_line "$(printf 'f199<S9999>\tf199<S0>\t32')"
expect_line_count 2000000

# ---- Hot routines

# f199 and its callers f99, f49, f24, f11, f5, f2 and f0 lose their joins, which saved 4,680 bytes.
generate 'wide(10000, "f199")'
run plan
expect_total '1242 bodies to 402, 72800 bytes saved (124200 before, 51400 after)'

# Trying each of these joins, down to the hot routine, would take quadratic time.
generate 'deep_calls(100000, "f99998")'
run plan
expect_line 'f99999: 3 bodies to 2, 80 bytes saved'
expect_total '300000 bodies to 299999, 80 bytes saved (30000000 before, 29999920 after)'

generate 'hot_callee(100000)'
run plan
expect_line 'h: 100000 bodies to 1, 8999900 bytes saved'
expect_total '300000 bodies to 200001, 8999900 bytes saved (30000000 before, 21000100 after)'

generate 'records(3000, "f1")'
run plan
expect_total '299900 bodies to 299900, 0 bytes saved (29990000 before, 29990000 after)'

# ---- Long chains and rings

generate 'deep_calls(5000)'
run report
expect_line '  1 and 2 differ 4999 calls down: the offset of T.key is 8 in f4999<A> but 16 in f4999<B>'
expect_near_matches 5000
run plan
expect_total '15000 bodies to 10000, 400000 bytes saved (1500000 before, 1100000 after)'

generate 'deep_types(200000)'
run why 'f<S0>' 'f<S1>'
expect_line '  the size of T is 64 in f<S199998> but 72 in f<S199999>'

# This has 124,750 near matches, and only the last two bodies can be joined.
generate 'near_chain(500)' 90
run plan
expect_line '    8: f<S498>'
expect_total '500 bodies to 499, 80 bytes saved (50000 before, 49920 after)'

generate 'two_rings(20000)'
run why 'f<A0>' 'f<B0>'
expect_line '  the offset of T.key is 16 in f<A19999> but 8 in f<B19999>'
expect_near_matches 0

generate 'nested_ring(200000)'
run_for_code 1 report
expect_error 'line 3: the field makes S0 contain itself'

# ---- Many pairs of bodies

generate 'tangle(1000)'
run report
expect_near_matches 13000

# 70 more fields are too many columns for the table, and there are more pairs to search than there's
# room to keep verdicts for. That takes a few seconds.
for extra_count in 0 70; do
  generate "crowded_tangle(135, $extra_count)" 90
  run report
  expect_near_matches 1000
done

generate 'all_near(100000)'
run report
expect_near_matches 1
run plan
expect_line 'f: 100000 bodies to 1, 8999900 bytes saved'

generate 'none_near(5000)'
run report
expect_near_matches 0

generate 'pairs(300)'
run report
expect_sum '4238665250 40799311'
run plan
expect_total '90600 bodies to 5265, 7610550 bytes saved (9039000 before, 1428450 after)'
expect_sum '676536758 2646544'

generate 'records(3000)'
run report
expect_sum '3763832472 35637079'
run plan
expect_total '299900 bodies to 283800, 1288000 bytes saved (29990000 before, 28702000 after)'
expect_sum '2691009776 1457322'

generate 'forward_records(10000)'
run plan
expect_sum '3709834563 33781767'

for seed in 1 3 5; do
  generate "drawn_records($seed)"
  run report
  run plan
done

for seed in 2 4 6; do
  generate "drawn_pairs($seed)"
  run report
  run plan
done

# ---- Many joins that are refused or don't pay

# Each routine's near match leads to most of the others, and joining them all doesn't pay.
for kind in keys forward_keys; do
  generate "$kind(20000)"
  run plan --stub 90
  expect_total '200000 bodies to 200000, 0 bytes saved (20000000 before, 20000000 after)'
  run plan --stub 89
  expect_total '200000 bodies to 20000, 200000 bytes saved (20000000 before, 19800000 after)'
done

generate 'small_keys(20000)'
run plan
expect_total '200000 bodies to 200000, 0 bytes saved (1600000 before, 1600000 after)'

for seed in 1 2 3 4; do
  generate "drawn_losing_joins($seed)"
  run plan
done

for seed in 5 6; do
  generate "drawn_refused_joins($seed)"
  run plan
done
