#!/bin/sh
# Runs inputs that have far too many pairs of bodies, or joins, to try them all through the built
# program, $PROGRAM. Each has half a minute.
set -eu

generate() { awk "$(cat "$(dirname "$0")/generate.awk") BEGIN { $1 }" > in; }

run() { timeout 30 "$PROGRAM" "$@" in > out || { echo "$* ended with $?"; exit 1; }; }

expect_total() {
  [ "$(tail -n 1 out)" = "total: $1" ] || { echo "expected $1, not $(tail -n 1 out)"; exit 1; }
}

# The sums are those of a build that did try every pair, given the minutes that it needed.
expect_sum() {
  [ "$(cksum < out)" = "$1" ] || { echo "other output came before $(tail -n 1 out)"; exit 1; }
}

generate 'pairs(300)'
run report
expect_sum '4238665250 40799311'
run plan
expect_total '90600 bodies to 5265, 7610550 bytes saved (9039000 before, 1428450 after)'
expect_sum '676536758 2646544'

generate 'records(3000)'
run report
expect_sum '3763832472 35637079'
run plan
expect_total '299900 bodies to 283800, 1288000 bytes saved (29990000 before, 28702000 after)'
expect_sum '2691009776 1457322'

generate 'records(3000, "f1")'
run plan
expect_total '299900 bodies to 299900, 0 bytes saved (29990000 before, 29990000 after)'

generate 'forward_records(10000)'
run plan
expect_sum '3709834563 33781767'

for seed in 1 3 5; do
  generate "drawn_records($seed)"
  run report
  run plan
done

for seed in 2 4 6; do
  generate "drawn_pairs($seed)"
  run report
  run plan
done

# Each routine's near match leads to most of the others, and joining them all doesn't pay.
for kind in keys forward_keys; do
  generate "$kind(20000)"
  run plan --stub 90
  expect_total '200000 bodies to 200000, 0 bytes saved (20000000 before, 20000000 after)'
  run plan --stub 89
  expect_total '200000 bodies to 20000, 200000 bytes saved (20000000 before, 19800000 after)'
done

generate 'small_keys(20000)'
run plan
expect_total '200000 bodies to 200000, 0 bytes saved (1600000 before, 1600000 after)'

for seed in 1 2 3 4; do
  generate "drawn_losing_joins($seed)"
  run plan
done

for seed in 5 6; do
  generate "drawn_refused_joins($seed)"
  run plan
done
