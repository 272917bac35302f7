#!/bin/sh
# The other tests run vector code a lane at a time. Given an optimized build, this one compares the
# real instructions with the plain trial, on a million candidates and on three full-size runs.
set -eu

"$PROGRAM" --check --sheets 1 --seed 1 --candidates 1000000 > out
grep -q '^screened 1000000: ' out

for seed in 0 2 18446744073709551615; do
  "$PROGRAM" --check --sheets 1 --seed $seed > out
  grep -q '^screened 100000: ' out
done
