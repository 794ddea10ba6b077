#!/bin/sh
# Runs the built program, $PROGRAM, on missions that last as long as there are dates for.
set -eu

solshift() {
  "$PROGRAM" --sol-length 88775.244147 --start 0001-01-01T00:00:00Z --data 16:00 --deadline 09:30 \
    --hours "mon-fri 07:00-20:00" "$@" > out
}

# 3,550,000 sols are exactly 315,152,116,721.85 seconds.
solshift --first-sol 3450001 --sols 100000
test "$(grep -c ' ok \| LATE ' out)" = 100000
grep -q '^3550000  Sat 9987-10-10 22:38 UTC' out

# A shift that never fits mustn't make each sol search the whole mission again.
solshift --first-sol 3550000 --sols 1 --shift 14h
test "$(tail -n 1 out)" = "Uncovered: 3550000"

# These shifts run back to back from sol 0's data, so the last starts a multiple of 30 hours after it.
solshift --first-sol 3550000 --sols 1 --hours 00:00-24:00 --shift 30h
grep -q '^3549999-3550000  sol 3549997  Thu 9987-10-08 22:27 UTC' out
