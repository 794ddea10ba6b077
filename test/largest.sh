#!/bin/sh
# Runs the built program, $PROGRAM, on missions that last as long as there are dates for.
set -eu

solshift() {
  "$PROGRAM" --sol-length 88775.244147 --start 0001-01-01T00:00:00Z --data 16:00 --deadline 09:30 \
    --hours "mon-fri 07:00-20:00" "$@" > out
}

# 3,550,000 sols are exactly 315,152,116,721.85 seconds.
solshift --first-sol 3450001 --sols 100000
test "$(grep -c ' ok \| LATE ' out)" = 100000
grep -q '^3550000  Sat 9987-10-10 22:38 UTC' out

# A shift that never fits mustn't make each sol search the whole mission again.
solshift --first-sol 3550000 --sols 1 --shift 14h
test "$(tail -n 1 out)" = "Uncovered: 3550000"

# These shifts run back to back from sol 0's data, so the last starts a multiple of 30 hours after it.
solshift --first-sol 3550000 --sols 1 --hours 00:00-24:00 --shift 30h
grep -q '^3549999-3550000  sol 3549997  Thu 9987-10-08 22:27 UTC' out

# Each of these waits for the hour unless it would miss its deadline, so the last depends on them all.
solshift --first-sol 3550000 --sols 1 --hours 00:00-24:00 --shift 29h01m --round 1h
grep -q '^3550000  sol 3549998  Fri 9987-10-09 22:00 UTC' out

# Each of these files has some 10,000 lines, last first, and reaches across nearly all of the mission.
ranges() {
  awk -v form="$1" -v count="$2" -v spare="$3" 'BEGIN {
    size = 3540000 / count
    for (at = count - 1; at >= 0; at--) printf form "\n", at * size + 3, (at + 1) * size + 2 - spare
  }'
}

# Every sol looks back for its data, and none may search all the lost passes again.
ranges "data %d-%d none" 10000 0 > lines
solshift --sols 100000 --first-sol 3440004 --except lines
test "$(grep -c ' NONE ' out)" = 100000

# One plan holds all of this conjunction, and the late sol after it waits for recent data.
ranges "deadline %d-%d none" 10000 0 > lines
echo "max-plan 2 3540001" >> lines
solshift --first-sol 3540002 --sols 2 --hours 00:00-24:00 --shift 20h --except lines
grep -q '^Planned together: 2-3540002$' out
grep -q '^3540003  *sol 3540001 ' out

# No max-plan line may search all the plans again. Plans begin in each of these but the last, whose
# deadlines are cancelled. With a shift that never fits, they're all unused.
{
  ranges "max-plan %d-%d 2" 10000 300
  echo "deadline 3539649-3539702 none"
} | tr '\n' '\r' > lines
solshift --first-sol 3550000 --sols 1 --except lines
test "$(tail -n 1 out)" = "Unused max-plan: 3539649-3539702"
solshift --first-sol 3550000 --sols 1 --shift 14h --except lines
test "$(tail -n 1 out | tr ',' '\n' | grep -c .)" = 10000

# Exceptions of every kind, with days off that overlap.
{
  ranges "data %d-%d 03:00" 2500 700
  ranges "deadline %d-%d none" 2500 1400
  ranges "max-plan %d-%d 20" 2500 0
  awk 'BEGIN { for (year = 2500; year > 0; year--) printf "off %04d-12-24..%04d-01-02\n", year, year + 2 }'
} > lines
solshift --first-sol 3450001 --sols 100000 --except lines
test "$(grep -c '  -  *none  *-  ' out)" = $((63 * 16))
grep -q '^3550000  Sat 9987-10-10 22:38 UTC' out
