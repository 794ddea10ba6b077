#!/bin/sh
# A calendar that couldn't be written mustn't look like a success.
set -eu

if [ ! -c /dev/full ]; then
  echo "there's no /dev/full" > "$SKIP_FILE"
  exit 0
fi

status=0
"$PROGRAM" --sol-length 88775.244147 --start 2027-01-04T00:00:00Z --data 16:00 --deadline 09:30 \
  --hours 07:00-20:00 > /dev/full 2> errors || status=$?
test "$status" = 1
grep -q '^solshift: the calendar is incomplete: ' errors
