#!/bin/sh
# One upload of 300,000 reports, in no order, ends an outburst and starts the next.
set -eu

fail() { echo "$1"; cat log; exit 1; }
at() { date -u -d "@$1" +%Y-%m-%dT%H:%M:%S; }

mkdir -p net/inbox
printf 'name,ra,dec,brightest,faintest\nZ Cam,126.3,73.1,12,13.5\n' > net/stars.csv
echo code,latitude,longitude,dark_from,dark_until,reach,allowance > net/observers.csv

began=$(at "$(date +%s)")
printf 'ANN,Z CAM,%sZ,10\nBOB,Z CAM,%sZ,10.2\n' "$began" "$began" > net/inbox/a.csv
"$PROGRAM" net --once 2> log || fail "the first run failed"

# This second is over 5 minutes after the announcement, and no more than 5 minutes ahead. In it,
# sightings come between all the reports that show the star back, except for the last two.
sleep 2
second=$(at $(($(date +%s) + 299)))
awk -v second="$second" 'BEGIN {
  for (i = 0; i < 300000; i++) {
    micros = i * 7919 % 300000
    printf "N%d,Z CAM,%s.%06dZ,%s\n", i, second, micros, micros % 2 ? "13" : "9.5"
  }
  print "CY,Z CAM," second ".5Z,<12\nANN,Z CAM," second ".6Z,10\nBOB,Z CAM," second ".6Z,10"
}' > net/inbox/b.csv
"$PROGRAM" net --once 2>> log || fail "the second run failed"

[ "$(ls -A net/outbox | wc -l)" = 3 ] || fail "there should be exactly three notices"
grep -q "\"returned\",\"first_seen\":\"$began.*\"ended\":\"$second.500Z\",\"peak\":\"9.5\"" \
  net/outbox/000000002.json || fail "the ending is wrong"
grep -q 'case 2 .* confirmed by ANN at 10 and BOB at 10$' log || fail "the next wasn't announced"
