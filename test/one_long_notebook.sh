#!/bin/sh
# Tonight's report is handled before two million lines of notebooks that arrived ahead of it, and
# after a kill partway through, every line is still archived once.
set -eu

fail() { echo "$1"; cat log; exit 1; }

mkdir -p net/inbox
printf 'name,ra,dec,brightest,faintest\nZ Cam,126.3,73.1,12,13.5\n' > net/stars.csv
echo code,latitude,longitude,dark_from,dark_until,reach,allowance > net/observers.csv

awk 'BEGIN { for (i = 0; i < 2000000; i++) print "N" i ",Z CAM,1987-02-24T05:00:00Z,10" }' > notebook
now=$(date -u +%Y-%m-%dT%H:%M:%SZ)
printf 'ANN,Z CAM,%s,10\nBOB,Z CAM,%s,10.2\n' "$now" "$now" > tonight
cp notebook net/inbox/a-notebook.csv
cp tonight net/inbox/b-tonight.csv

"$PROGRAM" net 2> log &
worker=$!
trap 'kill -9 "$worker" 2> /dev/null || true' EXIT
for _ in $(seq 3000); do
  if grep -qs '^N100000,' net/archive.csv; then break; fi
  sleep 0.02
done

kill -9 "$worker"
wait "$worker" || true
"$PROGRAM" net --once 2>> log || fail "the second run failed"

head -n 1 log | grep -q 'confirmed by ANN at 10 and BOB at 10.2' || fail "tonight didn't come first"
[ "$(ls -A net/outbox)" = 000000001.json ] || fail "there should be exactly one notice"
{ echo observer,star,time,reading; cat tonight notebook; } | cmp - net/archive.csv
