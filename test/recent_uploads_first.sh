#!/bin/sh
# A network's first day: tonight's pairs are compared with all of last week's reports, in 1,000
# short uploads and a long one, though the first run is killed while it reads them.
set -eu

fail() { echo "$1"; head log; exit 1; }

mkdir -p net/inbox
echo name,ra,dec,brightest,faintest > net/stars.csv
echo code,latitude,longitude,dark_from,dark_until,reach,allowance > net/observers.csv

now=$(date -u +%Y-%m-%dT%H:%M:%SZ)
for star in SHORT LONG QUIET; do
  echo "$star,126.3,73.1,12,13.5" >> net/stars.csv
  printf 'ANN,%s,%s,10\nBOB,%s,%s,10.2\n' "$star" "$now" "$star" "$now" >> net/inbox/a.csv
done

# Two of the stars have been bright for days, which only the last reports to be read show.
last_week=$(date -u -d '8 days ago' +%Y-%m-%dT%H:%M:%SZ)
awk -v at="$last_week" 'BEGIN {
  for (i = 0; i < 1000; i++) {
    file = sprintf("net/inbox/short-%03d.csv", i)
    print "S" i (i < 998 ? ",QUIET," at ",13" : ",SHORT," at ",10") > file
    close(file)
  }
  for (i = 0; i < 200000; i++) {
    print "L" i (i < 199998 ? ",QUIET," at ",13" : ",LONG," at ",10") > "net/inbox/long.csv"
  }
}'
sort net/inbox/*.csv > sent

"$PROGRAM" net 2> log &
worker=$!
trap 'kill -9 "$worker" 2> /dev/null || true' EXIT
for _ in $(seq 3000); do
  if [ ! -e net/inbox/short-200.csv ]; then break; fi
  sleep 0.02
done

kill -9 "$worker"
wait "$worker" || true
"$PROGRAM" net --once 2>> log || fail "the second run failed"

[ "$(ls -A net/outbox)" = 000000001.json ] || fail "there should be exactly one notice"
grep -q '"type":"announcement".*"star":"QUIET"' net/outbox/*.json || fail "QUIET wasn't announced"
tail -n +2 net/archive.csv | sort | cmp - sent
