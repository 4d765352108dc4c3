#!/bin/sh
# Tonight's upload is handled first in an inbox of 2,000 notebooks, though it's neither the first
# nor the last by name or by age, and after a kill partway through, every line is archived once.
set -eu

fail() { echo "$1"; head log; exit 1; }

mkdir -p net/inbox
printf 'name,ra,dec,brightest,faintest\nZ Cam,126.3,73.1,12,13.5\n' > net/stars.csv
echo code,latitude,longitude,dark_from,dark_until,reach,allowance > net/observers.csv

send_notebooks() {
  awk -v who="$1" 'BEGIN {
    for (book = 0; book < 1000; book++) {
      file = "net/inbox/" who book ".csv"
      for (i = 0; i < 100; i++) print who book "-" i ",Z CAM,1987-02-24T05:00:00Z,10" > file
      close(file)
    }
  }'
}

now=$(date -u +%Y-%m-%dT%H:%M:%SZ)
printf 'ANN,Z CAM,%s,10\nBOB,Z CAM,%s,10.2\n' "$now" "$now" > tonight
send_notebooks A
cp tonight net/inbox/M.csv
send_notebooks Z
sort net/inbox/*.csv > sent

"$PROGRAM" net 2> log &
worker=$!
trap 'kill -9 "$worker" 2> /dev/null || true' EXIT
for _ in $(seq 3000); do
  if grep -qs '^A0-99,' net/archive.csv; then break; fi
  sleep 0.02
done

kill -9 "$worker"
wait "$worker" || true
"$PROGRAM" net --once 2>> log || fail "the second run failed"

# Uploads are archived in the order that they were screened.
sed -n 2,3p net/archive.csv | cmp -s - tonight || fail "tonight didn't come first"
head -n 1 log | grep -q 'confirmed by ANN at 10 and BOB at 10.2' || fail "it wasn't announced first"
[ "$(ls -A net/outbox)" = 000000001.json ] || fail "there should be exactly one notice"
tail -n +2 net/archive.csv | sort | cmp - sent
