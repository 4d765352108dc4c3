#!/bin/sh
# A hard link to archive.csv or rejected.txt stays in the inbox, and the run ends with the other
# uploads handled, even one that's a hard link itself.
set -eu

fail() { echo "$1"; cat log; exit 1; }

# If the files feed on themselves, this stops them before they fill the disk.
run() { (ulimit -f 40000; timeout 60 "$PROGRAM" net --once 2>> log) || fail "the run failed"; }

mkdir -p net/inbox
printf 'name,ra,dec,brightest,faintest\nZ Cam,126.3,73.1,12,13.5\n' > net/stars.csv
echo code,latitude,longitude,dark_from,dark_until,reach,allowance > net/observers.csv

awk 'BEGIN { for (i = 0; i < 10000; i++) print "N" i ",Z CAM,1987-02-24T05:00:00Z,10\noops" }' \
  > net/inbox/old.csv
run
cp net/archive.csv archived
cp net/rejected.txt rejected

now=$(date -u +%Y-%m-%dT%H:%M:%SZ)
printf 'ANN,Z CAM,%s,10\nBOB,Z CAM,%s,10.2\n' "$now" "$now" > tonight
ln tonight net/inbox/tonight.csv
ln net/archive.csv net/inbox/again.csv
ln net/rejected.txt net/inbox/rejected.csv
run

[ "$(ls -A net/outbox)" = 000000001.json ] || fail "there should be exactly one notice"
grep -q 'confirmed by ANN at 10 and BOB at 10.2' log || fail "it wasn't announced"
cat archived tonight | cmp - net/archive.csv
cmp rejected net/rejected.txt
[ "$(ls -Am net/inbox)" = "again.csv, rejected.csv" ] || fail "the links should have stayed"
[ "$(grep -c 'left in the inbox' log)" = 2 ] || fail "each link should be logged once"
