#!/bin/sh
# With 50,000 observers listed, 300,000 measurements under one's two codes confirm nothing, and each
# is archived under the code that it was sent under.
set -eu

fail() { echo "$1"; cat log; exit 1; }

mkdir -p net/inbox
printf 'name,ra,dec,brightest,faintest\nZ Cam,126.3,73.1,12,13.5\n' > net/stars.csv
awk 'BEGIN {
  print "code,latitude,longitude,dark_from,dark_until,reach,allowance,second_code"
  for (i = 0; i < 50000; i++) print "N" i ",60,0,18:00,06:00,15,0,N" i "-CCD"
}' > net/observers.csv

second=$(date -u +%Y-%m-%dT%H:%M:%S)
awk -v second="$second" 'BEGIN {
  for (i = 0; i < 300000; i++) printf "%s,Z CAM,%s.%06dZ,10\n", i % 2 ? "N7" : "N7-CCD", second, i
}' > net/inbox/a.csv
cut -d, -f1 net/inbox/a.csv > sent
"$PROGRAM" net --once 2> log || fail "the first run failed"
[ -z "$(ls -A net/outbox)" ] || fail "one observer brought a notice"
tail -n +2 net/archive.csv | cut -d, -f1 | cmp -s - sent || fail "a code was changed"

echo "N8-CCD,Z CAM,${second}Z,10.2" > net/inbox/b.csv
"$PROGRAM" net --once 2>> log || fail "the second run failed"
grep -q 'confirmed by N7.* and N8-CCD at 10.2$' log || fail "it wasn't announced"
