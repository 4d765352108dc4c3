#!/bin/sh
# Runs the built program, $PROGRAM, with real files, the real clock and real signals.
set -eu

fail() { echo "$1"; cat log; exit 1; }

# Waits up to 30 s for a command to succeed.
await() {
  for _ in $(seq 300); do
    if "$@" 2> /dev/null; then return; fi
    sleep 0.1
  done
  fail "gave up waiting for: $*"
}

mkdir -p net/inbox
printf 'name,ra,dec,brightest,faintest\nZ Cam,126.3,73.1,12,13.5\n' > net/stars.csv

# One of these two is in the dark whenever the test runs.
cat > net/observers.csv << END
code,latitude,longitude,dark_from,dark_until,reach,allowance
BOB,60,90,12:00,00:00,15,3
CY,60,-90,00:00,12:00,15,3
END

# A link has to stay in the inbox.
ln -s ../stars.csv net/inbox/link.csv

timeout 120 "$PROGRAM" net 2> log &
worker=$!
trap 'kill "$worker" 2> /dev/null || true' EXIT
now=$(date -u +%Y-%m-%dT%H:%M:%SZ)

# A file that's still open isn't taken, or this report would be cut in two.
{
  printf 'ann,Z Cam,%s,1' "$now"
  sleep 3
  printf '0.1\n'
} > net/inbox/first.csv
await grep -q '"type":"request".*"reading":"10.1"' net/outbox/000000001.json

echo "dee,Z Cam,$now,10.3" > net/inbox/second.csv
await grep -q 'confirmed by ANN at 10.1 and DEE at 10.3' log
grep -q '"type":"announcement"' net/outbox/*.json || fail "there's no announcement"
await grep -q '^DEE,' net/archive.csv
[ "$(wc -l < net/archive.csv)" = 3 ] || fail "the archive should have a header and two reports"
[ -L net/inbox/link.csv ] || fail "the link was taken"

kill "$worker"
code=0
wait "$worker" || code=$?
[ "$code" = 143 ] || fail "expected it to end by SIGTERM, but got $code"
