#!/bin/sh
# Changes the largest roster under the built server, with real signals and the real clock.
set -e
repeater="$(dirname "$0")/../demo/repeater.py"
export REPEATER_KEY="a secret for this test"

# write_roster TIME. The new file is renamed over the old, as README.md advises.
write_roster() {
  echo handheld,name,leaves > new.csv
  for id in $(seq 0 1023); do echo "$id,Carrier $id,$1"; done >> new.csv
  mv new.csv roster.csv
}

# await COUNT PATTERN FILE
await() {
  for _ in $(seq 300); do [ "$(grep -c -e "$2" "$3")" -ge "$1" ] && break; sleep 0.1; done
  [ "$(grep -c -e "$2" "$3")" = "$1" ]
}

head -c 8388608 /dev/urandom > addresses
write_roster 2999-01-01T00:00:00Z
: > output
"$PROGRAM" --listen "127.0.0.1:$PORT" --roster roster.csv --file addresses --warn 0 \
  > output 2> errors &
server=$!
trap 'kill "$server"' EXIT
await 1 listening output

rm roster.csv
kill -HUP "$server"
await 1 "^--roster: .*no such file" errors

# Everyone is listed, and then warned of when their time comes, though no request ever has.
write_roster "$(python3 -c 'import time; print(time.strftime("%FT%TZ", time.gmtime(time.time() + 3)))')"
kill -HUP "$server"
await 1 "^0 of 1024 loaded" output
await 1024 "^handheld .* min left, unheard" output
await 1024 "^at risk: .* 0 min left, unheard" output

# The repeater loads everyone, and never notices the roster being read again.
timeout 300 python3 "$repeater" "127.0.0.1:$PORT" roster.csv --loss 0.01 --heard addresses &
loading=$!
for _ in $(seq 10); do sleep 0.5; kill -HUP "$server"; done
wait "$loading"
await 1024 "^at risk: " output

trap - EXIT
kill "$server"
wait "$server"
tail -n 1 output | grep "^1024 of 1024 loaded"
