#!/bin/sh
# Changes the largest roster under the built server, with real signals and the real clock.
. "$(dirname "$0")/helpers.sh"

head -c 8388608 /dev/urandom > addresses
write_roster 1024
start_server --warn 0 2> errors

rm roster.csv
kill -HUP "$server"
await 1 "^--roster: .*no such file" errors

# Everyone is listed, and then warned of when their time comes, though no request ever has.
soon=$(python3 -c 'import time; print(time.strftime("%FT%TZ", time.gmtime(time.time() + 3)))')
write_roster 1024 "$soon"
kill -HUP "$server"
await 1 "^0 of 1024 loaded"
await 1024 "^handheld .* min left, unheard"
await 1024 "^at risk: .* 0 min left, unheard"

# The repeater loads everyone, and never notices the roster being read again.
run_repeater --loss 0.01 --heard addresses &
loading=$!
for _ in $(seq 10); do sleep 0.5; kill -HUP "$server"; done
wait "$loading"
await 1024 "^at risk: "

stop_server
tail -n 1 output | grep "^1024 of 1024 loaded"
