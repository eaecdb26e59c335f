#!/bin/sh
# Loads handhelds from the built server over real sockets, up to the largest sizes that it allows.
. "$(dirname "$0")/helpers.sh"

# morning CARRIERS BYTES [OPTIONS FOR THE REPEATER]
morning() {
  carriers=$1
  head -c "$2" /dev/urandom > addresses
  shift 2
  echo handheld,name,leaves > roster.csv
  for id in $(seq 0 $((carriers - 1))); do
    echo "$id,Carrier $id,2027-01-07T04:$((59 - id % 50)):00Z" >> roster.csv
  done

  start_server
  run_repeater "$@"
  stop_server
  tail -n 1 output | grep "^$carriers of $carriers loaded"
}

# refuses COMPLAINT
refuses() {
  code=0
  timeout 30 "$PROGRAM" --listen "127.0.0.1:$PORT" --roster roster.csv --file addresses 2> errors ||
    code=$?
  [ "$code" = 2 ]
  grep "$1" errors
}

morning 1 1 --loss 0.5
morning 30 300001 --loss 0.3
morning 5 8388608 --loss 0.05
morning 1024 8388608 --loss 0.01 --heard addresses

echo >> addresses
refuses "from 1 to 8388608 bytes"
REPEATER_KEY="too short"
refuses "set REPEATER_KEY to a secret of at least 16 bytes"

# A key is used as it's written, even if it looks like an encoding or isn't UTF-8.
for REPEATER_KEY in "base64:QUJDREVGR0hJSktMTU5PUFFSU1RVVldY" \
    "hex:000102030405060708090a0b0c0d0e0f" "$(printf 'caf\351 au lait, in Latin-1')"; do
  morning 1 1
done
