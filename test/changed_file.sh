#!/bin/sh
# Changes the largest file under the built server, and puts things that aren't files in its place.
set -e
export REPEATER_KEY="a secret for this test"
changed="the file has changed: the old one is served until the server is restarted"
server=
trap '[ -z "$server" ] || kill -KILL "$server"' EXIT
printf 'handheld,name,leaves\n1,Ann,2999-01-01T00:00:00Z\n' > roster.csv

# await COUNT PATTERN
await() {
  for _ in $(seq 300); do [ "$(grep -c -e "$2" output)" -ge "$1" ] && break; sleep 0.1; done
  [ "$(grep -c -e "$2" output)" = "$1" ]
}

serve() {
  : > output
  "$PROGRAM" --listen "127.0.0.1:$PORT" --roster roster.csv --file addresses > output &
  server=$!
  hangups=0
  await 1 listening
}

# hang_up COUNT. That's how many times in all the file has to have been called changed.
hang_up() {
  kill -HUP "$server"
  hangups=$((hangups + 1))
  await "$hangups" "^0 of 1 loaded"
  await "$1" "^$changed$"
}

# The repeater fails unless it's given the bytes that the server started with.
load_and_stop() {
  timeout 300 python3 "$(dirname "$0")/../demo/repeater.py" "127.0.0.1:$PORT" roster.csv --heard first
  kill "$server"
  wait "$server"
  server=
}

head -c 8388608 /dev/urandom > first
cp first addresses
serve
hang_up 0
echo >> addresses
hang_up 1
rm addresses; mkdir addresses
hang_up 2
rmdir addresses; ln -s first addresses
hang_up 2
rm addresses; ln -s /dev/zero addresses
hang_up 3
rm addresses; mkfifo addresses
hang_up 4
load_and_stop

# What was a pipe at the start isn't checked.
timeout 30 sh -c 'cat first > addresses' &
serve
hang_up 0
rm addresses; echo other > addresses
hang_up 0
load_and_stop
