#!/bin/sh
# Changes the largest file under the built server, and puts things that aren't files in its place.
. "$(dirname "$0")/helpers.sh"
changed="the file has changed: the old one is served until the server is restarted"
totals="^0 of 1 loaded"

# hang_up COUNT. That's how many times in all the file has to have been called changed.
hang_up() {
  answers=$(grep -c "$totals" output || true)
  kill -HUP "$server"
  await $((answers + 1)) "$totals"
  await "$1" "^$changed$"
}

write_roster 1
head -c 8388608 /dev/urandom > first
cp first addresses
start_server
hang_up 0
echo >> addresses
hang_up 1
rm addresses; mkdir addresses
hang_up 2
rmdir addresses; ln -s first addresses
hang_up 2
rm addresses; ln -s /dev/zero addresses
hang_up 3
rm addresses; mkfifo addresses
hang_up 4

# The repeater fails unless it's given the bytes that the server started with.
run_repeater --heard first
stop_server

# What was a pipe at the start isn't checked.
timeout 30 sh -c 'cat first > addresses' &
start_server
hang_up 0
rm addresses; echo other > addresses
hang_up 0
run_repeater --heard first
stop_server

# A stop may cut the check short, which doesn't make it a change. It takes a few milliseconds, so
# the pauses vary.
cp first addresses
for pause in 0 0 0 0.001 0.001 0.002 0.004 0.008; do
  start_server
  kill -HUP "$server"
  [ "$pause" = 0 ] || sleep "$pause"
  stop_server
  await 0 "^$changed$"
  tail -n 1 output | grep -x "0 of 1 loaded, repairs sent: 0, transmissions saved: 0"
done
