#!/bin/sh
# Loads the most handhelds with the largest file from the built server, with lists where they fit.
. "$(dirname "$0")/helpers.sh"

head -c 8388608 /dev/urandom > addresses
write_roster 1024
start_server
run_repeater --lists --loss 0.035 --heard addresses > summary
stop_server
tail -n 1 output | grep "^1024 of 1024 loaded"

# With that loss they start out lacking too much to list, so they send at least 1,000 of each kind.
grep -E "^they sent [0-9]{4,} reports and [0-9]{4,} lists$" summary
