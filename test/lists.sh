#!/bin/sh
# Loads the most handhelds with the largest file from the built server, with lists where they fit.
set -e
export REPEATER_KEY="a secret for this test"
head -c 8388608 /dev/urandom > addresses
echo handheld,name,leaves > roster.csv
for id in $(seq 0 1023); do echo "$id,Carrier $id,2999-01-01T00:00:00Z"; done >> roster.csv

: > output
"$PROGRAM" --listen "127.0.0.1:$PORT" --roster roster.csv --file addresses > output &
server=$!
trap 'kill "$server"' EXIT
for _ in $(seq 300); do grep -q listening output && break; sleep 0.1; done

# This is the pretend repeater, with handhelds that list. It fails if any gets the wrong file.
PYTHONPATH="$(dirname "$0")/../demo" timeout 300 python3 -B - \
  "127.0.0.1:$PORT" roster.csv --loss 0.035 --heard addresses <<'END'
import struct
import repeater


class Lister(repeater.Handheld):
    lists = reports = 0

    def report(self, digest, size):
        report = super().report(digest, size)
        lacked = sorted(self.missing)
        if len(lacked) > 249:
            Lister.reports += 1
            return report
        Lister.lists += 1
        return b"L" + report[1:11] + struct.pack(f">{len(lacked)}H", *lacked)


repeater.Handheld = Lister
repeater.main()
assert Lister.reports >= 1000 and Lister.lists >= 1000
END

trap - EXIT
kill "$server"
wait "$server"
tail -n 1 output | grep "^1024 of 1024 loaded"
