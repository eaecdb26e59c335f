# What the shell scripts here share. It has no #! line, so it isn't run as a test itself.
set -e
export REPEATER_KEY="a secret for this test"
server=
trap '[ -z "$server" ] || kill -KILL "$server"' EXIT

# await COUNT PATTERN [FILE]. Fails unless just that many lines come to match, within 30 seconds.
await() {
  for _ in $(seq 300); do [ "$(grep -c -e "$2" "${3:-output}")" -ge "$1" ] && break; sleep 0.1; done
  [ "$(grep -c -e "$2" "${3:-output}")" = "$1" ]
}

# write_roster CARRIERS [TIME]. The new file is renamed over the old, as README.md advises.
write_roster() {
  leaves=${2:-2999-01-01T00:00:00Z}
  echo handheld,name,leaves > new.csv
  for id in $(seq 0 $(($1 - 1))); do echo "$id,Carrier $id,$leaves"; done >> new.csv
  mv new.csv roster.csv
}

# start_server [OPTIONS]. It serves roster.csv and addresses, and prints to the file output.
start_server() {
  : > output
  "$PROGRAM" --listen "127.0.0.1:$PORT" --roster roster.csv --file addresses "$@" > output &
  server=$!
  await 1 "^listening"
}

# Fails unless the server exits with 0.
stop_server() {
  kill "$server"
  wait "$server"
  server=
}

# run_repeater [OPTIONS]. Loads every handheld, and fails if any puts together the wrong file.
run_repeater() {
  timeout 300 python3 "$(dirname "$0")/../demo/repeater.py" "127.0.0.1:$PORT" roster.csv "$@"
}
