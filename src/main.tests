// How the real main starts and ends. The rest of its tests are in scenes/, by topic.
import server/scenarios
import ./scenes/harness { Route, ann, before_start, bo, cy, run_to_exit, secret }

with scenarios

test "the server doesn't start with a bad key, roster or file" {
  (key, routes, file, complaint): (Str, List<Route>, Str, Str) = each(
    ("", [ann], "a", "set REPEATER_KEY"),
    (secret, [], "a", "--roster: it lists no carriers"),
    (secret, [ann], "", "--file: it has to have from 1 to 8388608 bytes"),
  )
  before_start(routes, file, key, _ => {
    result = run_to_exit()
    expect result.exit_code == 2 and result.stderr.contains(complaint)
  })
}

test "the server doesn't start with a notice that isn't from 0 to 1440 minutes" {
  minutes = each("1441", "soon", "-1", "1.5", "10m")
  before_start([ann], _ => {
    result = run_to_exit(["--warn", minutes])
    expect result.exit_code == 2 and result.stderr.contains("--warn")
  })
}

test "the server exits with 1 if its socket fails, and still prints the totals" {
  before_start([(1, "Ann", -1m), bo, cy], _ => {
    Udp.receive.answer_next(:closed)
    result = run_to_exit()
    expect result.exit_code == 1 and result.stderr.contains("the socket failed")
    expect result.stdout.ends_with("0 of 3 loaded, repairs sent: 0, transmissions saved: 0\n")
  })
}
