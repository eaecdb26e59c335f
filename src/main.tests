// These tests run the real main on a simulated network and clock.
import server/scenarios { checkpoint, run_command, send_sigterm, udp_connect_to, write_bytes }

with scenarios

const three_carriers = """
  handheld,name,leaves
  3,Cy,2027-01-07T05:00:00Z
  1,Ann,2027-01-07T04:00:00Z
  2,Bo,2027-01-07T04:30:00Z
  """

fn with_server(scenario: fn()) {
  scenarios.run(
    main,
    settings: ["--listen", "127.0.0.1:8090", "--roster", "roster.csv"],
    files: [("roster.csv", three_carriers)],
    () => {
      udp_connect_to("repeater", 8090)
      scenario()
    },
  )
}

// Returns the reply, which is empty if there's none.
fn ask(request: [u8]) -> List<u8> { write_bytes("repeater", request, 100ms).bytes() }

test "the status counts the carriers" {
  with_server(() => { expect ask("S") == ['s', 0, 3] })
}

test "a datagram that isn't a request gets no reply" {
  with_server(() => {
    for junk in ["s", "SS", "GET / HTTP/1.1"] { expect ask(junk).is_empty() }
  })
}

test "a bad roster stops the server from starting" {
  scenarios.run(main, autostart: false, files: [("roster.csv", "handheld,name,leaves\n")], () => {
    result = run_command("--listen 127.0.0.1:8090 --roster roster.csv")
    expect result.exit_code == 2 and result.stderr.contains("it lists no carriers")
  })
}

test "the server stops cleanly when it's told to" {
  with_server(() => {
    since = checkpoint()
    send_sigterm()
    expect since.exit_codes() == [0]
  })
}
