// These tests run the real main on a simulated network and clock.
import random
import sha256
import tasks
import server/scenarios {
  checkpoint, main_host, move_clock, read_file_bytes, reload_config, remove_file, send_sigterm,
  udp_connect_to, wait, write_file,
}
import ./helpers { run_of }
import ./scenes/harness {
  Morning, Route, ann, ask, ask_with, before_start, bo, current_ticket, cy, describe, file_of,
  load_all, next_packet, request, run_to_exit, secret, send, signed, start_server, status,
  with_morning,
}

with scenarios

// Three blocks, of which the last is short.
const addresses: Text = "a".repeat(1024) + "b".repeat(1024) + "dd"
const digest: [u8; 32] = sha256.sha256(addresses)

fn poll(asked: [u8]) -> List<u8> { concat(["p", digest, [0, 0, 8, 2], asked]) }

test "a poll describes the file, and asks those who aren't loaded to report" {
  with_morning([cy, ann, bo], addresses, morning => {
    expect ask("N") == poll([0b1110])
    morning.report_missing(2, [])
    expect ask("N") == poll([0b1010])
    expect ask("S") == status(repairs: 0, saved: 0, loaded: [0b0100])
  })
}

test "one packet repairs three handhelds, which are loaded once they say so" {
  with_morning([cy, ann, bo], addresses, morning => {
    expect ask("N") == poll([0b1110])
    morning.report_missing(3, [1])
    morning.report_missing(1, [2])
    morning.report_missing(2, [0])

    // In its first two bytes that's 'd' ^ 'a' ^ 'b', and after the end of the file it's 'a' ^ 'b'.
    payload = "gg" + "\u{3}".repeat(1022)
    expect ask("N") == concat(["x", digest[..8], [3, 0, 2, 0, 0, 0, 1], payload, [0b1110]])
    expect ask("S") == status(repairs: 1, saved: 2, loaded: [])

    expect ask("N") == poll([0b1110])
    for id in [1, 2, 3] { morning.report_missing(id, []) }

    expect ask("N") == poll([])
    expect ask("S") == status(repairs: 1, saved: 2, loaded: [0b1110])
  })
}

test "a report that doesn't fit the roster or the file is refused" {
  with_morning([cy, ann, bo], addresses, morning => {
    expect ask(morning.report_of(9, [])) == ['e', 2]
    expect ask(Morning { ..morning, tag: "tuesdays" }.report_of(1, [])) == ['e', 3]
    expect ask(Morning { ..morning, block_count: 4 }.report_of(1, [])) == ['e', 4]
    expect ask("N") == poll([0b1110])
  })
}

test "a report is refused if any one byte of its tag is wrong" {
  with_morning([cy, ann, bo], addresses, morning => {
    for at in 3..11 {
      var altered = morning.report_of(1, [])
      altered[at] ^= 1
      expect ask(altered) == ['e', 3]
    }

    expect ask("S") == status(repairs: 0, saved: 0, loaded: [])
  })
}

test "handheld 257 isn't taken for handheld 1" {
  with_morning([cy, ann, bo], addresses, morning => {
    _ = ask("N")
    morning.report_missing(1, [2])
    expect ask(['O', 1, 1]) == ['e', 2]
    expect ask(morning.report_of(257, [])) == ['e', 2]
    expect ask("N").starts_with("x")
  })
}

test "a handheld on the roster can be signed off" {
  with_morning([cy, ann, bo], addresses, morning => {
    morning.report_missing(1, [2])
    expect ask(['O', 0, 1]) == "k"
    expect ask(['O', 0, 9]) == ['e', 2]
    for _ in 0..2 { expect ask("N") == poll([0b1110]) }
  })
}

test "a datagram that isn't a request gets no reply" {
  with_morning([cy, ann, bo], addresses, morning => {
    for junk in ["Q", "S", "GET / HTTP/1.1"] {
      expect send("repeater", junk).is_empty() and send("repeater", signed(junk)).is_empty()
    }

    // Two servers that replied to each other's replies would never stop.
    expect send("repeater", send("repeater", request(1, "S"))).is_empty()
  })
}

test "a request that's forged or altered gets no reply, and changes nothing" {
  with_morning([cy, ann, bo], addresses, morning => {
    ticket = current_ticket()
    expect send("repeater", request(ticket, "N", key: "somebody else's secret")).is_empty()

    genuine = request(ticket, morning.report_of(1, []))
    for at in 0..genuine.size {
      var altered = copy genuine
      altered[at] ^= 2
      expect send("repeater", altered).is_empty()
    }

    expect ask_with(ticket, "S").message == status(repairs: 0, saved: 0, loaded: [])
  })
}

test "a malformed request is refused" {
  with_morning([cy, ann, bo], addresses, morning => {
    for message in ["", "s", "SS"] { expect ask(message) == ['e', 1] }
  })
}

test "a request that's repeated gets the same repair, which is counted once" {
  with_morning([cy, ann, bo], addresses, morning => {
    _ = ask("N")
    morning.report_missing(1, [0, 1, 2])
    ticket = current_ticket()
    first = ask_with(ticket, "N")
    expect first.message.starts_with("x") and ask_with(ticket, "N") == first

    udp_connect_to("elsewhere", 8090)
    expect ask_with(ticket, "N", client: "elsewhere").message == "t"
    expect ask_with(ticket, "S").message == "t"
    expect ask_with(first.next_ticket, "S").message == status(repairs: 1, saved: 0, loaded: [])
  })
}

test "a late copy of an old report doesn't undo a newer one" {
  with_morning([cy, ann, bo], addresses, morning => {
    ticket = current_ticket()
    expect ask_with(ticket, morning.report_of(1, [])).message == "k"
    morning.report_missing(1, [0, 1, 2])
    expect ask_with(ticket, morning.report_of(1, [])).message == "t"
    expect ask("S") == status(repairs: 0, saved: 0, loaded: [])
  })
}

test "of several requests that arrive together with one ticket, just one is carried out" {
  with_morning([cy, ann, bo], addresses, morning => {
    ticket = current_ticket()
    for id in 1..=3 { udp_connect_to("caller-{id}", 8090) }

    replies = simulate(only: [], () => tasks.map([1, 2, 3], id => {
      ask_with(ticket, morning.report_of(id, []), client: "caller-{id}").message
    }))

    expect replies.sorted() == ["k", "t", "t"]
    winner = replies.find("k") else panic("one was accepted")
    expect ask("S") == status(repairs: 0, saved: 0, loaded: [u8(2) << winner])
  })
}

test "after a restart, old requests don't count and everyone is polled again" {
  with_morning([cy, ann, bo], addresses, morning => {
    ticket = current_ticket()
    expect ask_with(ticket, morning.report_of(1, [])).message == "k"
    send_sigterm()
    start_server()
    expect ask_with(ticket, morning.report_of(1, [])).message == "t"
    expect ask("N") == poll([0b1110])
  })
}

test "the server doesn't start with a bad key, roster or file" {
  (key, routes, file, complaint): (Str, List<Route>, Str, Str) = each(
    ("", [ann], "a", "set REPEATER_KEY"),
    (secret, [], "a", "--roster: it lists no carriers"),
    (secret, [ann], "", "--file: it has to have from 1 to 8388608 bytes"),
  )
  before_start(routes, file, key, _ => {
    result = run_to_exit()
    expect result.exit_code == 2 and result.stderr.contains(complaint)
  })
}

test "the dispatcher is told who's loaded, and at the end who isn't" {
  with_morning([cy, ann, bo], addresses, morning => {
    since = checkpoint()
    _ = ask("N")
    morning.report_missing(1, [0])
    morning.report_missing(2, [1])
    _ = ask("N")
    for _ in 0..2 { morning.report_missing(1, []) }

    morning.report_missing(2, [])
    morning.report_missing(2, [0, 1, 2])
    send_sigterm()
    expect since.exit_codes() == [0]
    expect since.output().lines() == [
      "handheld 1 (Ann) is loaded; 1 of 3 loaded, repairs sent: 1, transmissions saved: 1",
      "handheld 2 (Bo) is loaded; 2 of 3 loaded, repairs sent: 1, transmissions saved: 1",
      "handheld 2 (Bo) has confirmed 0 of 3 blocks; 1 of 3 loaded, repairs sent: 1, transmissions saved: 1",
      "handheld 2 (Bo) has confirmed 0 of 3 blocks",
      "handheld 3 (Cy) has confirmed 0 of 3 blocks",
      "1 of 3 loaded, repairs sent: 1, transmissions saved: 1",
    ]
  })
}

test "the server exits with 1 if its socket fails, and still prints the totals" {
  before_start([(1, "Ann", -1m), bo, cy], _ => {
    Udp.receive.answer_next(:closed)
    result = run_to_exit()
    expect result.exit_code == 1 and result.stderr.contains("the socket failed")
    expect result.stdout.ends_with("0 of 3 loaded, repairs sent: 0, transmissions saved: 0\n")
  })
}

// Of 100 blocks, Ann and Bo report having none. Then Ann stops answering, and after 80 repairs
// she has missed three polls.
fn Morning.let_ann_go_quiet(self) {
  expect next_packet() == "poll [1, 2]"
  for id in [1, 2] { @report_missing(id, run_of(100)) }

  for block in 0..64 { expect next_packet() == "[{block}] for [1, 2]" }

  expect next_packet() == "poll [1, 2]"
  @report_missing(2, run_of(36, from: 64))
  for block in 64..80 {
    expect next_packet() == "[{block}] for [1, 2]"
    if block % 8 == 7 { expect next_packet() == "poll [1]" }
  }
}

test "a late carrier keeps their place until they're quiet, and has it back when they report" {
  with_morning([(1, "Ann", -1m), bo], file_of(100), morning => {
    morning.let_ann_go_quiet()
    for block in 80..88 { expect next_packet() == "[{block}] for [2]" }

    expect next_packet() == "poll [1]"
    morning.report_missing(1, run_of(100))
    expect next_packet() == "[88] for [1, 2]"
  })
}

test "a quiet carrier keeps their place until the clock reaches their time" {
  with_morning([ann, bo], file_of(100), morning => {
    morning.let_ann_go_quiet()
    expect next_packet() == "[80] for [1, 2]"
    move_clock(1h)
    expect next_packet() == "[81] for [2]"
  })
}

fn Morning.warnings(self) -> List<Text> {
  @since.output().lines().filter_map(line => copy line.strip_prefix("at risk: "))
}

test "a carrier is warned of once, though no request ever comes" {
  with_morning([(1, "Ann", 63s), bo], options: ["--warn", "1"], morning => {
    wait(2s)
    expect morning.warnings().is_empty()
    for pause in [3s, 5m] {
      wait(pause)
      expect morning.warnings()
        == ["handheld 1 (Ann) has confirmed 0 of 2 blocks, 1 min left, unheard"]
    }

    expect not morning.since.output().contains("Bo")
  })
}

test "the notice is 10 minutes unless it's given, and can be from 0 to 1440" {
  (options, minutes): (List<Text>, Int) =
    each(([], 10), (["--warn", "0"], 0), (["--warn", "1440"], 1440))
  with_morning([(1, "Ann", 1m * minutes + 5s)], options: options, morning => {
    wait(4s)
    expect morning.warnings().is_empty()
    wait(3s)
    expect morning.warnings()
      == ["handheld 1 (Ann) has confirmed 0 of 2 blocks, {minutes} min left, unheard"]
  })
}

test "the server doesn't start with any other notice" {
  minutes = each("1441", "soon", "-1", "1.5", "10m")
  before_start([ann], _ => {
    result = run_to_exit(["--warn", minutes])
    expect result.exit_code == 2 and result.stderr.contains("--warn")
  })
}

test "warnings that are due together come in leaving order, and pass over who's loaded" {
  with_morning([cy, (4, "Dee", 1h), ann, bo], morning => {
    morning.report_missing(1, [0])
    morning.report_missing(2, [])
    move_clock(3h - 5m)
    wait(2s)
    expect morning.warnings() == [
      "handheld 4 (Dee) has confirmed 0 of 2 blocks, 0 min left, unheard",
      "handheld 1 (Ann) has confirmed 1 of 2 blocks, 0 min left, answering",
      "handheld 3 (Cy) has confirmed 0 of 2 blocks, 5 min left, unheard",
    ]
  })
}

test "a handheld that's loaded for just a moment is warned of again" {
  with_morning([(1, "Ann", 5m)], morning => {
    morning.report_missing(1, [0])
    morning.report_missing(1, [])
    morning.report_missing(1, [1])
    expect morning.warnings() == [
      "handheld 1 (Ann) has confirmed 0 of 2 blocks, 5 min left, unheard",
      "handheld 1 (Ann) has confirmed 1 of 2 blocks, 5 min left, answering",
    ]
  })
}

test "a stream of requests, or of junk, doesn't put a warning off" {
  datagram = each(request(1, "S"), copy "junk".bytes, List.filled(2000, u8(0)))
  with_morning([(1, "Ann", 10m + 1s)], morning => {
    while checkpoint().at < (morning.start + 3s).ms() { _ = send("repeater", datagram) }

    expect morning.warnings().size == 1
  })
}

const early_cy: Route = (3, "Cy", 30m)

// Of two blocks, Ann lacks 0, Bo lacks 1, and Cy lacks both.
fn with_three_waiting(scenario: fn(Morning)) {
  with_morning([ann, bo, cy], morning => {
    expect next_packet() == "poll [1, 2, 3]"
    morning.report_missing(1, [0])
    morning.report_missing(2, [1])
    morning.report_missing(3, [0, 1])
    scenario(morning)
  })
}

test "a carrier whose route is moved up goes to the front" {
  with_three_waiting(morning => {
    expect morning.change_roster([ann, bo, early_cy]) == [
      "handheld 3 (Cy) has confirmed 0 of 2 blocks, 30 min left, answering",
      "handheld 1 (Ann) has confirmed 1 of 2 blocks, 60 min left, answering",
      "handheld 2 (Bo) has confirmed 1 of 2 blocks, 120 min left, answering",
      "0 of 3 loaded, repairs sent: 0, transmissions saved: 0",
    ]
    expect next_packet() == "[0] for [1, 3]" and next_packet() == "poll [1]"
    morning.report_missing(1, [])
    expect next_packet() == "[1] for [2, 3]" and next_packet() == "poll [2, 3]"
    for id in [2, 3] { morning.report_missing(id, []) }

    expect ask("S") == status(repairs: 2, saved: 0, loaded: [0b1110])
  })
}

test "the repeater's ticket, its last reply and the totals outlast a change of roster" {
  with_three_waiting(morning => {
    ticket = current_ticket()
    first = ask_with(ticket, "N")
    expect describe(first.message) == "[0, 1] for [1, 2]"
    _ = morning.change_roster([ann, bo, early_cy])
    expect ask_with(ticket, "N") == first
    expect ask_with(first.next_ticket, "S").message == status(repairs: 1, saved: 1, loaded: [])

    expect next_packet() == "poll [1, 2]"
    for id in [1, 2] { morning.report_missing(id, []) }

    for packet in ["[0] for [3]", "[1] for [3]", "poll [3]"] { expect next_packet() == packet }

    morning.report_missing(3, [])
    expect ask("S") == status(repairs: 3, saved: 0, loaded: [0b1110])
  })
}

test "a spare is swapped in, and a handheld that's swapped back starts afresh" {
  with_morning([ann, bo], morning => {
    expect next_packet() == "poll [1, 2]"
    morning.report_missing(1, [0])
    morning.report_missing(2, [])
    _ = morning.change_roster([(9, "Ann", 1h), bo])
    expect next_packet() == "poll [9]"
    expect ask(morning.report_of(1, [0])) == ['e', 2]
    expect ask("S") == status(repairs: 0, saved: 0, loaded: [0b0100])
    expect morning.change_roster([ann, bo]) == [
      "handheld 1 (Ann) has confirmed 0 of 2 blocks, 60 min left, unheard",
      "1 of 2 loaded, repairs sent: 0, transmissions saved: 0",
    ]
  })
}

test "a roster that's refused gets the complaint that the start would give, and changes nothing" {
  with_three_waiting(morning => {
    since = checkpoint()
    complaint = match each(0..3) {
      0 => {
        write_file("roster.csv", morning.roster_of([ann, bo, early_cy, bo]))
        "handheld 2 is listed twice"
      }
      1 => {
        write_file("roster.csv", morning.roster_of([]))
        "it lists no carriers"
      }
      else => {
        remove_file("roster.csv")
        "roster.csv"
      }
    }

    reload_config([])
    expect next_packet() == "[0, 1] for [1, 2]" and since.output().is_empty()
    [logged] = since.log_lines()[..] else panic("there's one complaint")
    expect logged.contains(complaint)
    at_start = run_to_exit(port: 8091)
    expect at_start.exit_code == 2 and at_start.stderr.trim() == logged

    expect morning.change_roster([ann, bo, early_cy])[0].starts_with("handheld 3 (Cy)")
  })
}

test "the file that was read at the start is still served after SIGHUP" {
  with_three_waiting(morning => {
    remove_file("addresses")
    lines = morning.change_roster([ann, bo, cy])
    expect lines.size == 5 and lines[0] == file_has_changed
    expect ask("N").starts_with(concat(["x", morning.tag]))
  })
}

test "a carrier who has gone has their place back if their time is moved into the future" {
  with_morning([(1, "Ann", -1m), bo], file_of(100), morning => {
    morning.let_ann_go_quiet()
    expect morning.change_roster([(1, "Ann", -1m), bo])[0].ends_with("0 min left, gone")
    expect morning.change_roster([ann, bo])[0].ends_with("60 min left, quiet")
    expect next_packet() == "[80] for [1, 2]"
  })
}

test "a new roster brings a second warning only if the carrier was out of risk in between" {
  soon: Route = (1, "Ann", 5m)
  with_morning([soon], morning => {
    morning.report_missing(1, [0])
    expect ask(['O', 0, 1]) == "k"
    line = "handheld 1 (Ann) has confirmed 1 of 2 blocks, 5 min left, signed off"
    totals = "0 of 1 loaded, repairs sent: 0, transmissions saved: 0"
    expect morning.change_roster([soon]) == [line, totals]

    _ = morning.change_roster([(1, "Ann", 30m)])
    wait(each(3s, 0s))
    expect morning.change_roster([soon]) == [line, totals, "at risk: {line}"]
    wait(5s)
    expect morning.warnings().size == 2
  })
}

test "a handheld that takes a new name isn't warned of again, but one that comes back is" {
  with_morning([(1, "Ann", 5m), bo], morning => {
    expect morning.change_roster([(1, "Anne", 4m), bo])[0].starts_with("handheld 1 (Anne)")
    expect morning.warnings().size == 1
    _ = morning.change_roster([bo])
    _ = morning.change_roster([(1, "Anne", 4m), bo])
    expect morning.warnings().size == 2
  })
}

test "a request that arrives together with SIGHUP is answered, by one roster or the other" {
  with_three_waiting(morning => {
    ticket = current_ticket()

    // The simulation slows the reading of the roster, and the reply may have to wait for that.
    (answer, _) = simulate(
      only: [],
      () => tasks.all(
        () => ask_with(ticket, "N", patience: 5s),
        () => reload_config([("roster.csv", morning.roster_of([ann, bo, early_cy]))]),
      ),
    )

    expect describe(answer.message) is "[0, 1] for [1, 2]" | "[0] for [1, 3]"
    expect ask_with(answer.next_ticket, "S", patience: 5s).message.be64(1) == 1
    expect morning.since.output().contains("handheld 3 (Cy) has confirmed 0 of 2 blocks, 30 min")
  })
}

test "two handhelds are loaded by one repair, whichever kind of report they send" {
  mixes_kinds = each(false, true)
  with_morning([ann, bo], morning => {
    expect next_packet() == "poll [1, 2]"
    since = checkpoint()
    morning.list(1, [0])
    if mixes_kinds { morning.report_missing(2, [1]) } else { morning.list(2, [1]) }
    expect ask("N") == concat(["x", morning.tag, [2, 0, 0, 0, 1], [u8(0); 1024], [0b110]])
    expect next_packet() == "poll [1, 2]"
    if mixes_kinds { morning.report_missing(1, []) } else { morning.list(1, []) }
    morning.list(2, [])
    expect ask("S") == status(repairs: 1, saved: 1, loaded: [0b110])
    expect since.output().lines() == [
      "handheld 1 (Ann) is loaded; 1 of 2 loaded, repairs sent: 1, transmissions saved: 1",
      "handheld 2 (Bo) is loaded; 2 of 2 loaded, repairs sent: 1, transmissions saved: 1",
    ]
  })
}

test "a list confirms every block that isn't in it" {
  with_morning([ann], file_of(300), morning => {
    expect next_packet() == "poll [1]"
    morning.list(1, [7, 256, 299])
    expect morning.change_roster([ann])[0]
      == "handheld 1 (Ann) has confirmed 297 of 300 blocks, 60 min left, answering"
    for block in [7, 256, 299] { expect next_packet() == "[{block}] for [1]" }
  })
}

test "a list is refused with the first code that fits, and changes nothing" {
  with_morning([ann], file_of(300), morning => {
    expect next_packet() == "poll [1]"
    yesterday = Morning { ..morning, tag: "tuesdays" }
    for malformed in [
      morning.list_of(1, [5, 3]),
      morning.list_of(1, [3, 3]),
      morning.list_of(1, [3]) + [0],
      morning.list_of(1, run_of(250)),
      morning.list_of(1, run_of(251)),
      copy morning.list_of(1, [])[..10],
      yesterday.list_of(9, [300, 3]),
    ] {
      expect ask(malformed) == ['e', 1]
    }

    expect ask(morning.list_of(9, [0])) == ['e', 2]
    expect ask(yesterday.list_of(1, [0])) == ['e', 3]
    expect ask(morning.list_of(1, [0, 300])) == ['e', 4]
    expect ask(morning.list_of(1, run_of(248) + [65535])) == ['e', 4]
    expect ask(yesterday.list_of(9, [300])) == ['e', 3]
    expect ask(morning.list_of(9, [300])) == ['e', 2]
    expect morning.change_roster([ann])[0]
      == "handheld 1 (Ann) has confirmed 0 of 300 blocks, 60 min left, unheard"
  })
}

test "a list may come unasked, and ends a sign-off" {
  with_morning([ann], morning => {
    expect next_packet() == "poll [1]"
    morning.list(1, [])
    expect ask("S") == status(repairs: 0, saved: 0, loaded: [0b10])
    morning.list(1, [1])
    expect ask("S") == status(repairs: 0, saved: 0, loaded: [])
    expect ask(['O', 0, 1]) == "k"
    morning.list(1, [1])
    expect next_packet() == "[1] for [1]"
  })
}

test "a list gives a carrier who has gone their place back" {
  late_ann: Route = (1, "Ann", -1m)
  with_morning([late_ann], morning => {
    expect next_packet() == "poll [1]"
    morning.list(1, [0])
    expect next_packet() == "[0] for [1]"
    for _ in 0..3 { expect next_packet() == "poll [1]" }

    expect morning.change_roster([late_ann])[0]
      == "handheld 1 (Ann) has confirmed 1 of 2 blocks, 0 min left, gone"
    morning.list(1, [0])
    expect next_packet() == "[0] for [1]"
  })
}

test "a list replaces whatever was confirmed before" {
  lacked = run_of(249, from: each(0, 10, 51))
  with_morning([ann], file_of(300), morning => {
    if each(false, true) { morning.list(1, []) }
    morning.list(1, lacked)
    expect morning.change_roster([ann])[0]
      == "handheld 1 (Ann) has confirmed 51 of 300 blocks, 60 min left, answering"
  })
}

test "an empty handheld can list once it lacks few enough" {
  with_morning([ann, bo], file_of(300), morning => {
    expect next_packet() == "poll [1, 2]"
    morning.report_missing(1, run_of(300))
    morning.list(2, [299])
    expect next_packet() == "[299] for [1, 2]" and next_packet() == "poll [2]"
    morning.list(2, [])
    for block in 0..63 { expect next_packet() == "[{block}] for [1]" }

    expect next_packet() == "poll [1]"
    morning.list(1, run_of(236, from: 63))
    expect next_packet() == "[63] for [1]"
  })
}

test "every repair helps the first to leave, though she has lost a block three times" {
  set_time_limit(120s)
  longest_list = each(249, 250)
  with_morning([ann, bo], file_of(2000), morning => {
    expect next_packet() == "poll [1, 2]"
    for _ in 0..3 {
      morning.report_missing(1, run_of(1000))
      morning.report_missing(1, run_of(1001))
    }

    // A handheld that was made for lists of 250 sends its lowest, and a report if that's refused.
    load_all([run_of(1000), run_of(1000, from: 1000)], (id, lacked) => {
      sends_list = lacked.size <= 249 or longest_list == 250
      if not sends_list or ask(morning.list_of(id, lacked.first_items(250))) != "k" {
        morning.report_missing(id, lacked)
      }
    })

    expect ask("S") == status(repairs: 1000, saved: 1000, loaded: [0b110])
  })
}

test "a list has at most 249 numbers" {
  with_morning([ann], file_of(600), morning => {
    expect next_packet() == "poll [1]"
    expect ask(morning.list_of(1, run_of(250))) == ['e', 1]
    expect morning.change_roster([ann])[0]
      == "handheld 1 (Ann) has confirmed 0 of 600 blocks, 60 min left, unheard"
    morning.list(1, run_of(249))
    expect morning.change_roster([ann])[0]
      == "handheld 1 (Ann) has confirmed 351 of 600 blocks, 60 min left, answering"
  })
}

const file_has_changed = "the file has changed: the old one is served until the server is restarted"

test "each SIGHUP says that the file has changed, until its first bytes are saved again" {
  with_morning([ann, bo], morning => {
    first_poll = ask("N")
    for id in [1, 2] { morning.report_missing(id, []) }

    first_bytes = read_file_bytes("addresses") else panic("it's being served")
    var corrected = copy first_bytes
    corrected[1500] ^= 1
    write_file("addresses", corrected)
    totals = "2 of 2 loaded, repairs sent: 0, transmissions saved: 0"
    for _ in 0..2 {
      expect morning.change_roster([ann, bo]) == [file_has_changed, totals]
    }

    expect ask("N") == first_poll[..37]
    write_file("addresses", first_bytes)
    expect morning.change_roster([ann, bo]) == [totals]
  })
}

test "a missing file is told of though the roster is refused, and is still served" {
  with_morning([ann], morning => {
    expect next_packet() == "poll [1]"
    remove_file("addresses")
    expect morning.change_roster([]) == [file_has_changed]
    expect morning.since.was_logged("--roster: it lists no carriers")
    morning.report_missing(1, [0])
    expect ask("N") == concat(["x", morning.tag, [1, 0, 0], [u8(7); 1024], [0b10]])
  })
}

type FileEdit =
  | nothing
  | saves_first_bytes
  | flips(at: u16, bit: u8)
  | cuts_to(size: u16)
  | appends(zeros: u8)
  | removes

type FileEdits = List<(FileEdit, Bool)> where it.size <= 8

test "whatever is done to the file, SIGHUP says so just when it isn't what's being served" (
  edits: FileEdits,
) {
  with_morning([ann], morning => {
    first_poll = ask("N")
    served = read_file_bytes("addresses") else panic("it's being served")
    for (file_edit, is_roster_refused) in edits {
      var bytes = read_file_bytes("addresses") else copy served
      match file_edit {
        :nothing | :removes => {}
        :saves_first_bytes => bytes = copy served
        :flips(at, bit) => if at < bytes.size { bytes[at] ^= u8(1) << (bit % 8) }
        :cuts_to(size) => bytes.truncate(size)
        :appends(zeros) => bytes.grow_by(zeros, 0)
      }

      if file_edit is not :nothing { write_file("addresses", bytes) }
      if file_edit is :removes { remove_file("addresses") }

      var expected = List<Text>()
      if read_file_bytes("addresses") != served { expected.push(file_has_changed) }
      if not is_roster_refused {
        expected.push("handheld 1 (Ann) has confirmed 0 of 2 blocks, 60 min left, unheard")
        expected.push("0 of 1 loaded, repairs sent: 0, transmissions saved: 0")
      }

      expect morning.change_roster(if is_roster_refused { [] } else { [ann] }) == expected
      expect ask("N") == first_poll
    }
  })
}

test "a file that can't be read has changed" {
  with_morning([ann], morning => {
    main_host().edit_disk(disk => disk.denied.push("addresses"))
    expect morning.change_roster([ann])[0] == file_has_changed
  })
}

test "a warning that couldn't be written is tried again until it is" {
  with_morning([(1, "Ann", 10m + 1s), (2, "Bo", 10m + 1s)], morning => {
    is_disk_full = each(false, true)
    for _ in 0..5 {
      Stdout.write_unbuffered.answer_next(if is_disk_full { :failed(:full) } else { :timed_out })
    }

    wait(2s)
    morning.report_missing(2, [])
    expect morning.warnings().is_empty()
    wait(4s)

    // Bo is no longer at risk by then.
    expect morning.warnings()
      == ["handheld 1 (Ann) has confirmed 0 of 2 blocks, 10 min left, unheard"]
  })
}

test "a warning that's still due at a stop comes before the summary" {
  with_morning([(1, "Ann", 10m + 1s)], morning => {
    Stdout.write_unbuffered.answer_next(:timed_out)
    wait(1500ms)
    since = checkpoint()
    send_sigterm()
    expect since.output().lines() == [
      "at risk: handheld 1 (Ann) has confirmed 0 of 2 blocks, 10 min left, unheard",
      "handheld 1 (Ann) has confirmed 0 of 2 blocks",
      "0 of 1 loaded, repairs sent: 0, transmissions saved: 0",
    ]
  })
}

test "the totals end with the extra repairs, just when combining has cost any" {
  (gaps, repairs, totals): (List<List<Size>>, u64, Text) = each(
    (
      [[0], [1], [0, 1]],
      3,
      "3 of 3 loaded, repairs sent: 3, transmissions saved: 0, extra repairs: 1",
    ),
    ([[0, 1]], 2, "1 of 1 loaded, repairs sent: 2, transmissions saved: 0"),
  )
  with_morning([ann, bo, cy][..gaps.size], morning => {
    _ = next_packet()
    load_all(gaps, (id, lacked) => morning.report_missing(id, lacked))
    expect ask("S") == status(repairs, saved: 0, loaded: [(u8(2) << gaps.size) - 2])
    send_sigterm()
    expect morning.since.output().lines().last() == totals
  })
}

test "on a clear radio, all printed totals tell how the repairs compare with plain packets" (
  seed: Int,
) {
  var rng = random.new(seed)
  gaps = List.filled_by(4, at => run_of(6).filter(_ => rng.below(4) <= at))
  plain_packets = run_of(6).count(block => gaps.any(lacked => lacked.has(block)))
  routes = [ann, bo, cy, (4, "Dee", 4h)]
  with_morning(routes, file_of(6), morning => {
    _ = next_packet()
    load_all(gaps, (id, lacked) => morning.report_missing(id, lacked))
    repairs = Int(ask("S").load_be64(1))
    saved = max(plain_packets - repairs, 0)
    expect ask("S").be64(9) == u64(saved)

    var totals = "4 of 4 loaded, repairs sent: {repairs}, transmissions saved: {saved}"
    if repairs > plain_packets { totals.add(", extra repairs: {repairs - plain_packets}") }
    expect morning.since.output().ends_with(" is loaded; {totals}\n")
    expect morning.change_roster(routes) == [totals]
    send_sigterm()
    expect morning.since.output().ends_with("\n{totals}\n{totals}\n")
  })
}
