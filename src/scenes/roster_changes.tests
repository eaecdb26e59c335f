// Reading the roster again on SIGHUP.
import tasks
import server/scenarios { checkpoint, reload_config, remove_file, write_file }
import ./harness {
  Morning, Route, ann, ask, ask_with, before_start, bo, current_ticket, cy, describe, hang_up,
  next_packet, run_to_exit, start_server, status, with_morning,
}

with scenarios

const early_cy: Route = (3, "Cy", 30m)

// Of two blocks, Ann lacks 0, Bo lacks 1, and Cy lacks both.
fn with_three_waiting(scenario: fn(Morning)) {
  with_morning([ann, bo, cy], morning => {
    expect next_packet() == "poll [1, 2, 3]"
    morning.report_missing(1, [0])
    morning.report_missing(2, [1])
    morning.report_missing(3, [0, 1])
    scenario(morning)
  })
}

test "a carrier whose route is moved up goes to the front" {
  with_three_waiting(morning => {
    expect morning.change_roster([ann, bo, early_cy]) == [
      "handheld 3 (Cy) has confirmed 0 of 2 blocks, 30 min left, answering",
      "handheld 1 (Ann) has confirmed 1 of 2 blocks, 60 min left, answering",
      "handheld 2 (Bo) has confirmed 1 of 2 blocks, 120 min left, answering",
      "0 of 3 loaded, repairs sent: 0, transmissions saved: 0",
    ]
    expect next_packet() == "[0] for [1, 3]" and next_packet() == "poll [1]"
    morning.report_missing(1, [])
    expect next_packet() == "[1] for [2, 3]" and next_packet() == "poll [2, 3]"
    for id in [2, 3] { morning.report_missing(id, []) }

    expect ask("S") == status(repairs: 2, saved: 0, loaded: [0b1110])
  })
}

test "the repeater's ticket, its last reply and the totals outlast a change of roster" {
  with_three_waiting(morning => {
    ticket = current_ticket()
    first = ask_with(ticket, "N")
    expect describe(first.message) == "[0, 1] for [1, 2]"
    _ = morning.change_roster([ann, bo, early_cy])
    expect ask_with(ticket, "N") == first
    expect ask_with(first.next_ticket, "S").message == status(repairs: 1, saved: 1, loaded: [])

    expect next_packet() == "poll [1, 2]"
    for id in [1, 2] { morning.report_missing(id, []) }

    for packet in ["[0] for [3]", "[1] for [3]", "poll [3]"] { expect next_packet() == packet }

    morning.report_missing(3, [])
    expect ask("S") == status(repairs: 3, saved: 0, loaded: [0b1110])
  })
}

test "a spare is swapped in, and a handheld that's swapped back starts afresh" {
  with_morning([ann, bo], morning => {
    expect next_packet() == "poll [1, 2]"
    morning.report_missing(1, [0])
    morning.report_missing(2, [])
    _ = morning.change_roster([(9, "Ann", 1h), bo])
    expect next_packet() == "poll [9]"
    expect ask(morning.report_of(1, [0])) == ['e', 2]
    expect ask("S") == status(repairs: 0, saved: 0, loaded: [0b0100])
    expect morning.change_roster([ann, bo]) == [
      "handheld 1 (Ann) has confirmed 0 of 2 blocks, 60 min left, unheard",
      "1 of 2 loaded, repairs sent: 0, transmissions saved: 0",
    ]
  })
}

test "a roster may have a byte order mark, CRLF and other columns, and a full name is quoted" {
  before_start([], morning => {
    rows: List<Text> = [
      "\u{feff}leaves,route,name,handheld",
      "{morning.start + 1h},North,Ann Lee,1",
      "{morning.start + 2h},South,Bo,2",
    ]
    write_file("roster.csv", rows.join("\r\n") + "\r\n")
    start_server()
    expect hang_up() == [
      `handheld 1 ("Ann Lee") has confirmed 0 of 2 blocks, 60 min left, unheard`,
      "handheld 2 (Bo) has confirmed 0 of 2 blocks, 120 min left, unheard",
      "0 of 2 loaded, repairs sent: 0, transmissions saved: 0",
    ]
  })
}

test "a roster that's refused gets the complaint that the start would give, and changes nothing" {
  with_three_waiting(morning => {
    since = checkpoint()
    complaint = match each(0..3) {
      0 => {
        write_file("roster.csv", morning.roster_of([ann, bo, early_cy, bo]))
        "handheld 2 is listed twice"
      }
      1 => {
        write_file("roster.csv", morning.roster_of([]))
        "it lists no carriers"
      }
      else => {
        remove_file("roster.csv")
        "roster.csv"
      }
    }

    reload_config([])
    expect next_packet() == "[0, 1] for [1, 2]" and since.output().is_empty()
    [logged] = since.log_lines()[..] else panic("there's one complaint")
    expect logged.contains(complaint)
    at_start = run_to_exit(port: 8091)
    expect at_start.exit_code == 2 and at_start.stderr.trim() == logged

    expect morning.change_roster([ann, bo, early_cy])[0].starts_with("handheld 3 (Cy)")
  })
}

test "a request that arrives together with SIGHUP is answered, by one roster or the other" {
  with_three_waiting(morning => {
    ticket = current_ticket()

    // The simulation slows the reading of the roster, and the reply may have to wait for that.
    (answer, _) = simulate(
      only: [],
      () => tasks.all(
        () => ask_with(ticket, "N", patience: 5s),
        () => reload_config([("roster.csv", morning.roster_of([ann, bo, early_cy]))]),
      ),
    )

    expect describe(answer.message) is "[0, 1] for [1, 2]" | "[0] for [1, 3]"
    expect ask_with(answer.next_ticket, "S", patience: 5s).message.be64(1) == 1
    expect morning.since.output().contains("handheld 3 (Cy) has confirmed 0 of 2 blocks, 30 min")
  })
}
