// Polls, reports, lists and sign-offs, and the repairs that follow them.
import server/scenarios { checkpoint }
import ../helpers { run_of }
import ./harness {
  Morning, addresses, ann, ask, bo, cy, digest, file_of, load_all, next_packet, poll, status,
  with_morning,
}

with scenarios

test "a poll describes the file, and asks those who aren't loaded to report" {
  with_morning([cy, ann, bo], addresses, morning => {
    expect ask("N") == poll([0b1110])
    morning.report_missing(2, [])
    expect ask("N") == poll([0b1010])
    expect ask("S") == status(repairs: 0, saved: 0, loaded: [0b0100])
  })
}

test "one packet repairs three handhelds, which are loaded once they say so" {
  with_morning([cy, ann, bo], addresses, morning => {
    expect ask("N") == poll([0b1110])
    morning.report_missing(3, [1])
    morning.report_missing(1, [2])
    morning.report_missing(2, [0])

    // In its first two bytes that's 'd' ^ 'a' ^ 'b', and after the end of the file it's 'a' ^ 'b'.
    payload = "gg" + "\u{3}".repeat(1022)
    expect ask("N") == concat(["x", digest[..8], [3, 0, 2, 0, 0, 0, 1], payload, [0b1110]])
    expect ask("S") == status(repairs: 1, saved: 2, loaded: [])

    expect ask("N") == poll([0b1110])
    for id in [1, 2, 3] { morning.report_missing(id, []) }

    expect ask("N") == poll([])
    expect ask("S") == status(repairs: 1, saved: 2, loaded: [0b1110])
  })
}

test "two handhelds are loaded by one repair, whichever kind of report they send" {
  mixes_kinds = each(false, true)
  with_morning([ann, bo], morning => {
    expect next_packet() == "poll [1, 2]"
    since = checkpoint()
    morning.list(1, [0])
    if mixes_kinds { morning.report_missing(2, [1]) } else { morning.list(2, [1]) }
    expect ask("N") == concat(["x", morning.tag, [2, 0, 0, 0, 1], [u8(0); 1024], [0b110]])
    expect next_packet() == "poll [1, 2]"
    if mixes_kinds { morning.report_missing(1, []) } else { morning.list(1, []) }
    morning.list(2, [])
    expect ask("S") == status(repairs: 1, saved: 1, loaded: [0b110])
    expect since.output().lines() == [
      "handheld 1 (Ann) is loaded; 1 of 2 loaded, repairs sent: 1, transmissions saved: 1",
      "handheld 2 (Bo) is loaded; 2 of 2 loaded, repairs sent: 1, transmissions saved: 1",
    ]
  })
}

test "every repair helps the first to leave, though she has lost a block three times" {
  set_time_limit(120s)
  longest_list = each(249, 250)
  with_morning([ann, bo], file_of(2000), morning => {
    expect next_packet() == "poll [1, 2]"
    for _ in 0..3 {
      morning.report_missing(1, run_of(1000))
      morning.report_missing(1, run_of(1001))
    }

    // A handheld that was made for lists of 250 sends its lowest, and a report if that's refused.
    load_all([run_of(1000), run_of(1000, from: 1000)], (id, lacked) => {
      sends_list = lacked.size <= 249 or longest_list == 250
      if not sends_list or ask(morning.list_of(id, lacked.first_items(250))) != "k" {
        morning.report_missing(id, lacked)
      }
    })

    expect ask("S") == status(repairs: 1000, saved: 1000, loaded: [0b110])
  })
}

test "a list confirms every block that isn't in it" {
  with_morning([ann], file_of(300), morning => {
    expect next_packet() == "poll [1]"
    morning.list(1, [7, 256, 299])
    expect morning.change_roster([ann])[0]
      == "handheld 1 (Ann) has confirmed 297 of 300 blocks, 60 min left, answering"
    for block in [7, 256, 299] { expect next_packet() == "[{block}] for [1]" }
  })
}

test "a list replaces whatever was confirmed before" {
  lacked = run_of(249, from: each(0, 10, 51))
  with_morning([ann], file_of(300), morning => {
    if each(false, true) { morning.list(1, []) }
    morning.list(1, lacked)
    expect morning.change_roster([ann])[0]
      == "handheld 1 (Ann) has confirmed 51 of 300 blocks, 60 min left, answering"
  })
}

test "an empty handheld can list once it lacks few enough" {
  with_morning([ann, bo], file_of(300), morning => {
    expect next_packet() == "poll [1, 2]"
    morning.report_missing(1, run_of(300))
    morning.list(2, [299])
    expect next_packet() == "[299] for [1, 2]" and next_packet() == "poll [2]"
    morning.list(2, [])
    for block in 0..63 { expect next_packet() == "[{block}] for [1]" }

    expect next_packet() == "poll [1]"
    morning.list(1, run_of(236, from: 63))
    expect next_packet() == "[63] for [1]"
  })
}

test "a list may come unasked, and ends a sign-off" {
  with_morning([ann], morning => {
    expect next_packet() == "poll [1]"
    morning.list(1, [])
    expect ask("S") == status(repairs: 0, saved: 0, loaded: [0b10])
    morning.list(1, [1])
    expect ask("S") == status(repairs: 0, saved: 0, loaded: [])
    expect ask(['O', 0, 1]) == "k"
    morning.list(1, [1])
    expect next_packet() == "[1] for [1]"
  })
}

test "a handheld on the roster can be signed off" {
  with_morning([cy, ann, bo], addresses, morning => {
    morning.report_missing(1, [2])
    expect ask(['O', 0, 1]) == "k"
    expect ask(['O', 0, 9]) == ['e', 2]
    for _ in 0..2 { expect ask("N") == poll([0b1110]) }
  })
}

test "a report that doesn't fit the roster or the file is refused" {
  with_morning([cy, ann, bo], addresses, morning => {
    expect ask(morning.report_of(9, [])) == ['e', 2]
    expect ask(Morning { ..morning, tag: "tuesdays" }.report_of(1, [])) == ['e', 3]
    expect ask(Morning { ..morning, block_count: 4 }.report_of(1, [])) == ['e', 4]
    expect ask("N") == poll([0b1110])
  })
}

test "a report is refused if any one byte of its tag is wrong" {
  with_morning([cy, ann, bo], addresses, morning => {
    for at in 3..11 {
      var altered = morning.report_of(1, [])
      altered[at] ^= 1
      expect ask(altered) == ['e', 3]
    }

    expect ask("S") == status(repairs: 0, saved: 0, loaded: [])
  })
}

test "handheld 257 isn't taken for handheld 1" {
  with_morning([cy, ann, bo], addresses, morning => {
    _ = ask("N")
    morning.report_missing(1, [2])
    expect ask(['O', 1, 1]) == ['e', 2]
    expect ask(morning.report_of(257, [])) == ['e', 2]
    expect ask("N").starts_with("x")
  })
}

test "a list is refused with the first code that fits, and changes nothing" {
  with_morning([ann], file_of(300), morning => {
    expect next_packet() == "poll [1]"
    yesterday = Morning { ..morning, tag: "tuesdays" }
    for malformed in [
      morning.list_of(1, [5, 3]),
      morning.list_of(1, [3, 3]),
      morning.list_of(1, [3]) + [0],
      morning.list_of(1, run_of(250)),
      morning.list_of(1, run_of(251)),
      copy morning.list_of(1, [])[..10],
      yesterday.list_of(9, [300, 3]),
    ] {
      expect ask(malformed) == ['e', 1]
    }

    expect ask(morning.list_of(9, [0])) == ['e', 2]
    expect ask(yesterday.list_of(1, [0])) == ['e', 3]
    expect ask(morning.list_of(1, [0, 300])) == ['e', 4]
    expect ask(morning.list_of(1, run_of(248) + [65535])) == ['e', 4]
    expect ask(yesterday.list_of(9, [300])) == ['e', 3]
    expect ask(morning.list_of(9, [300])) == ['e', 2]
    expect morning.change_roster([ann])[0]
      == "handheld 1 (Ann) has confirmed 0 of 300 blocks, 60 min left, unheard"
  })
}

test "a list has at most 249 numbers" {
  with_morning([ann], file_of(600), morning => {
    expect next_packet() == "poll [1]"
    expect ask(morning.list_of(1, run_of(250))) == ['e', 1]
    expect morning.change_roster([ann])[0]
      == "handheld 1 (Ann) has confirmed 0 of 600 blocks, 60 min left, unheard"
    morning.list(1, run_of(249))
    expect morning.change_roster([ann])[0]
      == "handheld 1 (Ann) has confirmed 351 of 600 blocks, 60 min left, answering"
  })
}
