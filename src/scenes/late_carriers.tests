// When a carrier whose time has come loses their place, and how they get it back.
import server/scenarios { move_clock }
import ../helpers { run_of }
import ./harness { Morning, Route, ann, bo, file_of, next_packet, with_morning }

with scenarios

// Of 100 blocks, Ann and Bo report having none. Then Ann stops answering, and after 80 repairs
// she has missed three polls.
fn Morning.let_ann_go_quiet(self) {
  expect next_packet() == "poll [1, 2]"
  for id in [1, 2] { @report_missing(id, run_of(100)) }

  for block in 0..64 { expect next_packet() == "[{block}] for [1, 2]" }

  expect next_packet() == "poll [1, 2]"
  @report_missing(2, run_of(36, from: 64))
  for block in 64..80 {
    expect next_packet() == "[{block}] for [1, 2]"
    if block % 8 == 7 { expect next_packet() == "poll [1]" }
  }
}

test "a late carrier keeps their place until they're quiet, and has it back when they report" {
  with_morning([(1, "Ann", -1m), bo], file_of(100), morning => {
    morning.let_ann_go_quiet()
    for block in 80..88 { expect next_packet() == "[{block}] for [2]" }

    expect next_packet() == "poll [1]"
    morning.report_missing(1, run_of(100))
    expect next_packet() == "[88] for [1, 2]"
  })
}

test "a quiet carrier keeps their place until the clock reaches their time" {
  with_morning([ann, bo], file_of(100), morning => {
    morning.let_ann_go_quiet()
    expect next_packet() == "[80] for [1, 2]"
    move_clock(1h)
    expect next_packet() == "[81] for [2]"
  })
}

test "a list gives a carrier who has gone their place back" {
  late_ann: Route = (1, "Ann", -1m)
  with_morning([late_ann], morning => {
    expect next_packet() == "poll [1]"
    morning.list(1, [0])
    expect next_packet() == "[0] for [1]"
    for _ in 0..3 { expect next_packet() == "poll [1]" }

    expect morning.change_roster([late_ann])[0]
      == "handheld 1 (Ann) has confirmed 1 of 2 blocks, 0 min left, gone"
    morning.list(1, [0])
    expect next_packet() == "[0] for [1]"
  })
}

test "a carrier who has gone has their place back if their time is moved into the future" {
  with_morning([(1, "Ann", -1m), bo], file_of(100), morning => {
    morning.let_ann_go_quiet()
    expect morning.change_roster([(1, "Ann", -1m), bo])[0].ends_with("0 min left, gone")
    expect morning.change_roster([ann, bo])[0].ends_with("60 min left, quiet")
    expect next_packet() == "[80] for [1, 2]"
  })
}
