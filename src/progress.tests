import ./roster { Carrier }

const leaves = Moment.epoch() + 1h

fn gil() -> Handheld { Handheld(Carrier { handheld: 7, name: "Gil", leaves }, 2000) }

test "the minutes left are rounded up, and are 0 once the time has come" {
  (wait, minutes) = each((9m, 9), (8m + 1us, 9), (1us, 1), (0s, 0), (-1us, 0), (-90m, 0))
  expect outlook(gil(), leaves - wait).unquoted()
    == "handheld 7 (Gil) has confirmed 0 of 2000 blocks, {minutes} min left, unheard"
}

test "the last word is the first that fits" {
  var handheld = gil()
  for _ in 0..3 { handheld.record_poll() }

  expect standing(handheld, leaves).unquoted() == "unheard"
  handheld.record_report(BitSet.new().complement(2000))
  for _ in 0..3 {
    expect standing(handheld, leaves).unquoted() == "answering"
    handheld.record_poll()
  }

  expect standing(handheld, leaves - 1us).unquoted() == "quiet"
  expect standing(handheld, leaves).unquoted() == "gone"
  if each(false, true) { handheld = gil() }
  handheld.sign_off()
  expect standing(handheld, leaves).unquoted() == "signed off"
}
