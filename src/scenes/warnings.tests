// The warnings of carriers who are at risk of leaving unloaded.
import server/scenarios { checkpoint, move_clock, send_sigterm, wait }
import ./harness { Morning, Route, ann, ask, bo, cy, request, send, with_morning }

with scenarios

fn Morning.warnings(self) -> List<Text> {
  @since.output().lines().filter_map(line => copy line.strip_prefix("at risk: "))
}

test "a carrier is warned of once, though no request ever comes" {
  with_morning([(1, "Ann", 63s), bo], options: ["--warn", "1"], morning => {
    wait(2s)
    expect morning.warnings().is_empty()
    for pause in [3s, 5m] {
      wait(pause)
      expect morning.warnings()
        == ["handheld 1 (Ann) has confirmed 0 of 2 blocks, 1 min left, unheard"]
    }

    expect not morning.since.output().contains("Bo")
  })
}

test "the notice is 10 minutes unless it's given, and can be from 0 to 1440" {
  (options, minutes): (List<Text>, Int) =
    each(([], 10), (["--warn", "0"], 0), (["--warn", "1440"], 1440))
  with_morning([(1, "Ann", 1m * minutes + 5s)], options: options, morning => {
    wait(4s)
    expect morning.warnings().is_empty()
    wait(3s)
    expect morning.warnings()
      == ["handheld 1 (Ann) has confirmed 0 of 2 blocks, {minutes} min left, unheard"]
  })
}

test "warnings that are due together come in leaving order, and pass over who's loaded" {
  with_morning([cy, (4, "Dee", 1h), ann, bo], morning => {
    morning.report_missing(1, [0])
    morning.report_missing(2, [])
    move_clock(3h - 5m)
    wait(2s)
    expect morning.warnings() == [
      "handheld 4 (Dee) has confirmed 0 of 2 blocks, 0 min left, unheard",
      "handheld 1 (Ann) has confirmed 1 of 2 blocks, 0 min left, answering",
      "handheld 3 (Cy) has confirmed 0 of 2 blocks, 5 min left, unheard",
    ]
  })
}

test "a stream of requests, or of junk, doesn't put a warning off" {
  datagram = each(request(1, "S"), copy "junk".bytes, List.filled(2000, u8(0)))
  with_morning([(1, "Ann", 10m + 1s)], morning => {
    while checkpoint().at < (morning.start + 3s).ms() { _ = send("repeater", datagram) }

    expect morning.warnings().size == 1
  })
}

test "a handheld that's loaded for just a moment is warned of again" {
  with_morning([(1, "Ann", 5m)], morning => {
    morning.report_missing(1, [0])
    morning.report_missing(1, [])
    morning.report_missing(1, [1])
    expect morning.warnings() == [
      "handheld 1 (Ann) has confirmed 0 of 2 blocks, 5 min left, unheard",
      "handheld 1 (Ann) has confirmed 1 of 2 blocks, 5 min left, answering",
    ]
  })
}

test "a new roster brings a second warning only if the carrier was out of risk in between" {
  soon: Route = (1, "Ann", 5m)
  with_morning([soon], morning => {
    morning.report_missing(1, [0])
    expect ask(['O', 0, 1]) == "k"
    line = "handheld 1 (Ann) has confirmed 1 of 2 blocks, 5 min left, signed off"
    totals = "0 of 1 loaded, repairs sent: 0, transmissions saved: 0"
    expect morning.change_roster([soon]) == [line, totals]

    _ = morning.change_roster([(1, "Ann", 30m)])
    wait(each(3s, 0s))
    expect morning.change_roster([soon]) == [line, totals, "at risk: {line}"]
    wait(5s)
    expect morning.warnings().size == 2
  })
}

test "a handheld that takes a new name isn't warned of again, but one that comes back is" {
  with_morning([(1, "Ann", 5m), bo], morning => {
    expect morning.change_roster([(1, "Anne", 4m), bo])[0].starts_with("handheld 1 (Anne)")
    expect morning.warnings().size == 1
    _ = morning.change_roster([bo])
    _ = morning.change_roster([(1, "Anne", 4m), bo])
    expect morning.warnings().size == 2
  })
}

test "a warning that couldn't be written is tried again until it is" {
  with_morning([(1, "Ann", 10m + 1s), (2, "Bo", 10m + 1s)], morning => {
    is_disk_full = each(false, true)
    for _ in 0..5 {
      Stdout.write_unbuffered.answer_next(if is_disk_full { :failed(:full) } else { :timed_out })
    }

    wait(2s)
    morning.report_missing(2, [])
    expect morning.warnings().is_empty()
    wait(4s)

    // Bo is no longer at risk by then.
    expect morning.warnings()
      == ["handheld 1 (Ann) has confirmed 0 of 2 blocks, 10 min left, unheard"]
  })
}

test "a warning that's still due at a stop comes before the summary" {
  with_morning([(1, "Ann", 10m + 1s)], morning => {
    Stdout.write_unbuffered.answer_next(:timed_out)
    wait(1500ms)
    since = checkpoint()
    send_sigterm()
    expect since.output().lines() == [
      "at risk: handheld 1 (Ann) has confirmed 0 of 2 blocks, 10 min left, unheard",
      "handheld 1 (Ann) has confirmed 0 of 2 blocks",
      "0 of 1 loaded, repairs sent: 0, transmissions saved: 0",
    ]
  })
}
