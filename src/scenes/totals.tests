// What the dispatcher is told of who's loaded, and of the transmissions saved.
import random
import server/scenarios { checkpoint, send_sigterm }
import ../helpers { run_of }
import ./harness {
  addresses, ann, ask, bo, cy, file_of, hang_up, load_all, next_packet, status, with_morning,
}

with scenarios

test "the dispatcher is told who's loaded, and at the end who isn't" {
  with_morning([cy, ann, bo], addresses, morning => {
    since = checkpoint()
    _ = ask("N")
    morning.report_missing(1, [0])
    morning.report_missing(2, [1])
    _ = ask("N")
    for _ in 0..2 { morning.report_missing(1, []) }

    morning.report_missing(2, [])
    morning.report_missing(2, [0, 1, 2])
    send_sigterm()
    expect since.exit_codes() == [0]
    expect since.output().lines() == [
      "handheld 1 (Ann) is loaded; 1 of 3 loaded, repairs sent: 1, transmissions saved: 1",
      "handheld 2 (Bo) is loaded; 2 of 3 loaded, repairs sent: 1, transmissions saved: 1",
      "handheld 2 (Bo) has confirmed 0 of 3 blocks; 1 of 3 loaded, repairs sent: 1, transmissions saved: 1",
      "handheld 2 (Bo) has confirmed 0 of 3 blocks",
      "handheld 3 (Cy) has confirmed 0 of 3 blocks",
      "1 of 3 loaded, repairs sent: 1, transmissions saved: 1",
    ]
  })
}

test "the totals end with the extra repairs, just when combining has cost any" {
  (gaps, repairs, totals): (List<List<Size>>, u64, Text) = each(
    (
      [[0], [1], [0, 1]],
      3,
      "3 of 3 loaded, repairs sent: 3, transmissions saved: 0, extra repairs: 1",
    ),
    ([[0, 1]], 2, "1 of 1 loaded, repairs sent: 2, transmissions saved: 0"),
  )
  with_morning([ann, bo, cy][..gaps.size], morning => {
    _ = next_packet()
    load_all(gaps, (id, lacked) => morning.report_missing(id, lacked))
    expect ask("S") == status(repairs, saved: 0, loaded: [(u8(2) << gaps.size) - 2])
    send_sigterm()
    expect morning.since.output().lines().last() == totals
  })
}

test "on a clear radio, all printed totals tell how the repairs compare with plain packets" (
  seed: Int,
) {
  var rng = random.new(seed)
  gaps = List.filled_by(4, at => run_of(6).filter(_ => rng.below(4) <= at))
  plain_packets = run_of(6).count(block => gaps.any(lacked => lacked.has(block)))
  routes = [ann, bo, cy, (4, "Dee", 4h)]
  with_morning(routes, file_of(6), morning => {
    _ = next_packet()
    load_all(gaps, (id, lacked) => morning.report_missing(id, lacked))
    repairs = Int(ask("S").load_be64(1))
    saved = max(plain_packets - repairs, 0)
    expect ask("S").be64(9) == u64(saved)

    var totals = "4 of 4 loaded, repairs sent: {repairs}, transmissions saved: {saved}"
    if repairs > plain_packets { totals.add(", extra repairs: {repairs - plain_packets}") }
    expect morning.since.output().ends_with(" is loaded; {totals}\n")
    expect morning.change_roster(routes) == [totals]
    send_sigterm()
    expect morning.since.output().ends_with("\n{totals}\n{totals}\n")
  })
}

test "the blocks that a wiped handheld is sent again count again, so the savings stand" {
  with_morning([ann, bo], file_of(100), morning => {
    expect next_packet() == "poll [1, 2]"
    load_all([run_of(50), run_of(50, from: 50)], (id, lacked) => morning.report_missing(id, lacked))
    expect ask("S") == status(repairs: 50, saved: 50, loaded: [0b110])

    load_all([run_of(50)], (id, lacked) => morning.report_missing(id, lacked))
    send_sigterm()
    expect morning.since.output().lines().last()
      == "2 of 2 loaded, repairs sent: 100, transmissions saved: 50"
  })
}

test "the extra repairs shrink as later ones save packets, before any saving is printed" {
  with_morning([ann, bo, cy], file_of(8), morning => {
    expect next_packet() == "poll [1, 2, 3]"
    for id in 1..=3 { morning.report_missing(id, []) }

    for id in 1..=3 {
      morning.report_missing(id, [0])
      expect next_packet() == "[0] for [{id}]"
      morning.report_missing(id, [])
    }

    expect hang_up() == ["3 of 3 loaded, repairs sent: 3, transmissions saved: 0, extra repairs: 2"]
    for (block, totals) in [
      (Size(1), "repairs sent: 4, transmissions saved: 0, extra repairs: 1"),
      (3, "repairs sent: 5, transmissions saved: 0"),
      (5, "repairs sent: 6, transmissions saved: 1"),
    ] {
      morning.report_missing(1, [block])
      morning.report_missing(2, [block + 1])
      expect next_packet() == "[{block}, {block + 1}] for [1, 2]"
      for id in 1..=2 { morning.report_missing(id, []) }

      expect hang_up() == ["3 of 3 loaded, {totals}"]
    }
  })
}
