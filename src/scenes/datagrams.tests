// Signatures and tickets, and requests that are forged, repeated, late or simultaneous.
import tasks
import server/scenarios { send_sigterm, udp_connect_to }
import ./harness {
  addresses, ann, ask, ask_with, bo, current_ticket, cy, describe, next_packet, poll, request, send,
  signed, start_server, status, with_morning,
}

with scenarios

test "a datagram that isn't a request gets no reply" {
  with_morning([cy, ann, bo], addresses, morning => {
    for junk in ["Q", "S", "GET / HTTP/1.1"] {
      expect send("repeater", junk).is_empty() and send("repeater", signed(junk)).is_empty()
    }

    // Two servers that replied to each other's replies would never stop.
    expect send("repeater", send("repeater", request(1, "S"))).is_empty()
  })
}

test "a datagram of 1,401 bytes gets no reply, and one of 1,400 is carried out" {
  with_morning([ann], morning => {
    expect next_packet() == "poll [1]"
    ticket = current_ticket()
    var report = morning.report_of(1, [])
    report.grow_to(1360, 0)
    too_long = request(ticket, report)
    expect too_long.size == 1401 and send("repeater", too_long).is_empty()

    report.truncate(1359)
    expect ask_with(ticket, report).message == "k"
    expect ask("S") == status(repairs: 0, saved: 0, loaded: [0b10])
  })
}

test "a request that's forged or altered gets no reply, and changes nothing" {
  with_morning([cy, ann, bo], addresses, morning => {
    ticket = current_ticket()
    expect send("repeater", request(ticket, "N", key: "somebody else's secret")).is_empty()

    genuine = request(ticket, morning.report_of(1, []))
    for at in 0..genuine.size {
      var altered = copy genuine
      altered[at] ^= 2
      expect send("repeater", altered).is_empty()
    }

    expect ask_with(ticket, "S").message == status(repairs: 0, saved: 0, loaded: [])
  })
}

test "a malformed request is refused" {
  with_morning([cy, ann, bo], addresses, morning => {
    for message in ["", "s", "SS"] { expect ask(message) == ['e', 1] }
  })
}

test "a request that's repeated gets the same repair, which is counted once" {
  with_morning([cy, ann, bo], addresses, morning => {
    _ = ask("N")
    morning.report_missing(1, [0, 1, 2])
    ticket = current_ticket()
    first = ask_with(ticket, "N")
    expect first.message.starts_with("x") and ask_with(ticket, "N") == first

    udp_connect_to("elsewhere", 8090)
    expect ask_with(ticket, "N", client: "elsewhere").message == "t"
    expect ask_with(ticket, "S").message == "t"
    expect ask_with(first.next_ticket, "S").message == status(repairs: 1, saved: 0, loaded: [])
  })
}

test "a second caller with the key can cost the repeater a reply that was lost" {
  with_morning([ann], morning => {
    expect next_packet() == "poll [1]"
    morning.report_missing(1, [0, 1])
    ticket = current_ticket()
    lost = ask_with(ticket, "N")
    expect describe(lost.message) == "[0] for [1]"

    udp_connect_to("second caller", 8090)
    expect ask_with(lost.next_ticket, "S", client: "second caller").message
      == status(repairs: 1, saved: 0, loaded: [])

    retry = ask_with(ticket, "N")
    expect retry.message == "t"
    expect describe(ask_with(retry.next_ticket, "N").message) == "[1] for [1]"
  })
}

test "a late copy of an old report doesn't undo a newer one" {
  with_morning([cy, ann, bo], addresses, morning => {
    ticket = current_ticket()
    expect ask_with(ticket, morning.report_of(1, [])).message == "k"
    morning.report_missing(1, [0, 1, 2])
    expect ask_with(ticket, morning.report_of(1, [])).message == "t"
    expect ask("S") == status(repairs: 0, saved: 0, loaded: [])
  })
}

test "of several requests that arrive together with one ticket, just one is carried out" {
  with_morning([cy, ann, bo], addresses, morning => {
    ticket = current_ticket()
    for id in 1..=3 { udp_connect_to("caller-{id}", 8090) }

    replies = simulate(only: [], () => tasks.map([1, 2, 3], id => {
      ask_with(ticket, morning.report_of(id, []), client: "caller-{id}").message
    }))

    expect replies.sorted() == ["k", "t", "t"]
    winner = replies.find("k") else panic("one was accepted")
    expect ask("S") == status(repairs: 0, saved: 0, loaded: [u8(2) << winner])
  })
}

test "after a restart, old requests don't count and everyone is polled again" {
  with_morning([cy, ann, bo], addresses, morning => {
    ticket = current_ticket()
    expect ask_with(ticket, morning.report_of(1, [])).message == "k"
    send_sigterm()
    start_server()
    expect ask_with(ticket, morning.report_of(1, [])).message == "t"
    expect ask("N") == poll([0b1110])
  })
}
