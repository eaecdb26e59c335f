// What the bytes of each message mean, for the claims. It's written from PROTOCOL.md, and shares
// no code or constant with wire.stet, so that a slip there doesn't change this too.
import ./delivery { Delivery }

pub spec fn set_has(set: [u8], n: Int) -> Bool {
  0 <= n < 8 * set.size and ((set[n / 8] >> (n % 8)) & 1) == 1
}

pub spec fn u16_at(message: [u8], at: Int) -> Int {
  256 * Int(message.get(at) else 0) + Int(message.get(at + 1) else 0)
}

spec fn rest_from(message: [u8], at: Size) -> [u8] { message[min(at, message.size)..] }

// The handheld that a report, a list or a sign-off names.
pub spec fn handheld_in(request: [u8]) -> Int { u16_at(request, 1) }

// Whether a report or a list has the file's tag.
pub spec fn has_tag_of(request: [u8], file: Delivery) -> Bool {
  request.size >= 11 and request[3..11] == file.digest[..8]
}

pub spec fn is_sign_off(request: [u8]) -> Bool {
  request.size == 3 and request[0] == 'O' and handheld_in(request) <= 1023
}

pub spec fn is_report(request: [u8]) -> Bool {
  request.size >= 11 and request[0] == 'R' and handheld_in(request) <= 1023
}

pub spec fn says_it_holds(report: [u8], block: Int) -> Bool {
  set_has(rest_from(report, 11), block)
}

pub spec fn list_size(list: [u8]) -> Int { (list.size - 11) / 2 }

pub spec fn number_in(list: [u8], k: Int) -> Int { u16_at(list, 11 + 2 * k) }

pub spec fn is_list(request: [u8]) -> Bool {
  request.size >= 11
    and request[0] == 'L'
    and handheld_in(request) <= 1023
    and request.size == 11 + 2 * list_size(request)
    and list_size(request) <= 249
    and every k in 1..list_size(request) { number_in(request, k - 1) < number_in(request, k) }
}

pub spec fn says_it_lacks(list: [u8], block: Int) -> Bool {
  any k in 0..list_size(list) { number_in(list, k) == block }
}

pub spec fn is_request(request: [u8]) -> Bool {
  request == "N" or request == "S" or is_sign_off(request) or is_report(request) or is_list(request)
}

pub spec fn is_poll_on(packet: [u8], file: Delivery) -> Bool {
  packet.size >= 37
    and packet[0] == 'p'
    and packet[1..33] == file.digest[..]
    and packet.be32(33) is some(size)
    and size == file.bytes.size
}

pub spec fn asks(poll: [u8], id: Int) -> Bool { set_has(rest_from(poll, 37), id) }

spec fn count_in(repair: [u8]) -> Size { Size(repair.get(9) else 0) }

pub spec fn blocks_in(repair: [u8]) -> [Size] {
  range_list(0, count_in(repair)).map(k => Size(u16_at(repair, 10 + 2 * k)))
}

// Whether it has the file's tag, and its payload is the exclusive-or of the blocks that it lists.
pub spec fn is_repair_of(packet: [u8], file: Delivery) -> Bool {
  payload_at = 10 + 2 * count_in(packet)
  packet.size >= payload_at + 1024
    and packet[0] == 'x'
    and packet[1..9] == file.digest[..8]
    and 1 <= count_in(packet) <= 64
    and every at in 0..1024 { packet[payload_at + at] == file.mixed(blocks_in(packet), at) }
}

pub spec fn is_meant_for(repair: [u8], id: Int) -> Bool {
  set_has(rest_from(repair, 10 + 2 * count_in(repair) + 1024), id)
}

pub spec fn is_status(reply: [u8], repairs_sent: u64, transmissions_saved: u64) -> Bool {
  reply.get(0) == 's' and reply.be64(1) == repairs_sent and reply.be64(9) == transmissions_saved
}

pub spec fn says_is_loaded(status: [u8], id: Int) -> Bool { set_has(rest_from(status, 17), id) }

// Whether a datagram, less its signature, answers that request with this message.
pub spec fn is_reply(reply: [u8], request: [u8], next_ticket: u64, message: [u8]) -> Bool {
  reply.size >= 17
    and reply[0] == 'A'
    and reply.be64(1) == request.be64(1)
    and reply.be64(9) == next_ticket
    and reply[17..] == message
}
