// What the bytes of each message mean, for the claims. It's written from PROTOCOL.md, and shares
// no code or constant with wire.stet, so that a slip there doesn't change this too.
import ./delivery { Delivery }

pub spec fn set_has(set: [u8], n: Int) -> Bool {
  0 <= n < 8 * set.size and ((set[n / 8] >> (n % 8)) & 1) == 1
}

spec fn u16_at(message: [u8], at: Int) -> Int {
  256 * Int(message.get(at) else 0) + Int(message.get(at + 1) else 0)
}

spec fn rest_from(message: [u8], at: Size) -> [u8] { message[min(at, message.size)..] }

// The handheld that a report or a sign-off names.
pub spec fn handheld_in(request: [u8]) -> Int { u16_at(request, 1) }

pub spec fn is_sign_off(request: [u8]) -> Bool {
  request.size == 3 and request[0] == 'O' and handheld_in(request) <= 1023
}

pub spec fn is_report(request: [u8]) -> Bool {
  request.size >= 11 and request[0] == 'R' and handheld_in(request) <= 1023
}

pub spec fn is_report_on(report: [u8], file: Delivery) -> Bool {
  report.size >= 11 and report[3..11] == file.digest[..8]
}

pub spec fn says_it_holds(report: [u8], block: Int) -> Bool {
  set_has(rest_from(report, 11), block)
}

pub spec fn is_request(request: [u8]) -> Bool {
  request == "N" or request == "S" or is_sign_off(request) or is_report(request)
}
