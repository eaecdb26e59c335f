// The repeater's requests and the server's replies, as bytes.

pub type Request = status

// Returns none for anything that isn't exactly one request.
pub fn parse_request(bytes: [u8]) -> Request? {
  match bytes {
    ['S'] => :status
    else => none
  }
}

pub fn encode_status(carrier_count: u16) -> List<u8> {
  var bytes: List<u8> = ['s']
  bytes.put_be16(carrier_count)
  bytes
}
