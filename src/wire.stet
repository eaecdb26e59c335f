// The repeater's requests and the server's replies, as bytes. PROTOCOL.md gives the layouts.
import bitset { BitSet }
import ./delivery { Delivery }
import ./depot { Depot, Refusal, Transmission }
import ./roster { HandheldId }

// The start of a file's digest, which keeps one day's packets from being taken for another's.
const tag_size = 8

pub type Request =
  | next
  | report(id: HandheldId, tag: List<u8>, held: BitSet)
  | sign_off(id: HandheldId)
  | status

pub fn tag_of(file: Delivery) -> [u8] { file.digest[..tag_size] }

// Returns none for anything that isn't exactly one request.
pub fn parse_request(bytes: [u8]) -> Request? {
  match bytes {
    ['N'] => :next
    ['S'] => :status
    ['O', _, _] => :sign_off(try HandheldId.of(try bytes.be16(1)))
    ['R', ..] => {
      id = try HandheldId.of(try bytes.be16(1))
      tag = try bytes.slice(3, 3 + tag_size)
      :report(id, tag, parse_set(bytes[3 + tag_size..]))
    }
    else => none
  }
}

// Number n is bit n % 8 of byte n / 8. Zero bytes at the end may be left out.
fn parse_set(bytes: [u8]) -> BitSet {
  BitSet.of_words(bytes.chunks(8).map(chunk => chunk.load_le64_padded()))
}

fn put_set(edit bytes: List<u8>, set: BitSet) {
  start = bytes.size
  for word in set.key() { bytes.put_le64(word) }
  while bytes.size > start and bytes.last() == 0 { _ = bytes.pop() }
}

pub fn encode_transmission(transmission: Transmission, file: Delivery) -> List<u8> {
  proved require if transmission is :repair(repair) {
    every block in repair.blocks { block < file.block_count() }
  }

  var bytes = List<u8>()
  match transmission {
    :poll(asked) => {
      bytes.push('p')
      bytes.extend(file.digest)
      bytes.put_be32(u32(file.bytes.size))
      put_set(edit bytes, asked)
    }
    :repair(repair) => {
      bytes.push('x')
      bytes.extend(tag_of(file))
      bytes.push(u8(repair.blocks.size))
      for block in repair.blocks { bytes.put_be16(u16(block)) }
      bytes.extend(file.combine(repair.blocks))
      put_set(edit bytes, repair.meant_for)
    }
  }

  bytes
}

pub fn encode_status(depot: Depot) -> List<u8> {
  var bytes: List<u8> = ['s']
  bytes.put_be64(depot.repairs_sent)
  bytes.put_be64(depot.transmissions_saved)
  put_set(edit bytes, depot.loaded())
  bytes
}

pub fn encode_accepted() -> List<u8> { ['k'] }

pub fn encode_refusal(refusal: Refusal) -> List<u8> { ['e', refusal.code] }
