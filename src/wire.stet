// The repeater's requests and the server's replies, as bytes. PROTOCOL.md gives the layouts.
import bitset { BitSet }
import ./delivery { Delivery }
import ./depot { Depot, Refusal, Transmission }
import ./protocol
import ./report { Report }
import ./roster { HandheldId }

// The start of a file's digest, which keeps one day's packets from being taken for another's.
const tag_size = 8

// The size of a repair that lists 64 blocks and is meant for handheld 1023.
pub const max_reply_size = 1290

// A handheld that lacks more blocks than this has to send a report.
const max_listed = 249

pub type Request =
  | next
  | report(id: HandheldId, tag: List<u8>, report: Report)
  | sign_off(id: HandheldId)
  | status

pub fn tag_of(file: Delivery) -> [u8] { file.digest[..tag_size] }

// Whether the request is that kind of report, and names the same blocks.
pub spec fn says(request: [u8], report: Report) -> Bool {
  match report {
    :holds(held) => protocol.is_report(request)
      and every block: Int { held.has(block) == protocol.says_it_holds(request, block) }
    :lacks(lacked) => protocol.is_list(request)
      and every block: Int { lacked.has(block) == protocol.says_it_lacks(request, block) }
  }
}

// Returns none for anything that isn't exactly one request.
pub fn parse_request(bytes: [u8]) -> Request? {
  claim (result is not none) == protocol.is_request(bytes)
  claim if result is some(request) {
    match request {
      :next => bytes == "N"
      :status => bytes == "S"
      :sign_off(id) => protocol.is_sign_off(bytes) and id == protocol.handheld_in(bytes)
      :report(id, tag, report) =>
        id == protocol.handheld_in(bytes) and says(bytes, report) and tag == bytes[3..11]
    }
  }

  match bytes {
    ['N'] => :next
    ['S'] => :status
    ['O', _, _] => :sign_off(try HandheldId.of(try bytes.be16(1)))
    ['R' | 'L', ..] => {
      id = try HandheldId.of(try bytes.be16(1))
      tag = try bytes.slice(3, 3 + tag_size)
      blocks = bytes[3 + tag_size..]
      report: Report = if bytes[0] == 'R' {
        :holds(parse_set(blocks))
      } else {
        :lacks(BitSet.of(try parse_list(blocks)))
      }

      :report(id, tag, report)
    }
    else => none
  }
}

// Returns none unless it's up to 249 whole numbers, each above the one before.
fn parse_list(bytes: [u8]) -> List<Size>? {
  if bytes.size % 2 != 0 or bytes.size > 2 * max_listed { return none }
  blocks = List.filled_by(bytes.size / 2, k => Size(bytes.load_be16(2 * k)))
  for k in 1..blocks.size {
    if blocks[k] <= blocks[k - 1] { return none }
  }

  blocks
}

// Number n is bit n % 8 of byte n / 8. Zero bytes at the end may be left out.
fn parse_set(bytes: [u8]) -> BitSet {
  claim every n: Int { result.has(n) == protocol.set_has(bytes, n) }

  words = bytes.chunks(8).map(chunk => chunk.load_le64_padded())
  proof same_bits(words, bytes)
  BitSet.of_words(words)
}

spec fn byte_of_words(words: [u64], at: Int) -> u8 {
  u8.wrap((words.get(at / 8) else 0) >> (8 * at.floor_mod(8)))
}

spec fn words_have(words: [u64], n: Int) -> Bool {
  0 <= n < 64 * words.size and has_bit(words[n / 64], n % 64)
}

// Words hold the same set as their bytes, lowest first, with or without the zeros at the end.
proof fn same_bits(words: [u64], bytes: [u8]) {
  require bytes.size <= 8 * words.size
  require every at in 0..8 * words.size { byte_of_words(words, at) == (bytes.get(at) else 0) }
  claim every n: Int { words_have(words, n) == protocol.set_has(bytes, n) }

  prove every n in 0..64 * words.size { words_have(words, n) == protocol.set_has(bytes, n) } by {
    bit_of_byte(words[n / 64], n / 8 % 8, n % 8)
  }
}

proof fn bit_of_byte(word: u64, byte: Int, bit: Int) {
  require 0 <= byte < 8, 0 <= bit < 8
  claim has_bit(word, 8 * byte + bit) == (((u8.wrap(word >> (8 * byte)) >> bit) & 1) == 1)
}

spec fn has_only_handhelds(set: BitSet) -> Bool {
  every n: Int {
    if set.has(n) { n <= 1023 }
  }
}

fn put_set(edit bytes: List<u8>, set: BitSet) {
  claim if has_only_handhelds(set) { bytes.size <= old bytes.size + 128 }
  claim bytes.size >= old bytes.size and bytes[..old bytes.size] == old bytes
  claim every n: Int { protocol.set_has(bytes[old bytes.size..], n) == set.has(n) }

  start = bytes.size
  words = set.key()
  for done, word in words {
    invariant bytes.size == start + 8 * done and bytes[..start] == old bytes
    invariant every at in 0..8 * done { bytes[start + at] == byte_of_words(words, at) }

    bytes.put_le64(word)
  }

  while bytes.size > start and bytes.last() == 0 {
    // A byte that's left out reads as 0, so dropping a zero loses nothing.
    invariant every at in 0..8 * words.size {
      byte_of_words(words, at) == (bytes.get(start + at) else 0)
    }

    _ = bytes.pop()
  }

  proof same_bits(words, bytes[start..])
  prove every n: Int { set.has(n) == words_have(words, n) }
}

// Whether a handheld would read the packet as this transmission.
pub spec fn carries(packet: [u8], transmission: Transmission, file: Delivery) -> Bool {
  match transmission {
    :poll(asked) => protocol.is_poll_on(packet, file)
      and every id: Int { protocol.asks(packet, id) == asked.has(id) }
    :repair(repair) => protocol.is_repair_of(packet, file)
      and protocol.blocks_in(packet) == repair.blocks
      and every id: Int {
        protocol.is_meant_for(packet, id) == repair.meant_for.has(id)
      }
  }
}

pub fn encode_transmission(transmission: Transmission, file: Delivery) -> List<u8> {
  proved require if transmission is :repair(repair) {
    every block in repair.blocks { block < file.block_count() }
  }

  proved require match transmission {
    :poll(asked) => has_only_handhelds(asked)
    :repair(repair) => has_only_handhelds(repair.meant_for)
  }

  claim carries(result, transmission, file)
  claim result.size <= max_reply_size

  var bytes = List<u8>()
  match transmission {
    :poll(asked) => {
      bytes.push('p')
      bytes.extend(file.digest)
      bytes.put_be32(u32(file.bytes.size))
      put_set(edit bytes, asked)
    }
    :repair(repair) => {
      bytes.push('x')
      bytes.extend(tag_of(file))
      bytes.push(u8(repair.blocks.size))
      for done, block in repair.blocks {
        invariant bytes.size == 10 + 2 * done
        invariant every k in 0..done { protocol.u16_at(bytes, 10 + 2 * k) == repair.blocks[k] }

        bytes.put_be16(u16(block))
      }

      bytes.extend(file.combine(repair.blocks))
      put_set(edit bytes, repair.meant_for)
    }
  }

  bytes
}

pub fn encode_status(depot: Depot) -> List<u8> {
  claim protocol.is_status(result, depot.repairs_sent, depot.transmissions_saved())
  claim every id: Int { protocol.says_is_loaded(result, id) == depot.has_loaded(id) }
  claim result.size <= max_reply_size

  var bytes: List<u8> = ['s']
  bytes.put_be64(depot.repairs_sent)
  bytes.put_be64(depot.transmissions_saved())
  put_set(edit bytes, depot.loaded())
  bytes
}

pub fn encode_accepted() -> List<u8> { ['k'] }

pub fn encode_refusal(refusal: Refusal) -> List<u8> { ['e', refusal.code] }
