import ./repair { Repair }

test "a report names its handheld, its file and its blocks" {
  request = parse_request(concat(["R", [3, 255], "tag-tag!", [0x81, 0, 0, 0, 0, 0, 0, 0, 2]]))
  :report(id, tag, :holds(held)) = request else panic("that's a report")
  expect id == 1023 and tag == "tag-tag!" and held.list() == [0, 7, 65]
}

test "a report, a list or a sign-off names its handheld by both bytes, and none past 1023" {
  for number in 0..1 << 16 {
    id = HandheldId.of(number)
    bytes = u16(number).be_bytes()
    expect parse_request(concat(["O", bytes])) == id.map(known => Request.sign_off(known))
    expect parse_request(concat(["R", bytes, "tag-tag!"]))
      == id.map(known => Request.report(known, "tag-tag!", :holds(BitSet.new())))
    expect parse_request(concat(["L", bytes, "tag-tag!"]))
      == id.map(known => Request.report(known, "tag-tag!", :lacks(BitSet.new())))
  }
}

test "a request that's cut short, too long or out of range isn't read" {
  expect parse_request(each("", "NN", "S\0", "n", "O\0", "O\0\0\0", "R", "R\0\0tag-tag")) is none
  expect parse_request(concat(["R", [4, 0], "tag-tag!"])) is none
}

test "a set reads back the same, and takes no more bytes than it needs" (
  numbers: List<HandheldId>,
) {
  set = BitSet.of(numbers.map(number => Size(number)))
  var bytes: List<u8> = [0]
  put_set(edit bytes, set)
  expect parse_set(bytes[1..]).list() == set.list()
  expect bytes.size == if numbers.max() is some(last) { 2 + last / 8 } else { 1 }
}

test "the longest repair lists 64 blocks and is meant for handheld 1023" {
  file = Delivery(List.filled(64 * 1024, u8(1)))
  blocks = List.filled_by(64, block => Size(block))
  longest = Repair { blocks, meant_for: BitSet.of([1023]) }
  expect encode_transmission(:repair(longest), file).size == max_reply_size
}
