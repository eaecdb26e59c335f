import codec

fn file_of(text: Str) -> Delivery { Delivery(copy text.bytes) }

test "a file is counted in whole blocks" {
  expect file_of("a").block_count() == 1
  expect file_of("a".repeat(1024)).block_count() == 1
  expect file_of("a".repeat(1025)).block_count() == 2
}

test "a file can't be empty, or have more blocks than a report has bits" {
  expect file_of("") fails BadSize {}
  expect Delivery(List.filled(8 * 1024 * 1024 + 1, u8(0))) fails BadSize {}
}

test "the digest is the file's SHA-256" {
  expect codec.hex(file_of("abc").digest).starts_with("ba7816bf8f01cfea")
}

test "one block is sent as it is, and a short one is filled out with zeros" {
  file = file_of("a".repeat(1024) + "bc")
  expect file.combine([0])[..] == "a".repeat(1024).bytes
  expect file.combine([1])[..] == ("bc" + "\0".repeat(1022)).bytes
}

test "several blocks are combined by exclusive-or" {
  file = file_of("a".repeat(1024) + "b".repeat(1024) + "d")
  expect file.combine([2, 0, 1])[..2] == [0x67, 0x03]
}
