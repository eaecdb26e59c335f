// What SIGHUP says, and what's served, once the file has changed.
import server/scenarios { main_host, read_file_bytes, remove_file, write_file }
import ./harness { ann, ask, bo, cy, next_packet, with_morning }

with scenarios

const file_has_changed = "the file has changed: the old one is served until the server is restarted"

test "each SIGHUP says that the file has changed, until its first bytes are saved again" {
  with_morning([ann, bo], morning => {
    first_poll = ask("N")
    for id in [1, 2] { morning.report_missing(id, []) }

    first_bytes = read_file_bytes("addresses") else panic("it's being served")
    var corrected = copy first_bytes
    corrected[1500] ^= 1
    write_file("addresses", corrected)
    totals = "2 of 2 loaded, repairs sent: 0, transmissions saved: 0"
    for _ in 0..2 {
      expect morning.change_roster([ann, bo]) == [file_has_changed, totals]
    }

    expect ask("N") == first_poll[..37]
    write_file("addresses", first_bytes)
    expect morning.change_roster([ann, bo]) == [totals]
  })
}

test "the file that was read at the start is still served after SIGHUP" {
  with_morning([ann, bo, cy], morning => {
    expect next_packet() == "poll [1, 2, 3]"
    morning.report_missing(1, [0])
    remove_file("addresses")
    lines = morning.change_roster([ann, bo, cy])
    expect lines.size == 5 and lines[0] == file_has_changed
    expect ask("N").starts_with(concat(["x", morning.tag]))
  })
}

test "a missing file is told of though the roster is refused, and is still served" {
  with_morning([ann], morning => {
    expect next_packet() == "poll [1]"
    remove_file("addresses")
    expect morning.change_roster([]) == [file_has_changed]
    expect morning.since.was_logged("--roster: it lists no carriers")
    morning.report_missing(1, [0])
    expect ask("N") == concat(["x", morning.tag, [1, 0, 0], [u8(7); 1024], [0b10]])
  })
}

test "a file that can't be read has changed" {
  with_morning([ann], morning => {
    main_host().edit_disk(disk => disk.denied.push("addresses"))
    expect morning.change_roster([ann])[0] == file_has_changed
  })
}

type FileEdit =
  | nothing
  | saves_first_bytes
  | flips(at: u16, bit: u8)
  | cuts_to(size: u16)
  | appends(zeros: u8)
  | removes

type FileEdits = List<(FileEdit, Bool)> where it.size <= 8

test "whatever is done to the file, SIGHUP says so just when it isn't what's being served" (
  edits: FileEdits,
) {
  with_morning([ann], morning => {
    first_poll = ask("N")
    served = read_file_bytes("addresses") else panic("it's being served")
    for (file_edit, is_roster_refused) in edits {
      var bytes = read_file_bytes("addresses") else copy served
      match file_edit {
        :nothing | :removes => {}
        :saves_first_bytes => bytes = copy served
        :flips(at, bit) => if at < bytes.size { bytes[at] ^= u8(1) << (bit % 8) }
        :cuts_to(size) => bytes.truncate(size)
        :appends(zeros) => bytes.grow_by(zeros, 0)
      }

      if file_edit is not :nothing { write_file("addresses", bytes) }
      if file_edit is :removes { remove_file("addresses") }

      var expected = List<Text>()
      if read_file_bytes("addresses") != served { expected.push(file_has_changed) }
      if not is_roster_refused {
        expected.push("handheld 1 (Ann) has confirmed 0 of 2 blocks, 60 min left, unheard")
        expected.push("0 of 1 loaded, repairs sent: 0, transmissions saved: 0")
      }

      expect morning.change_roster(if is_roster_refused { [] } else { [ann] }) == expected
      expect ask("N") == first_poll
    }
  })
}
