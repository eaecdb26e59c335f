// Runs the real main on a simulated network and clock, and plays the repeater and the dispatcher.
// The messages are written from PROTOCOL.md, and use none of the server's code.
import bitset { BitSet }
import sha256
import server/scenarios {
  Checkpoint, CommandResult, checkpoint, reload_config, run_command, start, udp_connect_to, wait,
  write_bytes, write_file,
}
import ../main

// A handheld's number, its carrier's name, and how long after the start they leave.
pub type Route = (Int, Text, Duration)

pub const ann: Route = (1, "Ann", 1h)
pub const bo: Route = (2, "Bo", 2h)
pub const cy: Route = (3, "Cy", 3h)

pub const secret = "the depot's own secret"

// Every byte of it is 7.
pub fn file_of(block_count: Size) -> List<u8> { List.filled(1024 * block_count, u8(7)) }

// Three blocks, of which the last is short.
pub const addresses: Text = "a".repeat(1024) + "b".repeat(1024) + "dd"
pub const digest: [u8; 32] = sha256.sha256(addresses)

// A poll that describes those addresses.
pub fn poll(asked: [u8]) -> List<u8> { concat(["p", digest, [0, 0, 8, 2], asked]) }

pub data Morning { start: Moment, block_count: Size, tag: List<u8>, since: Checkpoint }

// Saves the file, and a roster whose times count from now, but doesn't start the server.
pub fn before_start(
  routes: [Route],
  file: [u8] = file_of(2),
  key: Str = secret,
  scenario: fn(Morning),
) {
  scenarios.run(main.main, autostart: false, settings: ["REPEATER_KEY={key}"], () => {
    morning = Morning {
      start: Moment.from_ms(checkpoint().at),
      block_count: file.size.ceil_div(1024),
      tag: sha256.sha256(file)[..8],
      since: checkpoint(),
    }

    write_file("addresses", file)
    write_file("roster.csv", morning.roster_of(routes))
    scenario(morning)
  })
}

// Runs the scenario against a server that has just started.
pub fn with_morning(
  routes: [Route],
  file: [u8] = file_of(2),
  options: [Text] = [],
  scenario: fn(Morning),
) {
  before_start(routes, file, morning => {
    start_server(options)
    scenario(morning)
  })
}

fn arguments(options: [Text], port: Int = 8090) -> List<Text> {
  ["--listen", "127.0.0.1:{port}", "--roster", "roster.csv", "--file", "addresses"] + options
}

pub fn start_server(options: [Text] = []) {
  start(arguments(options))
  udp_connect_to("repeater", 8090)
}

// Runs a server that's expected to end by itself.
pub fn run_to_exit(options: [Text] = [], port: Int = 8090) -> CommandResult {
  run_command(arguments(options, port).join(" "))
}

pub fn Morning.roster_of(self, routes: [Route]) -> Text {
  rows = routes.map(((id, name, after)) => "{id},{name},{@start + after}\n")
  "handheld,name,leaves\n" + rows.join("")
}

// Sends SIGHUP, and returns what the server prints.
pub fn hang_up() -> List<Text> {
  since = checkpoint()
  reload_config([])
  wait(10ms)
  since.output().lines().map(line => copy line)
}

pub fn Morning.change_roster(self, routes: [Route]) -> List<Text> {
  write_file("roster.csv", @roster_of(routes))
  hang_up()
}

pub data Answer { next_ticket: u64, message: List<u8> }

pub fn signed(bytes: [u8], key: Str = secret) -> List<u8> {
  concat([bytes, sha256.hmac_bytes(key, bytes)])
}

pub fn request(ticket: u64, message: [u8], key: Str = secret) -> List<u8> {
  signed(concat(["Q", ticket.be_bytes(), message]), key)
}

// Returns the datagram that comes back, which is empty if there's none.
pub fn send(client: Str, datagram: [u8], patience: Duration = 100ms) -> List<u8> {
  write_bytes(client, datagram, patience).bytes()
}

pub fn ask_with(
  ticket: u64,
  message: [u8],
  client: Str = "repeater",
  patience: Duration = 100ms,
) -> Answer {
  reply = send(client, request(ticket, message), patience)
  expect reply.starts_with(concat(["A", ticket.be_bytes()]))
  unsigned = reply[..reply.size - 32]
  expect reply == signed(unsigned)
  Answer { next_ticket: reply.load_be64(9), message: unsigned[17..] }
}

pub fn current_ticket() -> u64 {
  answer = ask_with(12345, "S")
  expect answer.message == "t"
  answer.next_ticket
}

pub fn ask(message: [u8]) -> List<u8> { ask_with(current_ticket(), message).message }

pub fn Morning.report_of(self, id: Int, lacked: [Size]) -> List<u8> {
  var held = List.filled(@block_count.ceil_div(8), u8(0))
  for block in BitSet.of(lacked).complement(@block_count).iter() {
    held[block / 8] |= u8(1) << (block % 8)
  }

  concat(["R", u16(id).be_bytes(), @tag, held])
}

pub fn Morning.list_of(self, id: Int, lacked: [Size]) -> List<u8> {
  concat(["L", u16(id).be_bytes(), @tag, lacked.flat_map(block => copy u16(block).be_bytes()[..])])
}

pub fn Morning.report_missing(self, id: Int, lacked: [Size]) {
  expect ask(@report_of(id, lacked)) == "k"
}

pub fn Morning.list(self, id: Int, lacked: [Size]) { expect ask(@list_of(id, lacked)) == "k" }

pub fn status(repairs: u64, saved: u64, loaded: [u8]) -> List<u8> {
  concat(["s", repairs.be_bytes(), saved.be_bytes(), loaded])
}

type Packet = poll(asked: List<Size>) | repair(blocks: List<Size>, meant_for: List<Size>)

fn numbers_in(set: [u8]) -> List<Size> {
  BitSet.of_words(set.chunks(8).map(chunk => chunk.load_le64_padded())).list()
}

fn parse_packet(bytes: [u8]) -> Packet {
  if bytes[0] == 'p' { return :poll(numbers_in(bytes[37..])) }
  payload_at = 10 + 2 * Int(bytes[9])
  blocks = bytes[10..payload_at].chunks(2).map(pair => Size(pair.load_be16(0)))
  :repair(blocks, numbers_in(bytes[payload_at + 1024..]))
}

// Says who a poll asks, or which blocks a repair has and who it's meant for.
pub fn describe(packet: [u8]) -> Text {
  match parse_packet(packet) {
    :poll(asked) => "poll {asked}"
    :repair(blocks, meant_for) => "{blocks} for {meant_for}"
  }
}

pub fn next_packet() -> Text { describe(ask("N")) }

// Loads handhelds 1, 2 and so on, which lack these blocks, on a clear radio. Every repair has to
// give a block to the first of them that lacks any.
pub fn load_all(take gaps: List<List<Size>>, answer_poll: fn(Int, [Size])) {
  for at, lacked in gaps { answer_poll(at + 1, lacked) }

  loop {
    match parse_packet(ask("N")) {
      :poll(asked) => {
        if asked.is_empty() { return }
        for id in asked { answer_poll(id, gaps[id - 1]) }
      }
      :repair(blocks, _) => {
        first = gaps.first_where(lacked => not lacked.is_empty()) else panic("nobody needs it")
        expect blocks.count(block => first.has(block)) == 1
        for edit lacked in gaps {
          [lost] = blocks.filter(block => lacked.has(block))[..] else continue
          lacked.retain(block => block != lost)
        }
      }
    }
  }
}
