// REPEATER_KEY=SECRET one-repair --listen HOST:PORT --roster ROSTER --file FILE [--warn MINUTES]
//
// Loads carriers' handhelds through a depot's repeater. The repeater sends one request at a time
// and gets one datagram back, so it sets the pace, and one task can own all of the state.
// SIGHUP has it check the file, and read the roster again.
must only panic explicitly

import cli
import io
import keys { Key }
import net { Reload }
import serving
import tasks
import ./delivery { Delivery }
import ./depot { Depot }
import ./link { Link }
import ./progress { Output }
import ./requests
import ./roster
import ./signing
import ./warnings { Notice }

const max_datagram_size = 1400

// A warning has to come within two seconds, even if no datagram does.
const max_idle_time = 1s

// No datagram that's sent is longer than PROTOCOL.md allows.
claim before Udp.reply(_, _, datagram) { datagram.size <= 1400 }
claim never uses Udp except [net.listen_udp, net.LocalPort.of_socket, Udp.receive, Udp.reply]

// There's one way from a datagram to the depot, so none can skip the signature or the ticket.
claim never uses Udp.reply except [serve]
claim never uses Link.respond except [serve]
claim never uses requests.answer except [Link.respond]
claim never uses Depot.next except [requests.answer]
claim never uses Depot.report except [requests.answer]
claim never uses Depot.sign_off except [requests.answer]
claim never uses Depot.change_roster except [Depot.new, reread_roster]

// A warning counts as given only where it's written.
claim never uses warnings.Warnings.record_given except [Output.print_warnings]

// Loads carriers' handhelds through a depot's repeater.
data Options {
  listen: net.Address,  // where the repeater calls
  roster: cli.File,     // a CSV file with the columns handheld, name and leaves
  file: cli.File,       // the file that every handheld needs
  warn: Notice = 10,    // how long before a carrier's time to warn that they aren't loaded
}

Options is cli.Cli { warn as "--warn MINUTES" }

fn reread_roster(edit depot: Depot, path: Path) {
  // A good roster is taken as it was read, and a refused one changes nothing.
  claim roster.load.calls.size == 1
  claim (any roster.load returned listed {
    depot.serves(listed) and depot.carries_on_from(old depot)
  }) or (not roster.load returned _ and identical(depot, old depot))

  depot.change_roster(roster.load(path))
}

fn answer_hangup(edit depot: Depot, file: Delivery, roster_path: Path, output: Output) {
  if file.has_changed() { output.print_file_changed() }
  reread_roster(edit depot, roster_path) catch e { return Log.line("--roster: {e}") }
  output.print_outlook(depot, Clock.now())
}

fn answer_datagram(
  datagram: [u8],
  sender: net.Peer,
  socket: net.Socket,
  key: Key,
  edit link: Link,
  edit depot: Depot,
  file: Delivery,
  output: Output,
) {
  proved require depot.block_count == file.block_count()

  // A stranger gets no reply at all, and fills no log.
  verified = signing.verify(key, datagram) catch e {
    return Log.line("couldn't check a signature: {e}")
  }

  request = verified else return
  were_loaded = depot.loaded()
  reply = link.respond(edit depot, file, sender, request, Clock.now()) else return

  // A reply that can't be sent is like one that's lost, and the repeater asks again.
  if signing.sign(key, reply) is some(signed) { _ = Udp.reply(socket, sender, signed) }
  output.print_changes(depot, were_loaded)
}

// Waits for a datagram or SIGHUP, and meanwhile prints the warnings that are due.
//
// A warning may have to wait for the output's reader, so printing is a side of the race, where it
// holds nothing else up. It's the last side, which starts first, so no stream of datagrams can put
// it off. Only the first side may edit what it captures, so this one edits a copy of the output,
// and hands it back with its record of what was written.
fn warn_while_waiting(
  socket: net.Socket,
  edit datagram: List<u8>,
  hangups_seen: Int,
  depot: Depot,
  edit output: Output,
) -> (Udp.receive, Reload.wait) {
  now = Clock.now()
  output.check_risks(depot, now)
  (received, hangup, warned) = tasks.race(
    () => Udp.receive(socket, edit datagram, max_datagram_size),
    () => tasks.limit_waits(max_idle_time, () => Reload.wait(hangups_seen)),
    () => warn_until_canceled(copy output, depot, now),
  )

  output = warned
  (received, hangup)
}

fn warn_until_canceled(take output: Output, depot: Depot, now: Moment) -> Output {
  output.print_warnings(depot, now)

  // Returning would win the race, and call off the wait for a datagram.
  _ = tasks.sleep(forever)
  output
}

// Returns when the task is canceled or the socket fails.
fn serve(
  socket: net.Socket,
  key: Key,
  edit depot: Depot,
  file: Delivery,
  options: Options,
  edit output: Output,
) {
  proved require depot.block_count == file.block_count()

  // Only a request with a good signature is ever looked at.
  claim before Link.respond(_, _, _, _, request, _) {
    last signing.verify returned some(verified) and verified == request
  }

  // All that's ever sent is the signed reply to the latest request, to whoever sent that.
  claim before Link.respond(_, _, _, sender, _, _) {
    last Udp.receive returned :ok(_, peer) and peer == sender
  }

  claim before Udp.reply(_, to, datagram) {
    last Link.respond(_, _, _, sender, _, _) returned some(reply)
      and to == sender
      and last signing.sign(_, message) returned some(signed)
      and message == reply
      and datagram == signed
  }

  // Who has gone is judged by the clock.
  claim before Link.respond(_, _, _, _, _, now) { last Clock.now returned time and time == now }

  // The first ticket is 64 random bits, so a request from an earlier run is unlikely to have it.
  claim before Link.new(ticket) { last Random.bytes returned bytes and bytes.be64(0) == ticket }

  var link = Link(Random.bytes(8).load_be64(0))
  var hangups_seen = 0
  loop {
    var datagram = List<u8>()
    (received, hangup) = warn_while_waiting(socket, edit datagram, hangups_seen, depot, edit output)
    if hangup is :again(count) {
      hangups_seen = count
      answer_hangup(edit depot, file, options.roster.path(), output)

      // A datagram may have come too, and each change needs a check of its own.
      output.check_risks(depot, Clock.now())
    }

    match received {
      :ok(_, sender) =>
        answer_datagram(datagram, sender, socket, key, edit link, edit depot, file, output)
      :canceled if tasks.is_canceled() => return
      :refused | :timed_out | :canceled => {}
      :closed | :malformed => return
    }
  }
}

// The exit code is 2 if it couldn't start, and 1 if the socket failed.
fn main() -> u8 {
  // The handhelds that are served are just those of the roster's carriers.
  claim before serve(_, _, served, _, _, _) {
    last roster.load returned listed and served.serves(listed)
  }

  // From here on, a SIGHUP waits until the server is ready, and doesn't end it.
  _ = Reload.wait(-1)

  options = cli.read<Options>("one-repair") catch e { return cli.report(e) }
  key = signing.load_key() catch e { return io.report(2, "{e}") }
  carriers = roster.load(options.roster.path()) catch e { return io.report(2, "--roster: {e}") }
  file = delivery.load(options.file.path()) catch e { return io.report(2, "--file: {e}") }
  var depot = Depot(carriers, file.block_count())
  var output = Output(options.warn)

  _serving = serving.begin()
  address = options.listen
  socket = net.listen_udp(address.host, address.port) catch e { return io.report(2, "{e}") }
  port = net.LocalPort.of_socket(socket) else return io.report(1, "the socket failed")
  Console.line("listening on {address.line_with_port(port)}")

  was_told_to_stop = tasks.cancel_when(
    () => {
      serve(socket, key, edit depot, file, options, edit output)
      tasks.is_canceled()
    },
    () => { _ = Signal.wait_for_term() },
  )
  output.print_summary(depot, Clock.now())
  if was_told_to_stop { 0 } else { io.report(1, "the socket failed") }
}
