// What the dispatcher sees on the server's output.
import bitset { BitSet }
import ./depot { Depot }
import ./handheld { Handheld }
import ./warnings { Notice, Warnings }

// A terminal or a socket can fill up partway through a warning. The rest gets this long to follow,
// even if a request is waiting.
const ms_to_finish_a_line = 50

// Console drops the lines that aren't read in time, and doesn't say which. So a warning is written
// directly, and stays due until that works.
pub type Output {
  warnings: Warnings,

  // The rest of a warning that the output had no room for.
  unfinished: List<u8> = [],
}

pub fn Output.new(notice: Notice) -> Output { Output { warnings: Warnings(notice) } }

pub fn Output.check_risks(edit self, depot: Depot, now: Moment) {
  @warnings.check(depot.handhelds, now)
}

// Prints the warnings that are due, in leaving order. It waits for the reader until it's canceled,
// and leaves what it couldn't print for the next call.
pub fn Output.print_warnings(edit self, depot: Depot, now: Moment) {
  claim before Warnings.record_given(_, _) {
    last Stdout.write_unbuffered returned (:done | :torn(_))
  }

  if not @unfinished.is_empty() { @unfinished = write_some(@unfinished) else return }
  for handheld in depot.handhelds {
    if not @warnings.due.has(handheld.id()) { continue }
    if not @unfinished.is_empty() { return }
    @unfinished = write_some(concat([warning(handheld, now).unquoted(), "\n"])) else return
    @warnings.record_given(handheld.id())
  }
}

// Returns the bytes that are still to be written, or none if it couldn't write any.
fn write_some(bytes: [u8]) -> List<u8>? {
  match Stdout.write_unbuffered(bytes, ms_to_finish_a_line) {
    :done => []
    :torn(written) => bytes[written..]
    :failed(_) | :canceled | :timed_out | :malformed => none
  }
}

// A line that would land in the middle of a warning is dropped, as the output isn't being read.
fn Output.print(self, line: LogLine) {
  if @unfinished.is_empty() { Console.line(line) }
}

// Prints a line for each handheld that has become loaded, or stopped being so.
pub fn Output.print_changes(self, depot: Depot, were_loaded: BitSet) {
  for handheld in depot.handhelds {
    if handheld.is_loaded() != were_loaded.has(handheld.id()) {
      @print("{describe(handheld)}; {totals(depot)}")
    }
  }
}

pub fn Output.print_file_changed(self) {
  @print("the file has changed: the old one is served until the server is restarted")
}

// Prints how everyone who isn't loaded stands, in leaving order, and then the totals.
pub fn Output.print_outlook(self, depot: Depot, now: Moment) {
  for handheld in depot.handhelds {
    if not handheld.is_loaded() { @print(outlook(handheld, now)) }
  }

  @print(totals(depot))
}

// Gives the warnings a last try, and prints who isn't loaded, and then the totals.
pub fn Output.print_summary(take self, depot: Depot, now: Moment) {
  @queue_warnings(depot, now)
  for handheld in depot.handhelds {
    if not handheld.is_loaded() { @print(describe(handheld)) }
  }

  @print(totals(depot))
}

// A stop can't use print_warnings, which would wait for the reader with nothing to cancel it. And
// there's no later try to keep a warning for. So they go in Console's queue, whose wait is limited,
// and the rest of an unfinished one goes first, so that other lines can follow it.
fn Output.queue_warnings(edit self, depot: Depot, now: Moment) {
  Stdout.write(@unfinished)
  @unfinished.clear()
  for handheld in depot.handhelds {
    if @warnings.due.has(handheld.id()) { @print(warning(handheld, now)) }
  }
}

fn describe(handheld: Handheld) -> LogLine {
  who: LogLine = "handheld {handheld.id()} ({handheld.carrier.name})"
  if handheld.is_loaded() { return "{who} is loaded" }
  "{who} has confirmed {handheld.block_count - handheld.missing.count()} of {handheld.block_count} blocks"
}

fn outlook(handheld: Handheld, now: Moment) -> LogLine {
  minutes = max(handheld.carrier.leaves - now, 0s).round_up(1m) / 1m
  "{describe(handheld)}, {minutes} min left, {standing(handheld, now)}"
}

fn warning(handheld: Handheld, now: Moment) -> LogLine { "at risk: {outlook(handheld, now)}" }

fn standing(handheld: Handheld, now: Moment) -> LogLine {
  match handheld.presence {
    :signed_off => "signed off"
    :unheard => "unheard"
    :checked_in if handheld.has_gone(now) => "gone"
    :checked_in if handheld.is_quiet() => "quiet"
    :checked_in => "answering"
  }
}

fn totals(depot: Depot) -> LogLine {
  loaded: LogLine = "{depot.loaded().count()} of {depot.handhelds.size} loaded"
  saved: LogLine = "transmissions saved: {depot.transmissions_saved()}"
  var line: LogLine = "{loaded}, repairs sent: {depot.repairs_sent}, {saved}"
  if depot.extra_repairs() > 0 { line.add(", extra repairs: {depot.extra_repairs()}") }
  line
}
