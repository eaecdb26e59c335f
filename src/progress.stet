// What the dispatcher sees on the server's output.
import bitset { BitSet }
import ./depot { Depot }
import ./handheld { Handheld }
import ./warnings { Warnings }

// Prints a line for each handheld that has become loaded, or stopped being so.
pub fn print_changes(depot: Depot, were_loaded: BitSet) {
  for handheld in depot.handhelds {
    if handheld.is_loaded() != were_loaded.has(handheld.id()) {
      Console.line("{describe(handheld)}; {totals(depot)}")
    }
  }
}

// Prints a line for each carrier who has become at risk, in leaving order.
pub fn print_warnings(depot: Depot, edit warnings: Warnings, now: Moment) {
  due = warnings.check(depot.handhelds, now)
  for handheld in depot.handhelds {
    if due.has(handheld.id()) { Console.line("at risk: {outlook(handheld, now)}") }
  }
}

pub fn print_file_changed() {
  Console.line("the file has changed: the old one is served until the server is restarted")
}

// Prints how everyone who isn't loaded stands, in leaving order, and then the totals.
pub fn print_outlook(depot: Depot, now: Moment) {
  for handheld in depot.handhelds {
    if not handheld.is_loaded() { Console.line(outlook(handheld, now)) }
  }

  Console.line(totals(depot))
}

// Prints who isn't loaded, and then the totals.
pub fn print_summary(depot: Depot) {
  for handheld in depot.handhelds {
    if not handheld.is_loaded() { Console.line(describe(handheld)) }
  }

  Console.line(totals(depot))
}

fn describe(handheld: Handheld) -> LogLine {
  who: LogLine = "handheld {handheld.id()} ({handheld.carrier.name})"
  if handheld.is_loaded() { return "{who} is loaded" }
  "{who} has confirmed {handheld.block_count - handheld.missing.count()} of {handheld.block_count} blocks"
}

fn outlook(handheld: Handheld, now: Moment) -> LogLine {
  minutes = max(handheld.carrier.leaves - now, 0s).round_up(1m) / 1m
  "{describe(handheld)}, {minutes} min left, {standing(handheld, now)}"
}

fn standing(handheld: Handheld, now: Moment) -> LogLine {
  match handheld.presence {
    :signed_off => "signed off"
    :unheard => "unheard"
    :checked_in if handheld.has_gone(now) => "gone"
    :checked_in if handheld.is_quiet() => "quiet"
    :checked_in => "answering"
  }
}

fn totals(depot: Depot) -> LogLine {
  loaded: LogLine = "{depot.loaded().count()} of {depot.handhelds.size} loaded"
  "{loaded}, repairs sent: {depot.repairs_sent}, transmissions saved: {depot.transmissions_saved()}"
}
