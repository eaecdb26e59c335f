// What the dispatcher sees on the server's output.
import bitset { BitSet }
import ./depot { Depot }
import ./handheld { Handheld }

// Prints a line for each handheld that has become loaded, or stopped being so.
pub fn print_changes(depot: Depot, were_loaded: BitSet) {
  for handheld in depot.handhelds {
    if handheld.is_loaded() != were_loaded.has(handheld.id()) {
      Console.line("{describe(handheld)}; {totals(depot)}")
    }
  }
}

// Prints who isn't loaded, and then the totals.
pub fn print_summary(depot: Depot) {
  for handheld in depot.handhelds {
    if not handheld.is_loaded() { Console.line(describe(handheld)) }
  }

  Console.line(totals(depot))
}

fn describe(handheld: Handheld) -> LogLine {
  who: LogLine = "handheld {handheld.id()} ({handheld.carrier.name})"
  if handheld.is_loaded() { return "{who} is loaded" }
  "{who} has confirmed {handheld.block_count - handheld.missing.count()} of {handheld.block_count} blocks"
}

fn totals(depot: Depot) -> LogLine {
  loaded: LogLine = "{depot.loaded().count()} of {depot.handhelds.size} loaded"
  "{loaded}, repairs sent: {depot.repairs_sent}, transmissions saved: {depot.transmissions_saved()}"
}
