// Decides when the dispatcher is warned of a carrier who may leave unloaded.
import bitset { BitSet }
import ./handheld { Handheld }

// How many minutes before a carrier's time the warning comes.
pub type Notice = Int where 0 <= it <= 1440

pub type Warnings {
  pub readonly notice: Notice,

  // The handhelds that were at risk at the last check.
  pub readonly warned: BitSet = BitSet.new(),
}
  claim every method { @notice == old @notice }

pub fn Warnings.new(notice: Notice) -> Warnings {
  claim result.notice == notice and result.warned.is_empty()

  Warnings { notice }
}

fn is_at_risk(handheld: Handheld, notice: Notice, now: Moment) -> Bool {
  claim result
    == (handheld.carrier.leaves.micros() <= now.micros() + notice * 60_000_000
      and any block: Int { handheld.missing.has(block) })

  handheld.carrier.leaves - now <= 1m * notice and not handheld.is_loaded()
}

// Returns the handhelds to warn of. Call it after every change, or one that stops being at risk for
// just a moment won't be warned of again.
pub fn Warnings.check(edit self, handhelds: [Handheld], now: Moment) -> BitSet {
  claim every id: Int {
    @warned.has(id)
      == any handheld in handhelds { handheld.id() == id and is_at_risk(handheld, @notice, now) }
  }

  claim every id: Int {
    result.has(id) == (@warned.has(id) and not (old @warned).has(id))
  }

  // Nobody's time comes with their handheld unloaded, and without a warning now or before.
  claim every handheld in handhelds {
    if handheld.carrier.leaves <= now and not handheld.is_loaded() {
      result.has(handheld.id()) or (old @warned).has(handheld.id())
    }
  }

  var at_risk = BitSet.new()
  for handheld in handhelds {
    if is_at_risk(handheld, @notice, now) { at_risk.add(handheld.id()) }
  }

  var due = copy at_risk
  due.remove_all(@warned)
  @warned = at_risk
  due
}
