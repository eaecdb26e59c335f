// Decides when the dispatcher is warned of a carrier who may leave unloaded.
import bitset { BitSet }
import ./handheld { Handheld }
import ./roster { HandheldId }

// How many minutes before a carrier's time the warning comes.
pub type Notice = Int where 0 <= it <= 1440

pub type Warnings {
  pub readonly notice: Notice,

  // The handhelds that were at risk at the last check.
  pub readonly at_risk: BitSet = BitSet.new(),

  // Those of them whose warning hasn't been printed yet.
  pub readonly due: BitSet = BitSet.new(),
}
  claim every method { @notice == old @notice }

pub fn Warnings.new(notice: Notice) -> Warnings {
  claim result.notice == notice and result.at_risk.is_empty() and result.due.is_empty()

  Warnings { notice }
}

fn is_at_risk(handheld: Handheld, notice: Notice, now: Moment) -> Bool {
  claim result
    == (handheld.carrier.leaves.micros() <= now.micros() + notice * 60_000_000
      and any block: Int { handheld.missing.has(block) })

  handheld.carrier.leaves - now <= 1m * notice and not handheld.is_loaded()
}

// Whether the dispatcher has been warned of the handheld, and it has been at risk ever since.
pub spec fn Warnings.has_given(self, id: Int) -> Bool { @at_risk.has(id) and not @due.has(id) }

// Works out whose warnings are due. Call it after every change, or one that stops being at risk for
// just a moment won't be warned of again.
pub fn Warnings.check(edit self, handhelds: [Handheld], now: Moment) {
  claim every id: Int {
    @at_risk.has(id)
      == any handheld in handhelds { handheld.id() == id and is_at_risk(handheld, @notice, now) }
  }

  claim every id: Int {
    @due.has(id) == (@at_risk.has(id) and not (old self).has_given(id))
  }

  // Nobody's time comes with their handheld unloaded, and without a warning that's due or given.
  claim every handheld in handhelds {
    if handheld.carrier.leaves <= now and not handheld.is_loaded() {
      @due.has(handheld.id()) or (old self).has_given(handheld.id())
    }
  }

  var at_risk = BitSet.new()
  for handheld in handhelds {
    if is_at_risk(handheld, @notice, now) { at_risk.add(handheld.id()) }
  }

  // A warning falls due when the risk begins, and lapses when it ends.
  var newly_at_risk = copy at_risk
  newly_at_risk.remove_all(@at_risk)
  @due.retain_all(at_risk)
  @due.add_all(newly_at_risk)
  @at_risk = at_risk
}

pub fn Warnings.record_given(edit self, id: HandheldId) {
  claim identical(@at_risk, old @at_risk)
  claim every other: Int { @due.has(other) == ((old @due).has(other) and other != id) }

  @due.remove(id)
}
