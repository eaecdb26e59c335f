// What the server knows about one carrier's handheld.
import bitset { BitSet }
import ./delivery { BlockCount }
import ./roster { Carrier }

pub type Handheld {
  pub readonly carrier: Carrier,
  pub readonly block_count: BlockCount,
  pub readonly has_checked_in: Bool,

  // The blocks that its latest report didn't confirm.
  pub readonly missing: BitSet,

  // Those of them that haven't been sent to it since. The rest may or may not have arrived.
  pub readonly wanted: BitSet,
}
  claim every block: Int {
    if @wanted.has(block) { @missing.has(block) }
  }
  claim every block: Int {
    if @missing.has(block) { 0 <= block < @block_count }
  }

pub fn Handheld.new(take carrier: Carrier, block_count: BlockCount) -> Handheld {
  missing = BitSet.new().complement(block_count)
  Handheld { carrier, block_count, has_checked_in: false, missing, wanted: missing }
}

pub fn Handheld.id(self) -> roster.HandheldId { @carrier.handheld }

pub fn Handheld.is_loaded(self) -> Bool { @missing.is_empty() }

pub fn Handheld.is_waiting(self) -> Bool { @has_checked_in and not @is_loaded() }

// It has been sent all that it's missing, so only a report can show what's left to do.
pub fn Handheld.owes_report(self) -> Bool { @is_waiting() and @wanted.is_empty() }

// How many of these blocks it hasn't confirmed.
pub spec fn Handheld.gaps_in(self, blocks: [Size]) -> Int {
  blocks.count(block => @missing.has(block))
}

// Whether it's the same handheld as `was`, and has said nothing since.
pub spec fn Handheld.stands_as(self, was: Handheld) -> Bool {
  identical(@carrier, was.carrier)
    and identical(@missing, was.missing)
    and @has_checked_in == was.has_checked_in
}

// A report replaces the one before it, so a handheld that has lost blocks gets them again.
pub fn Handheld.record_report(edit self, held: BitSet) {
  @has_checked_in = true
  @missing = held.complement(@block_count)
  @wanted = @missing
}

// Sending a block confirms nothing. It only keeps that block from being chosen for this handheld
// again before its next report.
pub fn Handheld.record_sent(edit self, blocks: [Size]) {
  claim identical(self, Handheld { ..old self, wanted: @wanted })

  @wanted.remove_all(BitSet.of(blocks))
}
