// What the server knows about one carrier's handheld.
import bitset { BitSet }
import ./delivery { BlockCount }
import ./roster { Carrier }

pub type Handheld {
  pub readonly carrier: Carrier,
  pub readonly has_checked_in: Bool,

  // The blocks that its latest report didn't confirm.
  pub readonly missing: BitSet,
}

pub fn Handheld.new(take carrier: Carrier, block_count: BlockCount) -> Handheld {
  Handheld { carrier, has_checked_in: false, missing: BitSet.new().complement(block_count) }
}

pub fn Handheld.id(self) -> roster.HandheldId { @carrier.handheld }

pub fn Handheld.is_loaded(self) -> Bool { @missing.is_empty() }

// A report replaces the one before it, so a handheld that has lost blocks gets them again.
pub fn Handheld.record_report(edit self, held: BitSet, block_count: BlockCount) {
  @has_checked_in = true
  @missing = held.complement(block_count)
}
