// What a handheld says of its blocks.
import bitset { BitSet }
import ./delivery { BlockCount }

// It names either all the blocks that it holds, or all that it lacks. PROTOCOL.md calls the second
// kind a list.
pub type Report = holds(BitSet) | lacks(BitSet)

pub spec fn Report.names(self, block: Int) -> Bool {
  match self {
    :holds(named) | :lacks(named) => named.has(block)
  }
}

pub spec fn Report.confirms(self, block: Int) -> Bool {
  match self {
    :holds(held) => held.has(block)
    :lacks(lacked) => not lacked.has(block)
  }
}

// Returns the file's blocks that it doesn't confirm, or none if it names one past the end.
pub fn Report.missing(self, block_count: BlockCount) -> BitSet? {
  claim (result is none) == any block: Int { @names(block) and block >= block_count }
  claim if result is some(missing) {
    every block: Int {
      missing.has(block) == (0 <= block < block_count and not @confirms(block))
    }
  }

  match self {
    :holds(named) | :lacks(named) if named.first_from(block_count) is not none => none
    :holds(held) => held.complement(block_count)
    :lacks(lacked) => lacked
  }
}
