// The state of one morning's loading, and the choice of what to transmit next.
import bitset { BitSet }
import ./delivery { BlockCount }
import ./handheld { Handheld }
import ./roster { Carrier, HandheldId }

pub type Depot { pub readonly block_count: BlockCount, pub readonly handhelds: List<Handheld> }
  claim every handheld in @handhelds { handheld.block_count == @block_count }

  // The handhelds are in the order that their carriers leave.
  claim every i in 0..@handhelds.size {
    every j in i..@handhelds.size { @handhelds[i].carrier.leaves <= @handhelds[j].carrier.leaves }
  }

// A poll describes the file, and asks some of the handhelds to report.
pub type Transmission = poll(asked: BitSet)

pub table Refusal  | code: u8 {
  bad_request      | 1
  unknown_handheld | 2
  other_file       | 3
  no_such_block    | 4
}

pub fn Depot.new(carriers: [Carrier], block_count: BlockCount) -> Depot {
  claim every handheld in result.handhelds {
    every block in 0..block_count { handheld.missing.has(block) }
  }

  var handhelds = carriers.map(carrier => Handheld(carrier, block_count))
  handhelds.sort_by(handheld => handheld.carrier.leaves)
  Depot { block_count, handhelds }
}

// Records all that a handheld says it holds.
pub fn Depot.report(edit self, id: HandheldId, held: BitSet) fails Refusal {
  claim if fails { identical(self, old self) }

  // That handheld's confirmed blocks are just those that it names, and no other's change.
  claim @handhelds.size == old @handhelds.size
  claim if succeeds {
    any handheld in @handhelds {
      handheld.id() == id
        and every block in 0..@block_count { handheld.missing.has(block) != held.has(block) }
    }
  }

  claim every i, handheld in old @handhelds {
    handheld.id() == id or identical(@handhelds[i], handheld)
  }

  at = @handhelds.find_where(handheld => handheld.id() == id) else fail :unknown_handheld
  if held.first_from(@block_count) is not none { fail :no_such_block }
  @handhelds[at].record_report(held)
}

pub fn Depot.next(self) -> Transmission { :poll(@ids_where(handheld => not handheld.is_loaded())) }

pub fn Depot.loaded(self) -> BitSet { @ids_where(handheld => handheld.is_loaded()) }

fn Depot.ids_where(self, matches: fn(Handheld) -> Bool) -> BitSet {
  var ids = BitSet.new()
  for handheld in @handhelds {
    if matches(handheld) { ids.add(handheld.id()) }
  }

  ids
}
