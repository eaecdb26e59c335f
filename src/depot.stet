// The state of one morning's loading: who's on the roster, what each handheld has reported, and the
// totals.
part transmission

import bitset { BitSet }
import ./delivery { BlockCount }
import ./handheld { Handheld, is_in_leaving_order }
import ./report { Report }
import ./roster { Carrier, HandheldId }
import ./savings { Ledger }
import ./schedule { Schedule }

pub type Depot {
  pub readonly block_count: BlockCount,
  pub readonly handhelds: List<Handheld>,
  pub readonly repairs_sent: u64 = 0,
  pub readonly ledger: Ledger,
  schedule: Schedule = Schedule(),
}
  claim every handheld in @handhelds { handheld.block_count == @block_count }
  claim @ledger.block_count == @block_count
  claim every method { @block_count == old @block_count }

  // A number names one handheld at most.
  claim @handhelds.all_distinct(handheld => handheld.id())

  // The handhelds are in the order that their carriers leave.
  claim is_in_leaving_order(@handhelds)

pub table Refusal  | code: u8 {
  bad_request      | 1
  unknown_handheld | 2
  other_file       | 3
  no_such_block    | 4
}

// Whether it has a handheld for each of these carriers, and no other.
pub spec fn Depot.serves(self, carriers: [Carrier]) -> Bool {
  is_permutation(@handhelds.map(handheld => handheld.carrier), carriers)
}

pub fn Depot.new(carriers: [Carrier], block_count: BlockCount) -> Depot {
  proved require roster.has_each_number_once(carriers)
  claim result.serves(carriers)
  claim result.repairs_sent == 0 and result.ledger.plain_packets == 0
  claim every block: Int, id: Int { result.ledger.times_sent(block, id) == 0 }
  claim result.block_count == block_count
  claim every handheld in result.handhelds { handheld.is_new() }

  var depot = Depot { block_count, handhelds: [], ledger: Ledger(block_count) }
  depot.change_roster(carriers)
  depot
}

// Whether the totals are as they were `before`, and so is all that's known of each handheld that
// stayed on the roster, and any other has started afresh.
pub spec fn Depot.carries_on_from(self, before: Depot) -> Bool {
  @repairs_sent == before.repairs_sent
    and identical(@ledger, before.ledger)
    and identical(@schedule.served_since_roll_call, before.schedule.served_since_roll_call)
    and every handheld in @handhelds {
      (before.lists(handheld.id()) or handheld.is_new()) and every was in before.handhelds {
        if was.id() == handheld.id() { handheld.has_record_of(was) }
      }
    }
}

// Serves just these carriers from now on.
pub fn Depot.change_roster(edit self, carriers: [Carrier]) {
  proved require roster.has_each_number_once(carriers)
  claim @serves(carriers) and @carries_on_from(old self)

  // A number that's added calls for a roll call. Otherwise the polls come as they would have.
  claim @schedule.repairs_since_poll == old @schedule.repairs_since_poll
  claim if every carrier in carriers { (old self).lists(carrier.handheld) } {
    identical(@schedule, old @schedule)
  } else {
    @schedule.has_newcomer
  }

  if carriers.any(carrier => @handheld_with(carrier.handheld) is none) {
    @schedule.record_newcomer()
  }

  var handhelds = carriers.map(carrier => @handheld_for(carrier))
  spec unsorted = handhelds
  prove identical(unsorted.map(handheld => handheld.carrier), carriers)
  handhelds.sort_by(handheld => handheld.carrier.leaves)
  @handhelds = handhelds
}

fn Depot.handheld_with(self, id: HandheldId) -> read Handheld? {
  @handhelds.first_where(handheld => handheld.id() == id)
}

fn Depot.handheld_for(self, carrier: Carrier) -> Handheld {
  known = @handheld_with(carrier.handheld) else return Handheld(carrier, @block_count)
  known.reassigned_to(carrier)
}

// How many more packets the repairs would have taken, at one block to a packet.
pub fn Depot.transmissions_saved(self) -> u64 {
  claim result == max(Int(0), @ledger.plain_packets - @repairs_sent)

  @ledger.plain_packets.saturating_sub(@repairs_sent)
}

// How many fewer packets the repairs would have taken, at one block to a packet.
pub fn Depot.extra_repairs(self) -> u64 {
  // The two figures hide nothing between them, and one of them is always 0.
  claim @ledger.plain_packets + result == @repairs_sent + @transmissions_saved()
  claim result == 0 or @transmissions_saved() == 0

  @repairs_sent.saturating_sub(@ledger.plain_packets)
}

pub spec fn Depot.lists(self, id: Int) -> Bool {
  any handheld in @handhelds { handheld.id() == id }
}

// Whether all is as it `was`, apart from the handheld with this number.
pub spec fn Depot.differs_only_at(self, was: Depot, id: Int) -> Bool {
  @block_count == was.block_count
    and @repairs_sent == was.repairs_sent
    and identical(@ledger, was.ledger)
    and identical(@schedule, was.schedule)
    and @handhelds.size == was.handhelds.size
    and every i, before in was.handhelds {
      identical(@handhelds[i].carrier, before.carrier)
        and (before.id() == id or identical(@handhelds[i], before))
    }
}

// Records what a handheld says of its blocks, in place of what it said before.
pub fn Depot.report(edit self, id: HandheldId, report: Report) fails Refusal {
  // It's accepted unless the handheld or one of the blocks doesn't exist.
  claim if not (old self).lists(id) {
    fails :unknown_handheld
  } else if any block: Int { report.names(block) and block >= @block_count } {
    fails :no_such_block
  } else {
    succeeds
  }

  claim if fails { identical(self, old self) }

  // That handheld's confirmed blocks are just those that the report confirms, and no other's
  // change.
  claim @differs_only_at(old self, id)
  claim every handheld in @handhelds {
    if succeeds and handheld.id() == id {
      handheld.has_just_reported()
        and every block in 0..@block_count { handheld.missing.has(block) != report.confirms(block) }
    }
  }

  at = @position_of(id)
  @handhelds[at].record_report(report.missing(@block_count) else fail :no_such_block)
}

// Stops planning for a handheld that has left or been switched off, until it reports again.
pub fn Depot.sign_off(edit self, id: HandheldId) fails Refusal {
  claim if (old self).lists(id) { succeeds } else { fails :unknown_handheld }
  claim if fails { identical(self, old self) }
  claim @differs_only_at(old self, id)
  claim every i, was in old @handhelds {
    if was.id() == id { @handhelds[i].is_signed_off_from(was) }
  }

  @handhelds[@position_of(id)].sign_off()
}

fn Depot.position_of(self, id: HandheldId) -> Size fails Refusal {
  @handhelds.find_where(handheld => handheld.id() == id) else fail :unknown_handheld
}

// A handheld is loaded when it has confirmed every block.
pub spec fn Depot.has_loaded(self, id: Int) -> Bool {
  any handheld in @handhelds {
    handheld.id() == id and every block in 0..@block_count { not handheld.missing.has(block) }
  }
}

pub fn Depot.loaded(self) -> BitSet {
  claim every id: Int { result.has(id) == @has_loaded(id) }

  @ids_where(handheld => handheld.is_loaded())
}

fn Depot.ids_where(self, matches: fn(Handheld) -> Bool) -> BitSet {
  claim every id: Int {
    result.has(id) == any handheld in @handhelds { handheld.id() == id and matches(handheld) }
  }

  var ids = BitSet.new()
  for handheld in @handhelds {
    if matches(handheld) { ids.add(handheld.id()) }
  }

  ids
}
