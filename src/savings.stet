// Works out how many packets the repairs would have taken, at one block to a packet.
//
// One plain packet reaches everyone, so a block that goes to two handhelds in separate repairs is
// worth just one. It's worth another only when some handheld needs it again.
import ./delivery { BlockCount }
import ./handheld { Handheld }
import ./repair { Repair }
import ./roster { HandheldId }

pub type Ledger {
  // For each number, on the roster or not, how many times it has been sent each block that it
  // wanted. A number that has been sent nothing has an empty list, which takes no memory.
  sends: List<List<Size>>,
  worths: List<Size>,
  pub readonly block_count: BlockCount,
  pub readonly plain_packets: u64 = 0,
}
  claim @sends.size == roster.number_count and @worths.size == @block_count
  claim @plain_packets == @worths.sum()
  claim every method { @block_count == old @block_count }

  // A block is worth the most times that it has been sent to any one number.
  claim every block, worth in @worths {
    (every times in @sends { (times.get(block) else 0) <= worth })
      and (worth == 0 or any times in @sends { times.get(block) == worth })
  }

pub spec fn Ledger.times_sent(self, block: Int, id: Int) -> Int {
  @sends.get(id)?.get(block) else 0
}

pub fn Ledger.new(block_count: BlockCount) -> Ledger {
  claim result.block_count == block_count and result.plain_packets == 0
  claim every block: Int, id: Int { result.times_sent(block, id) == 0 }

  sends = List.filled(roster.number_count, List<Size>())
  Ledger { sends, worths: List.filled(block_count, Size(0)), block_count }
}

// Whether it's the ledger that it `was`, with one more for each block of the repair and each of
// these handhelds that it was meant for and that wanted that block.
pub spec fn Ledger.has_added(self, sent: Repair, handhelds: [Handheld], was: Ledger) -> Bool {
  every block: Int, id: Int {
    counts = sent.meant_for.has(id)
      and (any handheld in handhelds { handheld.id() == id and handheld.wanted.has(block) })
      and any listed in sent.blocks { listed == block }
    @times_sent(block, id) == was.times_sent(block, id) + if counts { 1 } else { 0 }
  }
}

pub fn Ledger.record(edit self, sent: Repair, handhelds: [Handheld]) {
  proved require handhelds.all_distinct(handheld => handheld.id())
  proved require every handheld in handhelds {
    handheld.block_count == @block_count
      and if sent.meant_for.has(handheld.id()) { handheld.gaps_in(sent.blocks) == 1 }
  }

  claim @has_added(sent, handhelds, old self)

  for done, handheld in handhelds {
    invariant @has_added(sent, handhelds[..done], old self)

    if sent.meant_for.has(handheld.id())
        and sent.blocks.first_where(block => handheld.wanted.has(block)) is some(block) {
      @count(block, handheld.id())
    }
  }
}

fn Ledger.count(edit self, block: Size, id: HandheldId) {
  proved require block < @block_count
  claim every b: Int, n: Int {
    @times_sent(b, n) == (old self).times_sent(b, n) + if b == block and n == id { 1 } else { 0 }
  }

  edit times = @sends[id]
  times.grow_to(@block_count, 0)
  times[block] += 1
  if times[block] > @worths[block] {
    @worths[block] += 1
    @plain_packets += 1
  }
}
