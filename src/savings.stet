// Works out how many packets the repairs would have taken, at one block to a packet.
//
// One plain packet reaches everyone, so a block that goes to two handhelds in separate repairs is
// worth just one. It's worth another only when some handheld needs it again.
import ./delivery { BlockCount }
import ./handheld { Handheld }
import ./repair { Repair }

// How many times a block has been sent to each handheld that wanted it.
type BlockSends { times: List<Size>, worth: Size = 0 }
  // It's worth the most times that it has been sent to any one.
  claim every count in @times { count <= @worth }
  claim @worth == 0 or any count in @times { count == @worth }

pub type Ledger {
  blocks: List<BlockSends>,
  pub readonly block_count: BlockCount,
  pub readonly handheld_count: Size,
  pub readonly plain_packets: u64 = 0,
}
  claim @blocks.size == @block_count
  claim every block in @blocks { block.times.size == @handheld_count }
  claim @plain_packets == @blocks.sum(block => block.worth)
  claim every method {
    @block_count == old @block_count and @handheld_count == old @handheld_count
  }

// A handheld is named by its place in line.
pub spec fn Ledger.times_sent(self, block: Int, place: Int) -> Int {
  @blocks.get(block)?.times.get(place) else 0
}

pub fn Ledger.new(block_count: BlockCount, handheld_count: Size) -> Ledger {
  claim result.block_count == block_count and result.handheld_count == handheld_count
  claim result.plain_packets == 0
  claim every block: Int, place: Int { result.times_sent(block, place) == 0 }

  blocks = List.filled(block_count, BlockSends { times: List.filled(handheld_count, Size(0)) })
  Ledger { blocks, block_count, handheld_count }
}

// Whether it's the ledger that it `was`, with one more for each block of the repair and each of
// these handhelds that it was meant for and that wanted that block.
pub spec fn Ledger.has_added(self, sent: Repair, handhelds: [Handheld], was: Ledger) -> Bool {
  every block: Int, place: Int {
    counts = 0 <= place < handhelds.size
      and sent.meant_for.has(handhelds[place].id())
      and handhelds[place].wanted.has(block)
      and any listed in sent.blocks { listed == block }
    @times_sent(block, place) == was.times_sent(block, place) + if counts { 1 } else { 0 }
  }
}

pub fn Ledger.record(edit self, sent: Repair, handhelds: [Handheld]) {
  proved require handhelds.size == @handheld_count
  proved require every handheld in handhelds {
    handheld.block_count == @block_count
      and if sent.meant_for.has(handheld.id()) { handheld.gaps_in(sent.blocks) == 1 }
  }

  claim @has_added(sent, handhelds, old self)

  for place, handheld in handhelds {
    invariant @has_added(sent, handhelds[..place], old self)

    if sent.meant_for.has(handheld.id())
        and sent.blocks.first_where(block => handheld.wanted.has(block)) is some(block) {
      @count(block, place)
    }
  }
}

fn Ledger.count(edit self, block: Size, place: Size) {
  proved require block < @block_count and place < @handheld_count
  claim every b: Int, p: Int {
    @times_sent(b, p) == (old self).times_sent(b, p) + if b == block and p == place { 1 } else { 0 }
  }

  edit sends = @blocks[block]
  sends.times[place] += 1
  if sends.times[place] > sends.worth {
    sends.worth += 1
    @plain_packets += 1
  }
}
