// Chooses the blocks to combine in one packet.
//
// Two blocks go together only if no handheld is missing both. So each of them reaches everyone that
// it would have reached in a packet of its own, and combining never costs anybody a turn.
import bitset { BitSet }
import ./delivery { BlockCount }
import ./handheld { Handheld }

// A repair lists its blocks, and has to fit in one packet.
pub const max_combined = 64

pub data Repair { blocks: List<Size>, meant_for: BitSet } where 1 <= blocks.size <= max_combined

// `ruled_out` has every block that's missing from a handheld that the draft already helps.
type Draft { blocks: List<Size> = [], ruled_out: BitSet = BitSet.new() }

spec fn Draft.suits(self, handheld: Handheld) -> Bool {
  gaps = handheld.gaps_in(@blocks)
  gaps == 0
    or (gaps == 1 and every block: Int {
      if handheld.missing.has(block) { @ruled_out.has(block) }
    })
}

fn Draft.add(edit self, block: Size, audience: [read Handheld]) {
  proved require not @ruled_out.has(block)
  proved require every handheld in audience { @suits(handheld) }
  claim @blocks == old @blocks + [block]
  claim every handheld in audience { @suits(handheld) }
  claim every other: Int {
    if @ruled_out.has(other) and not (old @ruled_out).has(other) {
      any handheld in audience { handheld.missing.has(block) and handheld.missing.has(other) }
    }
  }

  @blocks.push(block)
  for handheld in audience {
    if handheld.missing.has(block) { @ruled_out.add_all(handheld.missing) }
  }
}

// Counts the handhelds that want each block.
fn count_demand(audience: [read Handheld], block_count: BlockCount) -> List<Int> {
  proved require every handheld in audience { handheld.block_count == block_count }
  claim result.size == block_count

  var demand = List.filled(block_count, 0)
  for handheld in audience {
    for block in handheld.wanted.iter() { demand[block] += 1 }
  }

  demand
}

fn most_wanted(blocks: BitSet, demand: [Int]) -> Size? {
  proved require every block: Int {
    if blocks.has(block) { block < demand.size }
  }

  claim if result is some(block) { blocks.has(block) } else { blocks.is_empty() }

  blocks.list().max_by(block => demand[block])
}

// Chooses the block for the first carrier to leave. If their handheld is quiet and wants nothing,
// it still gets a block that it's missing, and where possible that's one for the next in line.
fn opening_block(first: Handheld, audience: [read Handheld], demand: [Int]) -> Size? {
  proved require first.block_count == demand.size
  proved require audience.size > 0 and identical(audience[0], first)
  claim if result is some(block) { first.missing.has(block) }
  claim if not first.wanted.is_empty() { result is some(block) and first.wanted.has(block) }
  claim if first.is_waiting()
      and first.wanted.is_empty()
      and audience.size > 1
      and not audience[1].wanted.is_empty() {
    result is some(block)
      and (audience[1].wanted.has(block) or not first.missing.has_any(audience[1].wanted))
  }

  next_in_line = try audience.first_where(handheld => not handheld.wanted.is_empty())
  var shared = copy first.missing
  shared.retain_all(next_in_line.wanted)
  most_wanted(shared, demand) else most_wanted(first.missing, demand)
}

fn Draft.recipients(self, audience: [read Handheld]) -> BitSet {
  claim every id: Int {
    result.has(id)
      == any handheld in audience { handheld.id() == id and handheld.gaps_in(@blocks) > 0 }
  }

  var ids = BitSet.new()
  for at, handheld in audience {
    invariant every id: Int {
      ids.has(id) == any done in audience[..at] { done.id() == id and done.gaps_in(@blocks) > 0 }
    }

    if @blocks.count(block => handheld.missing.has(block)) > 0 { ids.add(handheld.id()) }
  }

  ids
}

// Whether the first is waiting, and has others behind it who want all that they're missing.
pub spec fn are_ready_behind_first(audience: [read Handheld]) -> Bool {
  audience.size > 1
    and audience[0].is_waiting()
    and every at in 1..audience.size { audience[at].is_waiting() and audience[at].is_up_to_date() }
}

spec fn Draft.has_wanted_block(self, audience: [read Handheld]) -> Bool {
  any block in @blocks {
    any handheld in audience { handheld.wanted.has(block) }
  }
}

// Whether a handheld that these blocks help is missing that block too.
pub spec fn is_in_the_way(block: Int, blocks: [Size], audience: [read Handheld]) -> Bool {
  any handheld in audience { handheld.gaps_in(blocks) > 0 and handheld.missing.has(block) }
}

// Plans a repair for the handhelds that are waiting, which are listed in the order that they leave.
// Returns none if it finds nothing new to send before more reports come in.
pub fn plan(audience: [read Handheld], block_count: BlockCount) -> Repair? {
  proved require every handheld in audience { handheld.block_count == block_count }
  claim if result is some(repair) {
    every block in repair.blocks { block < block_count }
  }

  // It's meant for just the handhelds that have confirmed all but one of its blocks.
  claim if result is some(repair) {
    every id: Int {
      repair.meant_for.has(id)
        == any handheld in audience { handheld.id() == id and handheld.gaps_in(repair.blocks) == 1 }
    }
  }

  // The first is one of those, and nobody is missing more than one.
  claim if result is some(repair) {
    audience.size > 0 and audience[0].gaps_in(repair.blocks) == 1
  }

  claim if result is some(repair) {
    every handheld in audience { handheld.gaps_in(repair.blocks) <= 1 }
  }

  // It has a block that's wanted by a handheld that it's meant for.
  claim if result is some(repair) {
    any handheld in audience {
      handheld.gaps_in(repair.blocks) == 1
        and any block in repair.blocks { handheld.wanted.has(block) }
    }
  }

  // Unless it's full, no wanted block could be added without spoiling it for somebody.
  claim if result is some(repair) and repair.blocks.size < max_combined {
    every handheld in audience {
      every block: Int {
        if handheld.wanted.has(block) { is_in_the_way(block, repair.blocks, audience) }
      }
    }
  }

  // There is a repair if the first wants anything, or is waiting ahead of others who are ready.
  claim if audience.size > 0 and not audience[0].wanted.is_empty() { result is not none }
  claim if are_ready_behind_first(audience) { result is not none }

  first = try audience.first()
  demand = count_demand(audience, block_count)
  var draft = Draft {}
  draft.add(try opening_block(first, audience, demand), audience)

  // Those who leave sooner choose first, while there's more left to choose from.
  for at, handheld in audience {
    invariant 1 <= draft.blocks.size <= max_combined and first.gaps_in(draft.blocks) >= 1

    // Nobody is ever missing two of the draft's blocks.
    invariant every other in audience { draft.suits(other) }

    // Until it has a block that's wanted, nothing keeps the second in line from choosing one.
    invariant if not first.wanted.is_empty() { draft.has_wanted_block(audience) }
    invariant if are_ready_behind_first(audience) {
      draft.has_wanted_block(audience)
        or (at <= 1 and draft.blocks.size == 1 and not draft.ruled_out.has_any(audience[1].wanted))
    }

    // Nothing is ruled out without a reason, and whoever has had a turn has nothing left to choose.
    invariant every block: Int {
      if draft.ruled_out.has(block) { is_in_the_way(block, draft.blocks, audience) }
    }

    invariant every done in audience[..at] {
      every block: Int {
        if done.wanted.has(block) { is_in_the_way(block, draft.blocks, audience) }
      }
    }

    if draft.blocks.size == max_combined { break }
    var choices = copy handheld.wanted
    choices.remove_all(draft.ruled_out)
    if most_wanted(choices, demand) is some(block) { draft.add(block, audience) }
  }

  if not draft.blocks.any(block => audience.any(handheld => handheld.wanted.has(block))) {
    return none
  }

  Repair { blocks: draft.blocks, meant_for: draft.recipients(audience) }
}
