// Chooses the blocks to combine in one packet.
//
// Handhelds take turns in the order that their carriers leave. Each may add a block that spoils the
// repair for nobody earlier, even if that leaves a later one out.
import bitset { BitSet }
import random
import ./delivery { BlockCount }
import ./handheld { Handheld }

// A repair lists its blocks, and has to fit in one packet.
pub const max_combined = 64

pub data Repair { blocks: List<Size>, meant_for: BitSet } where 1 <= blocks.size <= max_combined

type Draft {
  blocks: List<Size> = [],

  // How many of those each handheld in the audience is missing. With two, it's left out.
  gaps: List<Size>,

  // Every block that's missing from a handheld that has had its turn, and that the draft helps.
  ruled_out: BitSet = BitSet.new(),

  // The seed for choosing blocks by lot, if they are.
  lot: u32?,
}

// Whether a handheld that these blocks help is missing that block too.
pub spec fn is_in_the_way(block: Int, blocks: [Size], handhelds: [read Handheld]) -> Bool {
  any handheld in handhelds {
    handheld.gaps_in(blocks) == 1 and handheld.missing.has(block)
  }
}

spec fn Draft.counts_gaps(self, audience: [read Handheld]) -> Bool {
  @gaps.size == audience.size
    and every at, handheld in audience { @gaps[at] == handheld.gaps_in(@blocks) }
}

spec fn Draft.protects(self, earlier: [read Handheld]) -> Bool {
  every block: Int {
    @ruled_out.has(block) == is_in_the_way(block, @blocks, earlier)
  }
}

// Adds a block for the handheld whose turn it is.
fn Draft.add(edit self, block: Size, audience: [read Handheld], turn: Size) {
  proved require turn < audience.size and not @ruled_out.has(block)
  proved require @counts_gaps(audience) and @protects(audience[..turn])
  claim @blocks == old @blocks + [block]
  claim @counts_gaps(audience) and @protects(audience[..turn])

  @blocks.push(block)
  for at, handheld in audience {
    invariant @gaps.size == audience.size and every i, other in audience {
      @gaps[i] == other.gaps_in(if i < at { @blocks } else { old @blocks })
    }

    invariant every other: Int {
      @ruled_out.has(other)
        == ((old @ruled_out).has(other) or is_in_the_way(other, @blocks, audience[..min(at, turn)]))
    }

    if not handheld.missing.has(block) { continue }
    @gaps[at] += 1
    if at < turn and @gaps[at] == 1 { @ruled_out.add_all(handheld.missing) }
  }
}

// Counts the handhelds that want each block.
fn count_demand(audience: [read Handheld], block_count: BlockCount) -> List<Int> {
  proved require every handheld in audience { handheld.block_count == block_count }
  claim result.size == block_count

  var demand = List.filled(block_count, 0)
  for handheld in audience {
    for block in handheld.wanted.iter() { demand[block] += 1 }
  }

  demand
}

// Whether the draft helps no handheld after this turn that's missing the block.
spec fn Draft.leaves_nobody_out(self, block: Int, audience: [read Handheld], turn: Int) -> Bool {
  every at, later in audience {
    if at > turn and later.gaps_in(@blocks) == 1 { not later.missing.has(block) }
  }
}

// The choices that leave nobody out, or all of them if there are none.
fn Draft.harmless_if_any(self, choices: BitSet, audience: [read Handheld], turn: Size) -> BitSet {
  proved require turn < audience.size and @counts_gaps(audience)
  claim if any block: Int {
    choices.has(block) and @leaves_nobody_out(block, audience, turn)
  } {
    every block: Int {
      result.has(block) == (choices.has(block) and @leaves_nobody_out(block, audience, turn))
    }
  } else {
    identical(result, choices)
  }

  var harmless = copy choices
  for at in turn + 1..audience.size {
    invariant every block: Int {
      harmless.has(block)
        == (choices.has(block) and @leaves_nobody_out(block, audience[..at], turn))
    }

    if @gaps[at] == 1 { harmless.remove_all(audience[at].missing) }
  }

  if harmless.is_empty() { choices } else { harmless }
}

// Picks one of the choices for the handheld whose turn it is.
fn Draft.choose(
  self,
  choices: BitSet,
  audience: [read Handheld],
  turn: Size,
  demand: [Int],
) -> Size? {
  proved require turn < audience.size and @counts_gaps(audience)
  proved require every block: Int {
    if choices.has(block) { block < demand.size }
  }

  claim if result is some(block) { choices.has(block) } else { choices.is_empty() }
  claim if @lot is none and any block: Int {
    choices.has(block) and @leaves_nobody_out(block, audience, turn)
  } {
    result is some(chosen) and @leaves_nobody_out(chosen, audience, turn)
  }

  if choices.is_empty() { return none }
  if @lot is some(lot) {
    var rng = random.new(i128(lot) + turn)
    blocks = choices.list()
    return blocks[rng.below(blocks.size)]
  }

  // Demand only breaks ties, or a crowd of later handhelds could outvote an earlier one.
  best = @keeping_sooner_in(@harmless_if_any(choices, audience, turn), audience, turn)
  best.list().max_by(block => demand[block])
}

// Narrows the choices to those that keep each later handheld in, as far as the sooner ones allow.
fn Draft.keeping_sooner_in(
  self,
  take choices: BitSet,
  audience: [read Handheld],
  turn: Size,
) -> BitSet {
  proved require turn < audience.size and @counts_gaps(audience) and not choices.is_empty()
  claim not result.is_empty() and (old choices).has_all(result)

  var taken = copy @ruled_out
  taken.add_all(audience[turn].missing)
  for at in turn + 1..audience.size {
    later = audience[at]
    if @gaps[at] == 1 and not later.missing.has_all(choices) {
      choices.remove_all(later.missing)
    } else if @gaps[at] == 0 and taken.has_all(later.wanted) and later.wanted.has_any(choices) {
      // It will have nothing to add, so this block is its only way in.
      choices.retain_all(later.wanted)
    }
  }

  choices
}

// A handheld that lacks none of the draft's blocks adds one that it wants, if there's room for any.
fn Draft.take_turn(edit self, audience: [read Handheld], turn: Size, demand: [Int]) {
  proved require turn < audience.size and audience[turn].block_count == demand.size
  proved require @counts_gaps(audience) and @protects(audience[..turn])
  claim @counts_gaps(audience) and @protects(audience[..turn + 1])
  claim if has_room(audience[turn], old @blocks, audience[..turn]) {
    @blocks.last() is some(block)
      and @blocks == old @blocks + [block]
      and audience[turn].wanted.has(block)
      and not is_in_the_way(block, old @blocks, audience[..turn])
  } else {
    @blocks == old @blocks
  }

  handheld = audience[turn]
  if @gaps[turn] == 0 and @blocks.size < max_combined {
    var choices = copy handheld.wanted
    choices.remove_all(@ruled_out)
    if @choose(choices, audience, turn, demand) is some(block) { @add(block, audience, turn) }
  }

  if @gaps[turn] == 1 { @ruled_out.add_all(handheld.missing) }
}

spec fn has_room(handheld: Handheld, blocks: [Size], earlier: [read Handheld]) -> Bool {
  blocks.size < max_combined and handheld.gaps_in(blocks) == 0 and any block: Int {
    handheld.wanted.has(block) and not is_in_the_way(block, blocks, earlier)
  }
}

// The blocks that would do for the first carrier to leave. If their handheld is quiet and wants
// nothing, it still gets a block that it's missing, and where possible one for the next in line.
fn opening_choices(first: Handheld, audience: [read Handheld]) -> BitSet? {
  proved require audience.size > 0 and identical(audience[0], first)
  claim if result is some(choices) { first.missing.has_all(choices) }
  claim if not first.wanted.is_empty() {
    result is some(choices) and not choices.is_empty() and first.wanted.has_all(choices)
  }

  claim if first.is_waiting()
      and first.wanted.is_empty()
      and audience.size > 1
      and not audience[1].wanted.is_empty() {
    result is some(choices)
      and not choices.is_empty()
      and (audience[1].wanted.has_all(choices) or not first.missing.has_any(audience[1].wanted))
  }

  next_in_line = try audience.first_where(handheld => not handheld.wanted.is_empty())
  var shared = copy first.missing
  shared.retain_all(next_in_line.wanted)
  if shared.is_empty() { first.missing } else { shared }
}

fn Draft.recipients(self, audience: [read Handheld]) -> BitSet {
  proved require @counts_gaps(audience)
  claim every id: Int {
    result.has(id)
      == any handheld in audience { handheld.id() == id and handheld.gaps_in(@blocks) == 1 }
  }

  var ids = BitSet.new()
  for at, handheld in audience {
    if @gaps[at] == 1 { ids.add(handheld.id()) }
  }

  ids
}

// Whether the first is waiting, and has others behind it who want all that they're missing.
pub spec fn are_ready_behind_first(audience: [read Handheld]) -> Bool {
  audience.size > 1
    and audience[0].is_waiting()
    and every at in 1..audience.size { audience[at].is_waiting() and audience[at].is_up_to_date() }
}

// Whether one of the blocks is wanted by a handheld that they help.
pub spec fn has_wanted_block(blocks: [Size], audience: [read Handheld]) -> Bool {
  any handheld in audience {
    handheld.gaps_in(blocks) == 1 and any block in blocks { handheld.wanted.has(block) }
  }
}

// Whether the earlier handhelds are reason enough to leave this one out.
pub spec fn is_crowded_out(handheld: Handheld, blocks: [Size], earlier: [read Handheld]) -> Bool {
  (every block: Int {
    if handheld.wanted.has(block) { is_in_the_way(block, blocks, earlier) }
  })
    or any count in 0..=blocks.size {
      (count == max_combined or handheld.gaps_in(blocks[..count]) >= 2)
        and every block in blocks[..count] { is_in_the_way(block, blocks, earlier) }
    }
}

// Whether each block is there for one of these handhelds, and each of them is either helped or
// crowded out by earlier ones.
spec fn is_fair(blocks: [Size], done: [read Handheld]) -> Bool {
  (every block in blocks { is_in_the_way(block, blocks, done) }) and every at, handheld in done {
    handheld.gaps_in(blocks) == 1 or is_crowded_out(handheld, blocks, done[..at])
  }
}

// A handheld with no room has been kept out by earlier ones, since all of the blocks are theirs.
proof fn passing_is_fair(blocks: [Size], audience: [read Handheld], turn: Size) {
  require turn < audience.size and blocks.size <= max_combined
  require is_fair(blocks, audience[..turn])
  require not has_room(audience[turn], blocks, audience[..turn])
  claim is_fair(blocks, audience[..turn + 1])

  prove audience[turn].gaps_in(blocks) == 1
    or is_crowded_out(audience[turn], blocks, audience[..turn])
}

// A block that spoils the repair for nobody earlier takes away nobody's reason for being left out.
proof fn stays_crowded_out(
  handheld: Handheld,
  blocks: [Size],
  block: Size,
  earlier: [read Handheld],
) {
  require is_crowded_out(handheld, blocks, earlier) and not is_in_the_way(block, blocks, earlier)
  claim is_crowded_out(handheld, blocks + [block], earlier)

  prove every other: Int {
    if is_in_the_way(other, blocks, earlier) { is_in_the_way(other, blocks + [block], earlier) }
  }
}

proof fn adding_is_fair(blocks: [Size], block: Size, audience: [read Handheld], turn: Size) {
  require turn < audience.size and is_fair(blocks, audience[..turn])
  require audience[turn].gaps_in(blocks) == 0 and audience[turn].missing.has(block)
  require not is_in_the_way(block, blocks, audience[..turn])
  claim is_fair(blocks + [block], audience[..turn + 1])

  prove every at in 0..turn {
    if audience[at].gaps_in(blocks) != 1 {
      is_crowded_out(audience[at], blocks + [block], audience[..at])
    }
  } by {
    stays_crowded_out(audience[at], blocks, block, audience[..at])
  }

  prove every at in 0..turn {
    if audience[at].gaps_in(blocks) == 1 { audience[at].gaps_in(blocks + [block]) == 1 }
  }

  // Each block is still there for a handheld that has had its turn.
  prove every other in blocks + [block] {
    is_in_the_way(other, blocks + [block], audience[..turn + 1])
  }
}

// Plans a repair for the handhelds that are waiting, which are listed in the order that they leave.
// Returns none if it finds nothing new to send before more reports come in.
//
// With a `lot`, each handheld's block is drawn from those that would do.
pub fn plan(audience: [read Handheld], block_count: BlockCount, lot: u32? = none) -> Repair? {
  proved require every handheld in audience { handheld.block_count == block_count }
  claim if result is some(repair) {
    every block in repair.blocks { block < block_count }
  }

  // It's meant for just the handhelds that have confirmed all but one of its blocks.
  claim if result is some(repair) {
    every id: Int {
      repair.meant_for.has(id)
        == any handheld in audience { handheld.id() == id and handheld.gaps_in(repair.blocks) == 1 }
    }
  }

  // The first is one of those, and any other is left out only for the sake of earlier ones.
  claim if result is some(repair) {
    audience.size > 0 and audience[0].gaps_in(repair.blocks) == 1
  }

  claim if result is some(repair) {
    every at, handheld in audience {
      handheld.gaps_in(repair.blocks) == 1
        or is_crowded_out(handheld, repair.blocks, audience[..at])
    }
  }

  claim if result is some(repair) { has_wanted_block(repair.blocks, audience) }

  // If the first wants anything, it gets one of those blocks.
  claim if result is some(repair) and not audience[0].wanted.is_empty() {
    any block in repair.blocks { audience[0].wanted.has(block) }
  }

  // There is a repair if the first wants anything, or is waiting ahead of others who are ready.
  claim if audience.size > 0 and not audience[0].wanted.is_empty() { result is not none }
  claim if are_ready_behind_first(audience) { result is not none }

  first = try audience.first()
  demand = count_demand(audience, block_count)
  var draft = Draft { gaps: List.filled(audience.size, Size(0)), lot }
  opening = try draft.choose(try opening_choices(first, audience), audience, 0, demand)
  draft.add(opening, audience, 0)

  for turn in 0..audience.size {
    invariant 1 <= draft.blocks.size <= max_combined and first.gaps_in(draft.blocks) == 1

    // The draft's counts are right, and it rules out just what would spoil it for those before.
    invariant draft.counts_gaps(audience) and draft.protects(audience[..turn])
    invariant if turn == 0 {
      draft.blocks.size == 1
    } else {
      is_fair(draft.blocks, audience[..turn])
    }

    invariant if draft.blocks.size == 1 {
      draft.blocks == [opening]
    } else {
      has_wanted_block(draft.blocks, audience[..turn])
    }

    // Nothing keeps the second in line from adding a block, if the first's is no use to it.
    invariant if turn >= 2 and are_ready_behind_first(audience) and draft.blocks.size == 1 {
      first.wanted.has(opening) or audience[1].wanted.has(opening)
    }

    spec before = draft.blocks
    draft.take_turn(audience, turn, demand)
    proof {
      if turn > 0 {
        if draft.blocks.size == before.size {
          passing_is_fair(before, audience, turn)
        } else {
          adding_is_fair(before, draft.blocks[before.size], audience, turn)
        }
      }
    }
  }

  // Every later block is wanted by the handheld that added it.
  if draft.blocks.size == 1 and audience.all(handheld => not handheld.wanted.has(opening)) {
    return none
  }

  Repair { blocks: draft.blocks, meant_for: draft.recipients(audience) }
}
