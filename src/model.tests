// A slow, plain depot, for the choices that no claim settles: who gives way, and which blocks are
// picked. It uses none of the real one's code.
import bitset { BitSet }
import random
import ./delivery { BlockCount }
import ./depot { Depot, Transmission }
import ./roster { Carrier }

type Unit {
  id: Int,
  leaves: Moment,
  missing: List<Int>,
  sent: List<Int> = [],  // to it, since its last report
  is_present: Bool = false,
  is_signed_off: Bool = false,
  missed_polls: Int = 0,
  failed_tries: Int = 0,
  relapses: Int = 0,
  has_had_turn: Bool = false,  // since the last roll call
}

// The units are in the order that their carriers leave.
type Model {
  units: List<Unit> = [],
  sent_when_wanted: Map<Int, List<Int>> = Map(),  // to each number, all morning, with repeats
  has_new_number: Bool = false,
  repairs_since_poll: Int = 0,
  repairs_since_roll_call: Int = 64,
  repairs: Int = 0,
}

type Packet = poll(asked: List<Int>) | repair(blocks: List<Int>, meant_for: List<Int>)

fn Unit.is_waiting(self) -> Bool { @is_present and not @missing.is_empty() }

fn Unit.is_answering(self) -> Bool { @is_waiting() and @missed_polls < 3 }

fn Unit.has_gone(self, now: Moment) -> Bool { @leaves <= now and @missed_polls >= 3 }

fn Unit.is_overdue(self) -> Bool {
  not @missing.is_empty() and not @is_signed_off and @missed_polls > 0
}

fn Unit.wanted(self) -> List<Int> {
  @missing.filter(block => @missed_polls < 3 and not @sent.has(block))
}

fn Unit.report(edit self, missing: [Int]) {
  if @missing.any(block => not missing.has(block)) {
    @failed_tries = 0
  } else if not @sent.is_empty() {
    @failed_tries += 1
  }

  if missing.any(block => not @missing.has(block)) { @relapses += 1 }
  self = Unit { ..self, missing, sent: [], is_present: true, is_signed_off: false, missed_polls: 0 }
}

fn Model.change_roster(edit self, carriers: [Carrier], all_blocks: [Int]) {
  var units = List<Unit>()
  for carrier in carriers.sorted_by(carrier => carrier.leaves) {
    if @units.first_where(unit => unit.id == carrier.handheld) is some(known) {
      units.push(Unit { ..known, leaves: carrier.leaves })
    } else {
      units.push(Unit { id: carrier.handheld, leaves: carrier.leaves, missing: all_blocks })
      @has_new_number = true
    }
  }

  @units = units
}

// The seed, if the next repair is planned by lot. That's half of them, once all who are answering
// have three setbacks, and one of them behind the first has three failed tries.
fn Model.lot(self, now: Moment) -> Int? {
  first = try @units.first_where(unit => unit.is_waiting() and not unit.has_gone(now))
  answering = @units.filter(unit => unit.is_answering())
  if answering.any(unit => unit.failed_tries + unit.relapses < 3) { return none }
  if answering.all(unit => unit.id == first.id or unit.failed_tries < 3) { return none }
  var rng = random.new(@repairs)
  if rng.below(2) == 1 { none } else { rng.below(1 << 32) }
}

fn Model.served(self, now: Moment) -> List<Unit> {
  waiting = @units.filter(unit => unit.is_waiting() and not unit.has_gone(now))
  first = waiting.first() else return []
  others = waiting[1..].filter(unit => unit.is_answering())
  [first] + others.filter(unit => {
    is_owed_turn = @repairs_since_roll_call < 32 and not unit.has_had_turn and unit.sent.is_empty()
    if @lot(now) is some(seed) {
      stalled = others.filter(other => other.failed_tries >= 3)
      drawn = others.find(stalled[seed % stalled.size]) else panic("it's one of them")
      return is_owed_turn or others[drawn..].has(unit)
    }

    is_owed_turn or others.all(rival => {
      unit.failed_tries + unit.relapses < rival.failed_tries + rival.relapses + 3
    })
  })
}

fn demand_for(block: Int, served: [Unit]) -> Int { served.count(unit => unit.wanted().has(block)) }

fn Unit.gaps(self, blocks: [Int]) -> Int { blocks.count(block => @missing.has(block)) }

// Whether one of these can use the blocks, but couldn't with that one added.
fn spoils(block: Int, blocks: [Int], units: [Unit]) -> Bool {
  units.any(unit => unit.gaps(blocks) == 1 and unit.missing.has(block))
}

// Whether a later handheld has no way in once the one whose turn it is has added this block.
fn Unit.is_shut_out_by(self, block: Int, blocks: [Int], so_far: [Unit]) -> Bool {
  if @gaps(blocks) > 0 { return spoils(block, blocks, [self]) }
  chooser = so_far.last() else panic("it's somebody's turn")
  @wanted().all(wish => {
    wish != block and (chooser.missing.has(wish) or spoils(wish, blocks, so_far))
  })
}

// A block that leaves nobody out comes first, then one that keeps the sooner of the later handhelds
// in, then the one that most want, and then the lowest. By lot, any is as good as another.
fn favorite(choices: [Int], blocks: [Int], served: [Unit], turn: Int, lot: Int?) -> Int? {
  if lot is some(seed) and not choices.is_empty() {
    var rng = random.new(seed + turn)
    return choices[rng.below(choices.size)]
  }

  later = served[turn + 1..]
  choices.min_by(
    block => (
      spoils(block, blocks, later),
      later.map(unit => unit.is_shut_out_by(block, blocks, served[..turn + 1])),
      -demand_for(block, served),
      block,
    )
  )
}

fn choose_blocks(served: [Unit], lot: Int?) -> List<Int> {
  next_in_line = served.first_where(unit => not unit.wanted().is_empty()) else return []
  in_common = served[0].missing.filter(block => next_in_line.wanted().has(block))
  opening =
    favorite(in_common, [], served, 0, lot) else favorite(served[0].missing, [], served, 0, lot)
  var blocks: List<Int> = [opening else panic("the first is waiting")]
  for turn, unit in served {
    if unit.gaps(blocks) > 0 { continue }
    choices = unit.wanted().filter(block => not spoils(block, blocks, served[..turn]))
    if favorite(choices, blocks, served, turn, lot) is some(block) { blocks.push(block) }
  }

  blocks
}

fn Model.poll(edit self, asks: fn(Unit) -> Bool) -> Packet {
  @repairs_since_poll = 0
  var asked = List<Int>()
  for edit unit in @units {
    if unit.missing.is_empty() or not asks(unit) { continue }
    unit.missed_polls += 1
    asked.push(unit.id)
  }

  :poll(asked.sorted())
}

fn Model.roll_call(edit self) -> Packet {
  @repairs_since_roll_call = 0
  @has_new_number = false
  for edit unit in @units { unit.has_had_turn = false }

  @poll(_ => true)
}

fn Model.next(edit self, now: Moment) -> Packet {
  if @has_new_number { return @roll_call() }
  reminds = @repairs_since_poll >= 8 and @units.any(unit => unit.is_overdue())
  if reminds and @repairs_since_roll_call == 64 { return @roll_call() }
  if reminds or @units.any(unit => unit.is_answering() and unit.wanted().is_empty()) {
    return @poll(unit => not unit.is_present or unit.wanted().is_empty() or unit.is_overdue())
  }

  served = @served(now)
  blocks = choose_blocks(served, @lot(now))
  if blocks.all(block => demand_for(block, served) == 0) or @repairs_since_roll_call == 64 {
    return @roll_call()
  }

  helped = served.filter(unit => unit.gaps(blocks) == 1).map(unit => unit.id)
  for edit unit in @units {
    if not helped.has(unit.id) { continue }
    @sent_when_wanted.get_or_insert(unit.id, [])
      .extend(unit.wanted().filter(block => blocks.has(block)))
    unit.sent.extend(blocks)
    unit.has_had_turn = true
  }

  @repairs_since_roll_call += 1
  @repairs_since_poll += 1
  @repairs += 1
  :repair(blocks, helped.sorted())
}

fn Model.saved(self, all_blocks: [Int]) -> Int {
  worths = all_blocks.filter_map(block => {
    @sent_when_wanted.map((_, blocks) => blocks.count(sent => sent == block)).max()
  })

  max(worths.sum() - @repairs, 0)
}

fn numbers(sizes: [Size]) -> List<Int> { sizes.map(size => Int(size)) }

fn packet_of(transmission: Transmission) -> Packet {
  match transmission {
    :poll(asked) => :poll(numbers(asked.list()))
    :repair(sent) => :repair(numbers(sent.blocks), numbers(sent.meant_for.list()))
  }
}

fn draw_roster(carrier_count: Size, edit rng: random.Rng) -> List<Carrier> {
  var carriers = List.filled_by(carrier_count, at => {
    Carrier { handheld: 1023 - 65 * at, name: "", leaves: Moment.epoch() + 1m * rng.below(4) }
  })

  rng.shuffle(edit carriers)
  carriers
}

// Of every 24 * `calm` packets, about 12 are followed by a report or a sign-off from each handheld.
fn compare(
  carrier_count: Size,
  block_count: BlockCount,
  calm: Int,
  seed: Int,
  roster_changes: Bool = false,
  has_lists: Bool = false,
) {
  var rng = random.new(seed)
  all_blocks = List.filled_by(block_count, block => Int(block))
  carriers = draw_roster(carrier_count, edit rng)
  var depot = Depot(carriers, block_count), model = Model {}
  model.change_roster(carriers, all_blocks)

  var now = Moment.epoch() - 1m
  for _ in 0..100 + 10 * calm {
    if rng.below(20) == 0 { now = Moment.epoch() + 1m * (rng.below(5) - 1) }
    if roster_changes and rng.below(10 * calm) == 0 {
      changed =
        draw_roster(carrier_count, edit rng).first_items(max(carrier_count - rng.below(3), 1))
      depot.change_roster(changed)
      model.change_roster(changed, all_blocks)
    }

    expect packet_of(depot.next(now)) == model.next(now)
    expect depot.transmissions_saved() == model.saved(all_blocks)

    // Most reports say what the last one did, so that failures add up.
    for edit unit in model.units {
      missing = match rng.below(24 * calm) {
        0..=7 => copy unit.missing
        8 | 9 => unit.missing.filter(_ => rng.below(2) == 0)
        10 => all_blocks.filter(_ => rng.below(3) == 0)
        11 => {
          depot.sign_off(unit.id)
          unit.is_present = false
          unit.is_signed_off = true
          continue
        }
        else => continue
      }

      lacked = BitSet.of(missing.map(block => Size(block)))
      is_list = has_lists and rng.below(2) == 0
      depot.report(
        unit.id,
        if is_list { :lacks(lacked) } else { :holds(lacked.complement(block_count)) },
      )
      unit.report(missing)
    }
  }
}

type CarrierCount = Int where 1 <= it <= 16
type FewBlocks = Int where 1 <= it <= 12

test "the depot sends what a plain model does" (
  carrier_count: CarrierCount,
  block_count: FewBlocks,
  seed: Int,
) {
  compare(carrier_count, block_count, calm: 1, seed)
}

test "the depot matches the model through long runs of repairs with overdue handhelds" (seed: Int) {
  compare(carrier_count: 4, block_count: 60, calm: 10, seed)
}

test "the depot matches the model as times are moved, and numbers are dropped and come back" (
  carrier_count: CarrierCount,
  block_count: FewBlocks,
  seed: Int,
) {
  compare(carrier_count, block_count, calm: 1, seed, roster_changes: true)
}

test "the depot matches the model if the roster changes in a long run of repairs" (seed: Int) {
  compare(carrier_count: 4, block_count: 60, calm: 5, seed, roster_changes: true)
}

test "the depot matches the model if some reports are lists" (
  carrier_count: CarrierCount,
  block_count: FewBlocks,
  seed: Int,
) {
  compare(carrier_count, block_count, calm: 1, seed, has_lists: true)
}
