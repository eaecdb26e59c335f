// Who the next repair is planned for.
//
// The first in line is always in the audience. Others are left out if they're quiet, or if they
// give way, since gaps that never close could keep the blocks that the rest need out of every
// repair. Who gives way is settled by their setbacks, or else by lot.
import random
import ./handheld { Handheld, is_in_leaving_order }
import ./schedule { Schedule }

// A handheld gives way when it has had this many more setbacks than another that's answering, apart
// from the first in line.
const setbacks_until_giving_way = 3

// It still gets one turn among the first repairs after a roll call, since it may only have been
// unlucky. The rest are kept clear, or a crowd of faulty handhelds could take every one.
const repairs_kept_clear = 32

// The depot is stuck once every handheld that's answering has had this many setbacks.
const setbacks_until_stuck = 3

// The members are in leaving order. If the repair is planned by lot, the seed draws its blocks too.
pub data Audience { members: List<read Handheld>, lot: u32? }

// The seed, and the position in line of the stalled handheld that it draws.
type Lot { seed: u32, drawn: Size }

// Whether the handheld at this position is the first in line.
pub spec fn is_first_at(handhelds: [Handheld], at: Int, now: Moment) -> Bool {
  0 <= at < handhelds.size
    and handhelds[at].is_in_line(now)
    and every earlier in handhelds[..at] { not earlier.is_in_line(now) }
}

pub spec fn is_first_answering(handhelds: [Handheld], now: Moment) -> Bool {
  any at, first in handhelds {
    first.is_answering() and every earlier in handhelds[..at] { not earlier.is_in_line(now) }
  }
}

// Whether it has three more setbacks than another that's answering, apart from the first to leave.
pub spec fn keeps_failing(handheld: Handheld, handhelds: [Handheld], now: Moment) -> Bool {
  any at, other in handhelds {
    other.is_answering()
      and other.setbacks() + 3 <= handheld.setbacks()
      and any earlier in handhelds[..at] { earlier.is_in_line(now) }
  }
}

// Whether the depot is stuck, a handheld behind the first is stalled, and the toss calls for a lot.
pub spec fn is_by_lot(handhelds: [Handheld], repairs_sent: u64, now: Moment) -> Bool {
  is_stuck(handhelds) and toss(repairs_sent) is not none and any at, other in handhelds {
    other.is_stalled() and any earlier in handhelds[..at] { earlier.is_in_line(now) }
  }
}

// Whether the depot is stuck, and another handheld that leaves no sooner than this one is stalled.
pub spec fn is_stuck_behind(handheld: Handheld, handhelds: [Handheld]) -> Bool {
  is_stuck(handhelds) and any later in handhelds {
    later.is_stalled()
      and later.id() != handheld.id()
      and handheld.carrier.leaves <= later.carrier.leaves
  }
}

pub fn Audience.new(
  handhelds: [Handheld],
  schedule: Schedule,
  repairs_sent: u64,
  now: Moment,
) -> Audience {
  proved require handhelds.all_distinct(handheld => handheld.id())
  proved require is_in_leaving_order(handhelds)

  spec members = result.members
  claim every member in members {
    member.is_in_line(now) and any handheld in handhelds { identical(handheld, member) }
  }

  claim every handheld in handhelds {
    if handheld.is_in_line(now) {
      members.size > 0 and members[0].carrier.leaves <= handheld.carrier.leaves
    }
  }

  claim every at, first in handhelds {
    if is_first_at(handhelds, at, now) { members.size > 0 and identical(members[0], first) }
  }

  claim if is_first_answering(handhelds, now) { members.size > 0 and members[0].is_answering() }
  claim every at in 1..members.size { members[at].is_answering() }
  claim every i in 0..members.size {
    every j in i..members.size { members[i].carrier.leaves <= members[j].carrier.leaves }
  }

  claim every handheld in handhelds {
    may_give_way = if result.lot is none {
      keeps_failing(handheld, handhelds, now)
    } else {
      is_stuck_behind(handheld, handhelds)
    }

    if handheld.is_answering() and (not may_give_way or is_owed_turn(handheld, schedule)) {
      any member in members { identical(member, handheld) }
    }
  }

  claim (result.lot is not none) == is_by_lot(handhelds, repairs_sent, now)

  // Behind a first that's quiet, somebody else is served.
  claim if any handheld in handhelds { handheld.is_answering() } {
    members.size > 1 or (members.size == 1 and members[0].is_answering())
  }

  first = handhelds.find_where(handheld => handheld.is_in_line(now))
    else return Audience { members: [], lot: none }
  line = handhelds[first..]
  if draw_lot(line, repairs_sent) is some(lot) {
    return Audience { members: admit(line, schedule, (at, _) => at < lot.drawn), lot: lot.seed }
  }

  fewest = fewest_setbacks(line[1..]) else return Audience { members: [line[0]], lot: none }
  too_many = fewest + setbacks_until_giving_way
  Audience { members: admit(line, schedule, (_, other) => other.setbacks() >= too_many), lot: none }
}

// The first in line, and those behind it that are answering, unless they give way and aren't owed a
// turn.
fn admit(
  line: [Handheld],
  schedule: Schedule,
  gives_way: fn(Size, Handheld) -> Bool,
) -> List<read Handheld> {
  proved require line.size > 0 and is_in_leaving_order(line)
  claim result.size > 0 and identical(result[0], line[0])
  claim every at in 1..result.size { result[at].is_answering() }
  claim every member in result {
    any handheld in line { identical(handheld, member) }
  }

  claim every i in 0..result.size {
    every j in i..result.size { result[i].carrier.leaves <= result[j].carrier.leaves }
  }

  claim every at, handheld in line {
    if at > 0
        and handheld.is_answering()
        and (not gives_way(at, handheld) or is_owed_turn(handheld, schedule)) {
      any place in 1..result.size { identical(result[place], handheld) }
    }
  }

  var members: List<read Handheld> = [line[0]]
  for at in 1..line.size {
    handheld = line[at]
    if handheld.is_answering()
        and (not gives_way(at, handheld) or is_owed_turn(handheld, schedule)) {
      members.push(handheld)
    }
  }

  members
}

// It has to have reported since its last repair, or it could keep blocks out of one that it has no
// use for.
fn is_owed_turn(handheld: Handheld, schedule: Schedule) -> Bool {
  schedule.repairs_until_roll_call > repairs_kept_clear
    and not schedule.served_since_roll_call.has(handheld.id())
    and not handheld.has_been_tried
}

// Only those that are answering count.
fn fewest_setbacks(handhelds: [Handheld]) -> Int? {
  claim if result is some(fewest) {
    any handheld in handhelds { handheld.is_answering() and handheld.setbacks() == fewest }
  } else {
    every handheld in handhelds { not handheld.is_answering() }
  }

  handhelds.filter_map(other => if other.is_answering() { other.setbacks() } else { none }).min()
}

fn is_stuck(handhelds: [Handheld]) -> Bool {
  claim result == every handheld in handhelds {
    if handheld.is_answering() { handheld.setbacks() >= 3 }
  }

  handhelds.all(
    handheld => not handheld.is_answering() or handheld.setbacks() >= setbacks_until_stuck
  )
}

// Faulty handhelds never finish, so when only failing ones are left, the repairs settle into a
// round. A working one's turn in it may fall on just the repair that it always misses, and any
// fixed change to the round would only make another. So while any behind the first are stalled,
// half of the repairs are planned by lot. One of those is drawn, and the ones ahead of it give way.
fn draw_lot(line: [Handheld], repairs_sent: u64) -> Lot? {
  claim (result is not none)
    == (is_stuck(line)
      and toss(repairs_sent) is not none
      and any at in 1..line.size { line[at].is_stalled() })
  claim if result is some(lot) { 0 < lot.drawn < line.size and line[lot.drawn].is_stalled() }

  if not is_stuck(line) { return none }
  seed = try toss(repairs_sent)
  var stalled = List<Size>()
  for at in 1..line.size {
    if line[at].is_stalled() { stalled.push(at) }
  }

  if stalled.is_empty() { none } else { Lot { seed, drawn: stalled[Int(seed) % stalled.size] } }
}

// Returns a seed for half of the repairs. The same morning always gets the same ones.
fn toss(repairs_sent: u64) -> u32? {
  var rng = random.new(repairs_sent)
  if rng.below(2) == 0 { u32(rng.below(1 << 32)) } else { none }
}
