import ./helpers { run_of }

// Nobody's time has come yet.
const start = Moment.epoch()

// Handheld 1's carrier leaves first, then 2's, and so on. The roster has them the other way round.
fn depot_of(carrier_count: HandheldId, block_count: BlockCount) -> Depot {
  var carriers = List<Carrier>()
  for id in reverse 1..=carrier_count {
    carriers.push(Carrier { handheld: id, name: "carrier {id}", leaves: Moment.epoch() + 1m * id })
  }

  Depot(carriers, block_count)
}

fn Depot.report_missing(edit self, id: HandheldId, missing: [Size]) {
  @report(id, :lacks(BitSet.of(missing)))
}

fn Depot.next_poll(edit self) -> List<Size>? {
  :poll(asked) = @next(start) else return none
  asked.list()
}

// A repair's blocks, and the handhelds that it's meant for.
data Sent { blocks: List<Size>, helped: List<Size> }

fn Depot.next_repair(edit self, now: Moment = start) -> Sent {
  :repair(sent) = @next(now) else panic("it sent a poll")
  Sent { blocks: sent.blocks, helped: sent.meant_for.list() }
}

// Polls a new depot, and has handhelds 1, 2 and so on report that they're missing these blocks.
fn depot_missing(gaps: [List<Size>], block_count: BlockCount = 8) -> Depot {
  var depot = depot_of(gaps.size, block_count)
  _ = depot.next(start)
  for at, missing in gaps { depot.report_missing(at + 1, missing) }

  depot
}

test "the first transmission asks everyone to report" {
  var depot = depot_of(3, 4)
  expect depot.next_poll() == [1, 2, 3]
}

test "a handheld is loaded once it reports every block, and isn't asked again" {
  var depot = depot_of(2, 4)
  depot.report_missing(2, [])
  expect depot.loaded().list() == [2]
  expect depot.next_poll() == [1]
}

test "a handheld that has lost blocks is no longer loaded" {
  var depot = depot_of(1, 4)
  depot.report_missing(1, [])
  depot.report_missing(1, [0, 3])
  expect depot.loaded().is_empty()
  expect depot.handhelds[0].missing.list() == [0, 3]
}

test "a handheld that lacks a block when a poll asks nobody reports unasked, and is sent it" {
  var depot = depot_missing([[], []])
  expect depot.next_poll() == []
  depot.report_missing(2, [3])
  expect depot.next_repair().blocks == [3]
}

test "a report from an unknown handheld, or of a block past the end, is refused" {
  var depot = depot_of(1, 4)
  expect depot.report(2, :holds(BitSet.of([0]))) fails :unknown_handheld
  expect depot.report(1, :holds(BitSet.of([0, 1, 2, 3, 4]))) fails :no_such_block
  expect depot.loaded().is_empty()
}

test "a block that was sent isn't counted as received, and is sent again if it was lost" {
  var depot = depot_missing([[5]])
  expect depot.next_repair().blocks == [5]
  expect depot.loaded().is_empty()
  expect depot.next_poll() == [1]
  depot.report_missing(1, [5])
  expect depot.next_repair().blocks == [5]
}

test "a block that was sent isn't relied on until it's confirmed" {
  var depot = depot_missing([[0], [0, 2]])
  expect depot.next_repair().blocks == [0]
  expect depot.next_poll() == [1]
  depot.report_missing(1, [0])

  // Handheld 2 may well have block 0 by now, but it hasn't said so.
  expect depot.next_repair().blocks == [0]
  expect depot.next_poll() == [1]
  depot.report_missing(1, [0])
  depot.report_missing(2, [2])
  expect depot.next_repair().blocks == [0, 2]
}

test "a block that goes to two handhelds in separate repairs is worth one plain packet" {
  var depot = depot_missing([[0], [1], [2], []])
  expect depot.next_repair().blocks == [0, 1, 2] and depot.transmissions_saved() == 2
  for id in 1..=3 { depot.report_missing(id, []) }

  depot.report_missing(4, [0])
  expect depot.next_repair().blocks == [0] and depot.transmissions_saved() == 1
}

test "a block is worth another plain packet each time that one handheld needs it again" {
  var depot = depot_missing([[0], [1]])
  for times in 1..=3 {
    expect depot.next_repair().blocks == [0, 1] and depot.transmissions_saved() == times
    depot.report_missing(1, [0])
    depot.report_missing(2, [1])
  }
}

test "a shortfall in the savings is made up before they rise above 0" {
  var depot = depot_missing([[0], [], []])
  for id in 1..=3 {
    depot.report_missing(id, [0])
    expect depot.next_repair().blocks == [0] and depot.transmissions_saved() == 0
    depot.report_missing(id, [])
  }

  // That was three repairs for one plain packet, and each of these saves one.
  for pair, saved in [0, 0, 1] {
    depot.report_missing(1, [2 * pair + 1])
    depot.report_missing(2, [2 * pair + 2])
    expect depot.next_repair().blocks.size == 2 and depot.transmissions_saved() == saved
  }
}

test "an earlier carrier who checks in late goes to the front" {
  var depot = depot_of(2, 4)
  _ = depot.next(start)
  depot.report_missing(2, [0, 1, 2, 3])
  expect depot.next_repair().blocks == [0]
  depot.report_missing(1, [3])
  expect depot.next_repair().blocks == [3]
}

test "carriers who leave together go in the roster's order" {
  carriers = [9, 4].map(id => Carrier { handheld: id, name: "", leaves: Moment.epoch() })
  expect Depot(carriers, 1).handhelds.map(handheld => handheld.id()) == [9, 4]
}

test "everyone who isn't loaded is polled after 64 repairs" {
  var depot = depot_of(3, 100)
  _ = depot.next(start)
  depot.report(1, :holds(BitSet.new()))
  depot.report_missing(2, [])
  for block in 0..64 {
    if block > 0 and block % 8 == 0 { expect depot.next_poll() == [3] }
    expect depot.next_repair().blocks == [Size(block)]
  }

  expect depot.next_poll() == [1, 3]
}

test "a handheld is polled three times before it's taken to be quiet" {
  var depot = depot_missing([[0], [1, 2, 3]])
  expect depot.next_repair().blocks == [0, 1]
  for _ in 0..3 { expect depot.next_poll() == [1] }

  // Its block is still in every repair, and the other carrier is loaded all the same. A block
  // that's only repeated saves nothing.
  expect depot.next_repair().blocks == [0, 2]
  expect depot.next_repair().blocks == [0, 3]
  expect depot.transmissions_saved() == 1
  expect depot.next_poll() == [1, 2]
  depot.report_missing(2, [])

  // Nothing more is sent for it alone until it answers.
  for _ in 0..10 { expect depot.next_poll() == [1] }

  depot.report_missing(1, [0])
  expect depot.next_repair().blocks == [0]
}

test "a block that a quiet first carrier needs has to be confirmed by those who share it" {
  var depot = depot_missing([[0], [0, 1]])
  expect depot.next_repair().blocks == [0]
  for _ in 0..3 { expect depot.next_poll() == [1] }

  expect depot.next_poll() == [1, 2]
  depot.report_missing(2, [1])
  expect depot.next_repair().blocks == [0, 1]
}

test "a quiet handheld that isn't first doesn't keep blocks apart" {
  var depot = depot_missing([[], [], [0, 1]])
  expect depot.next_repair().blocks == [0]
  expect depot.next_repair().blocks == [1]
  for _ in 0..3 { expect depot.next_poll() == [3] }

  depot.report_missing(1, [0])
  depot.report_missing(2, [1])
  expect depot.next_repair() == Sent { blocks: [0, 1], helped: [1, 2] }
}

test "a handheld that signs off gives up its place until it reports again" {
  var depot = depot_missing([[0, 1, 2, 3], [1, 4], [2, 5]])
  depot.sign_off(1)
  expect depot.next_repair().blocks == [1, 2]
  expect depot.loaded().is_empty()

  depot.report_missing(1, [3])
  expect depot.next_repair().blocks == [3, 4, 5]
}

test "a signed-off handheld is asked in every poll, unless it's loaded" {
  var depot = depot_missing([[0], [1, 2], [], [3, 4]])
  depot.sign_off(2)
  depot.sign_off(3)
  expect depot.next_repair().blocks == [0, 3]

  // This isn't a roll call, so it leaves out handheld 4, which has more to come.
  expect depot.next_poll() == [1, 2]
}

test "a handheld that keeps failing gives way to a later one, and then gets its turn back" {
  var depot = depot_missing([[0], [0, 1], [1]])
  for _ in 0..3 {
    expect depot.next_repair().blocks == [0]
    depot.report_missing(1, [0])
    depot.report_missing(2, [0, 1])
  }

  expect depot.next_repair() == Sent { blocks: [0, 1], helped: [1, 3] }

  depot.report_missing(1, [0])
  depot.report_missing(3, [])
  expect depot.next_repair() == Sent { blocks: [0], helped: [1, 2] }
}

// Handhelds 2 and 3 both need block 1. But handheld 1 never gets block 0, so that's in every
// repair, and block 1 can't go with it while handheld 2 is being served and is missing both.
fn depot_with_rivals() -> Depot { depot_missing([[0], [0, 1, 2, 3], [1]]) }

test "a new block sets a handheld's failed tries back to none" {
  var depot = depot_with_rivals()
  for _ in 0..2 {
    expect depot.next_repair().helped == [1, 2]
    depot.report_missing(1, [0])
    depot.report_missing(2, [0, 1, 2, 3])
  }

  depot.report_missing(2, [0, 1, 2])
  for _ in 0..3 {
    expect depot.next_repair().helped == [1, 2]
    depot.report_missing(1, [0])
    depot.report_missing(2, [0, 1, 2])
  }

  expect depot.next_repair().helped == [1, 3]
}

test "a report is a failed try only if a repair was meant for it since the report before" {
  var depot = depot_with_rivals()
  for _ in 0..3 {
    for _ in 0..5 { depot.report_missing(2, [0, 1, 2, 3]) }

    expect depot.next_repair().helped == [1, 2]
    depot.report_missing(1, [0])
  }

  depot.report_missing(2, [0, 1, 2, 3])
  expect depot.next_repair().helped == [1, 3]
}

test "a handheld that loses a block for the third time gives way, though it found it each time" {
  var depot = depot_with_rivals()
  for _ in 0..3 {
    expect depot.next_repair().helped == [1, 2]
    depot.report_missing(1, [0])
    depot.report_missing(2, [0, 1, 2, 3, 4])
    depot.report_missing(2, [0, 1, 2, 3])
  }

  expect depot.next_repair().helped == [1, 3]
  depot.report_missing(1, [0])
  depot.report_missing(3, [])
  expect depot.next_repair().helped == [1, 2]
}

// Sends this many packets, which nobody answers, and counts the repairs that have the block.
fn Depot.times_sent(edit self, block: Size, packets: Size) -> Int {
  var times = 0
  for _ in 0..packets {
    if @next(start) is :repair(sent) and sent.blocks.has(block) { times += 1 }
  }

  times
}

test "a handheld that loses three repairs in a row doesn't wait for later carriers to be loaded" {
  var depot = depot_missing([run_of(200, from: 1), [0], run_of(200, from: 201)], block_count: 401)
  for _ in 0..3 {
    expect depot.times_sent(block: 0, packets: 1) == 1
    expect depot.next_poll() == [2]
    depot.report_missing(2, [0])
  }

  expect depot.times_sent(block: 0, packets: 64) == 1
}

// Like depot_missing, but every handheld between the first and the last has three setbacks.
fn depot_with_setbacks(gaps: [List<Size>], block_count: BlockCount) -> Depot {
  var depot = depot_missing(gaps, block_count)
  for at in 1..gaps.size - 1 {
    for _ in 0..3 {
      depot.report_missing(at + 1, [])
      depot.report_missing(at + 1, gaps[at])
    }
  }

  depot
}

test "of two handhelds that give way, the earlier can't take the later one's turn" {
  gaps: List<List<Size>> = [run_of(5), [0, 1, 5], [5, 6], run_of(5, from: 7)]
  var depot = depot_with_setbacks(gaps, block_count: 12)
  depot.report_missing(3, [5])
  expect depot.next_repair().helped == [1, 2, 4]
  expect depot.next_repair().helped == [1, 3, 4]
}

test "a crowd of faulty handhelds gets turns in just half of the repairs between roll calls" {
  // Each of them shares a block with the first, and keeps block 100 from going with that.
  faulty: List<List<Size>> = List.filled_by(70, block => [Size(block), 100])
  var depot = depot_with_setbacks([run_of(70)] + faulty + [[100]], block_count: 101)
  expect depot.times_sent(block: 100, packets: 32) == 0
  expect depot.next_repair().helped == [1, 72]
}

test "a handheld that gives way gets no turn until it has reported on its last one" {
  var depot = depot_with_setbacks([run_of(99, from: 2), [0, 1], run_of(99, from: 101)], 200)
  expect depot.next_repair().helped == [1, 2, 3]
  for _ in 1..64 { expect depot.next_repair().helped == [1, 3] }

  expect depot.next_poll() == [1, 2, 3]
  expect depot.next_repair().helped == [1, 3]
  depot.report_missing(2, [1])
  expect depot.next_repair().helped == [1, 2, 3]
}

test "a later handheld that lacks both blocks doesn't keep them apart, and is loaded afterwards" {
  var depot = depot_missing([[0], [1], [0, 1]], block_count: 2)
  expect depot.next_repair() == Sent { blocks: [0, 1], helped: [1, 2] }
  expect depot.repairs_sent == 1 and depot.transmissions_saved() == 1
  expect depot.next_poll() == [1, 2]
  for id in 1..=2 { depot.report_missing(id, []) }

  expect depot.next_repair() == Sent { blocks: [0], helped: [3] }
  expect depot.next_repair() == Sent { blocks: [1], helped: [3] }
  expect depot.next_poll() == [3]
  depot.report_missing(3, [])
  expect depot.next_poll() == [] and depot.loaded().list() == [1, 2, 3]
  expect depot.repairs_sent == 3 and depot.transmissions_saved() == 0
}

test "the savings fall as a handheld that was left out is sent the same blocks" {
  var depot = depot_missing([[0], [1], [2], [3], [0, 1]], block_count: 4)
  expect depot.next_repair() == Sent { blocks: [0, 1, 2, 3], helped: [1, 2, 3, 4] }
  expect depot.transmissions_saved() == 3
  expect depot.next_poll() == [1, 2, 3, 4]
  for id in 1..=4 { depot.report_missing(id, []) }

  expect depot.next_repair() == Sent { blocks: [0], helped: [5] }
    and depot.transmissions_saved() == 2
  expect depot.next_repair() == Sent { blocks: [1], helped: [5] }
    and depot.transmissions_saved() == 1
  expect depot.next_poll() == [5]
}

test "a block that leaves nobody out is chosen where there is one" {
  var depot = depot_missing([[0], [1, 2], [0, 1]], block_count: 3)
  expect depot.next_repair() == Sent { blocks: [0, 2], helped: [1, 2, 3] }
  expect depot.next_poll() == [1]
  depot.report_missing(1, [])
  expect depot.next_repair() == Sent { blocks: [1], helped: [2, 3] }
  expect depot.next_poll() == [2, 3]
  expect depot.repairs_sent == 2 and depot.transmissions_saved() == 1
}

test "being left out of a repair is no setback" {
  var depot = depot_missing([[0], [1], [0, 1]])
  expect depot.next_repair().helped == [1, 2]
  depot.report_missing(2, [1])
  depot.report_missing(3, [0, 1])
  expect depot.handhelds.map(handheld => handheld.setbacks()) == [0, 1, 0]
}

// Handheld 2 has none of the 100 blocks, and the first poll goes unanswered by handheld 1.
fn depot_with_first_unheard() -> Depot {
  var depot = depot_of(2, 100)
  expect depot.next_poll() == [1, 2]
  depot.report(2, :holds(BitSet.new()))
  depot
}

fn Depot.send_repairs(edit self, count: Size) {
  for _ in 0..count { expect @next(start) is :repair(_) }
}

test "a handheld that misses a poll is asked again every 8 repairs, and the roll call is on time" {
  var depot = depot_with_first_unheard()
  for _ in 0..7 {
    depot.send_repairs(8)
    expect depot.next_poll() == [1]
  }

  depot.send_repairs(8)
  expect depot.next_poll() == [1, 2]
}

test "a first carrier whose first report was lost is helped after 8 repairs" {
  var depot = depot_with_first_unheard()
  depot.send_repairs(8)
  expect depot.next_poll() == [1]
  depot.report_missing(1, [50])
  expect depot.next_repair() == Sent { blocks: [50], helped: [1, 2] }
}

test "no poll is sent for a handheld that's signed off, though it has never reported" {
  var depot = depot_with_first_unheard()
  depot.sign_off(1)
  depot.send_repairs(64)
  expect depot.next_poll() == [1, 2]
}

// Three handhelds that lack 100 blocks, of which handheld 2 misses the first roll call.
fn depot_with_second_overdue() -> Depot {
  var depot = depot_of(3, 100)
  for id in 1..=3 { depot.report(id, :holds(BitSet.new())) }

  expect depot.next_poll() == [1, 2, 3]
  for id in [1, 3] { depot.report(id, :holds(BitSet.new())) }

  depot
}

test "the polls for an overdue handheld count toward its going quiet" {
  var depot = depot_with_second_overdue()
  for _ in 0..2 {
    for _ in 0..8 { expect depot.next_repair().helped == [1, 2, 3] }

    expect depot.next_poll() == [2]
  }

  for _ in 0..8 { expect depot.next_repair().helped == [1, 3] }

  expect depot.next_poll() == [2]
}

test "any poll asks an overdue handheld, and starts the count of 8 repairs again" {
  var depot = depot_with_second_overdue()
  depot.report_missing(1, [0, 1, 2])
  depot.send_repairs(3)
  expect depot.next_poll() == [1, 2]
  depot.report_missing(1, [])
  depot.send_repairs(8)
  expect depot.next_poll() == [2]
}

test "the poll for an overdue handheld is the roll call if that's due, though a report is owed" {
  var depot = depot_with_second_overdue()
  depot.report_missing(1, run_of(64))
  for _ in 0..7 {
    depot.send_repairs(8)
    expect depot.next_poll() == [2]
  }

  depot.send_repairs(8)
  expect depot.next_poll() == [1, 2, 3]
}

test "a repair can follow five unanswered polls in a row, so the repeater mustn't pause for those" {
  var depot = depot_missing([[0], [0, 1], [1]])
  expect depot.next_repair().blocks == [0]
  for _ in 0..3 { expect depot.next_poll() == [1] }

  for _ in 0..2 { expect depot.next_poll() == [1, 2, 3] }

  depot.sign_off(2)
  expect depot.next_repair().blocks == [0, 1]
}

// Handheld 1 has been sent its one block, and has missed three polls since.
fn depot_with_first_quiet() -> Depot {
  var depot = depot_missing([[0], [1, 2, 3]])
  expect depot.next_repair().blocks == [0, 1]
  for _ in 0..3 { expect depot.next_poll() == [1] }

  depot
}

test "a quiet carrier has gone from the moment that their time comes, until they report" {
  var depot = depot_with_first_quiet()
  expect depot.next_repair(start + 1m - 1us).helped == [1, 2]
  expect depot.next_repair(start + 1m).helped == [2]
  depot.report_missing(1, [0])

  // Handheld 2 has been sent all that it lacks by now, and doesn't answer.
  for _ in 0..3 { expect depot.next_poll() == [2] }

  expect depot.next_repair(start + 1m).helped == [1]
}

test "a carrier who had gone has their place back if the clock is set back" {
  var depot = depot_with_first_quiet()
  expect depot.next_repair(start + 1m).helped == [2]
  expect depot.next_repair().helped == [1, 2]
}

test "a carrier who has gone is still polled, though nobody else is left" {
  var depot = depot_with_first_quiet()
  depot.report_missing(2, [])
  for _ in 0..10 {
    expect depot.next(start + 1h) is :poll(asked) and asked.list() == [1]
  }
}

test "behind a carrier who has gone, the next in line is helped though they're quiet too" {
  var depot = depot_missing([[0], [1], [2, 3, 4]])
  expect depot.next_repair().blocks == [0, 1, 2]
  for _ in 0..3 { expect depot.next_poll() == [1, 2] }

  expect depot.next_repair(start + 1m).helped == [2, 3]
  expect depot.next_repair(start + 2m).helped == [3]
}

test "behind a carrier who has gone, the next in line doesn't give way" {
  var depot = depot_with_setbacks([[0], [1, 2, 3], [4, 5, 6]], block_count: 8)
  expect depot.next_repair().helped == [1, 2, 3]
  for _ in 0..3 { expect depot.next_poll() == [1] }

  expect depot.next_repair().helped == [1, 3]
  expect depot.next_repair(start + 1m).helped == [2, 3]
}

// The carriers leave in this order, a minute apart.
fn Depot.line_up(edit self, ids: [HandheldId]) {
  @change_roster(List.filled_by(ids.size, at => {
    Carrier { handheld: ids[at], name: "carrier {ids[at]}", leaves: start + 1m * (at + 1) }
  }))
}

test "a roster that hasn't changed changes nothing, and nor does one that's changed back" {
  var depot = each(depot_with_first_quiet(), depot_with_setbacks([[0], [1, 2], [3]], 8))
  depot.sign_off(2)
  before = copy depot
  ids = depot.handhelds.map(handheld => handheld.id())
  if each(false, true) { depot.line_up(ids.reversed()) }
  depot.line_up(ids)
  expect depot == before
}

test "carriers who leave together go in the new roster's order" {
  var depot = depot_of(3, 1)
  depot.change_roster([2, 3, 1].map(id => Carrier { handheld: id, name: "", leaves: start }))
  expect depot.handhelds.map(handheld => handheld.id()) == [2, 3, 1]
}

test "a number that's dropped isn't polled, served or listed, and its requests are refused" {
  var depot = depot_missing([[0], [1], []])
  depot.line_up([2])
  expect depot.loaded().is_empty()
  expect depot.report(1, :holds(BitSet.new())) fails :unknown_handheld
  expect depot.sign_off(3) fails :unknown_handheld
  expect depot.next_repair() == Sent { blocks: [1], helped: [2] }
  expect depot.next_poll() == [2]
}

test "a number that's added brings a roll call, even if a repair or a shorter poll was due" {
  var depot = depot_missing([[0], [1, 2]])
  if each(false, true) { expect depot.next_repair().blocks == [0, 1] }

  // A second reading of the roster doesn't call it off.
  for _ in 0..each(1, 2) { depot.line_up([1, 2, 9]) }

  expect depot.next_poll() == [1, 2, 9]
  depot.report_missing(1, [0])
  expect depot.next(start) is :repair(_)
}

test "a number that comes back starts afresh, but what it was sent still counts" {
  var depot = depot_missing([[0], [1]])
  expect depot.next_repair().blocks == [0, 1] and depot.transmissions_saved() == 1
  depot.sign_off(1)
  depot.line_up([2])
  expect depot.repairs_sent == 1 and depot.transmissions_saved() == 1

  depot.line_up([2, 1])
  expect depot.handhelds[1] == Handheld(depot.handhelds[1].carrier, 8)
  expect depot.next_poll() == [1, 2]
  depot.report_missing(1, [0])
  depot.report_missing(2, [1])
  expect depot.next_repair().blocks == [1, 0] and depot.transmissions_saved() == 2
}

test "a spare isn't taken to have been sent what the handheld in its place was" {
  var depot = depot_missing([[0], [1]])
  expect depot.next_repair().blocks == [0, 1]
  depot.line_up([9, 2])
  expect depot.next_poll() == [2, 9]
  depot.report_missing(9, [0])
  depot.report_missing(2, [2])
  expect depot.next_repair().blocks == [0, 2] and depot.transmissions_saved() == 1
}
