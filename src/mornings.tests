// Whole mornings on a radio that loses packets. The handhelds here follow PROTOCOL.md, and use none
// of the server's code. Every repair is checked against the reports that reached the server.
import random
import ./delivery { Delivery }
import ./depot { Depot }
import ./helpers { run_of }
import ./requests
import ./roster { Carrier }

type Percent = Int where 0 <= it <= 60
type Share = Int where 0 <= it <= 100
type Minute = Int where 0 <= it <= 3  // With so few, carriers often leave together.

// The step is a count of transmissions.
type Mishap =
  | nothing
  | arrives_at(step: u8)
  | dies_at(step: u8)
  | is_wiped_at(step: u8)
  | hears_only_polls
  | flickers  // It hears only polls, and a block that it holds is left out of every other report.
  | has_bad_memory  // Its SHA-256 is never right, so it drops the file each time that it's whole.
  | chatters  // It hears only polls, and also reports after every packet.
  | takes_a_break(step: u8, steps: u8)  // It's signed off, and comes back without a word.
  | is_moved_at(step: u8, leaves: Minute)
  | is_swapped_at(step: u8)  // It's dropped from the roster, and an empty spare is added.

// Whatever its habit, one that lacks too much for a list sends a report.
type Habit = reports | lists | mixes_kinds

// It misses one repair in every `period`, the first of them after `offset` others.
type Period = Int where 2 <= it <= 65
data Beat { period: Period, offset: u8 = 0 }

data Plan {
  leaves: Minute,
  loss: Percent,
  starts_without: Share,
  mishap: Mishap = :nothing,
  habit: Habit = :reports,
  beat: Beat? = none,
}

// It leaves first, has the whole file, and misses nothing.
const sound = Plan { leaves: 0, loss: 0, starts_without: 0 }
const deaf = Plan { ..sound, mishap: :hears_only_polls }
const empty_lister = Plan { ..sound, starts_without: 100, habit: :lists }

const faults: List<Mishap> = [:dies_at(3), :hears_only_polls, :flickers, :has_bad_memory, :chatters]

type Plans = List<Plan> where 1 <= it.size <= 12

type Device {
  plan: Plan,
  is_dropped: Bool = false,
  blocks: Map<Int, List<u8>> = Map(),
  last_stock: Set<Int>? = none,
  confirmed: Set<Int>? = none,
  loaded_at: Int? = none,
  is_signed_off: Bool = false,
  unanswered_polls: Int = 0,
}

type Morning {
  file: Delivery,
  block_count: Int,
  depot: Depot,
  devices: List<Device>,
  rng: random.Rng,
  minute: Int = -1,  // The clock stands still, by default before anybody's time.
  step: Int = 0,
  repairs: Int = 0,
  repairs_at_last_poll: Int = 0,
  idle_polls: Int = 0,  // since the last repair or report
}

fn has_bit(set: [u8], n: Int) -> Bool { n / 8 < set.size and ((set[n / 8] >> (n % 8)) & 1) == 1 }

fn Device.is_on(self, step: Int) -> Bool {
  match @plan.mishap {
    :arrives_at(first) => step >= first
    :dies_at(last) | :is_swapped_at(last) => step < last
    :takes_a_break(first, steps) => not first <= step < Int(first) + steps
    :nothing
      | :is_wiped_at(_)
      | :is_moved_at(_, _)
      | :hears_only_polls
      | :flickers
      | :has_bad_memory
      | :chatters => true
  }
}

fn Device.hears_repairs(self) -> Bool {
  @plan.mishap is not (:hears_only_polls | :flickers | :chatters)
}

fn Device.misses_repair_after(self, earlier_repairs: Int) -> Bool {
  @plan.beat is some(beat) and earlier_repairs % beat.period == beat.offset % beat.period
}

fn Device.can_load(self, step: Int) -> Bool {
  @is_on(step) and @hears_repairs() and @plan.mishap is not :has_bad_memory
}

fn Device.is_overdue(self) -> Bool { @unanswered_polls > 0 and not @is_signed_off }

fn Device.has_gone(self, minute: Int) -> Bool { @plan.leaves <= minute and @unanswered_polls >= 3 }

// The blocks that it holds, as far as its next report goes.
fn Device.take_stock(edit self, block_count: Int) -> Set<Int> {
  if @plan.mishap is :has_bad_memory and @blocks.size == block_count { @blocks.clear() }
  var held = Set.of(@blocks.keys())
  if @plan.mishap is :flickers and @last_stock == held and @blocks.keys().first() is some(block) {
    held.swap_remove(block)
  }

  @last_stock = held
  held
}

fn Device.recover(edit self, blocks: [Int], payload: [u8]) {
  if not @hears_repairs() { return }
  [lost] = blocks.filter(block => not @blocks.has(block))[..] else return
  var bytes = copy payload
  for block in blocks {
    if @blocks.get(block) is some(known) {
      for at, byte in known { bytes[at] ^= byte }
    }
  }

  @blocks[lost] = bytes
}

fn roster_of(devices: [Device]) -> List<Carrier> {
  var carriers = List<Carrier>()
  for id, device in devices {
    if device.is_dropped { continue }
    carriers.push(Carrier {
      handheld: id,
      name: "",
      leaves: Moment.epoch() + 1m * device.plan.leaves,
    })
  }

  carriers
}

fn Morning.new(plans: [Plan], size: Size, seed: Int) -> Morning {
  var rng = random.new(seed), devices = List<Device>()
  file = Delivery(rng.bytes(size))
  block_count = size.ceil_div(1024)
  padded = file.bytes + List.filled(block_count * 1024 - size, u8(0))
  for plan in plans {
    var device = Device { plan }
    for block, bytes in padded.chunks(1024) {
      if rng.below(100) >= plan.starts_without { device.blocks[block] = copy bytes }
    }

    devices.push(device)
  }

  Morning { file, block_count, depot: Depot(roster_of(devices), block_count), devices, rng }
}

// Each handheld lacks just these blocks.
fn morning_lacking(handhelds: [(Plan, List<Int>)], block_count: Size = 400) -> Morning {
  var morning = Morning(handhelds.map(((plan, _)) => plan), block_count * 1024, seed: 1)
  for id, (_, lacked) in handhelds {
    for block in lacked { morning.devices[id].blocks.swap_remove(block) }
  }

  morning
}

fn Morning.ask(edit self, request: [u8]) -> List<u8> {
  requests.answer(edit @depot, @file, request, Moment.epoch() + 1m * @minute)
}

fn Morning.gets_through(edit self, id: Int) -> Bool {
  @devices[id].is_on(@step) and @rng.below(100) >= @devices[id].plan.loss
}

fn Morning.report(edit self, id: Int) {
  held = @devices[id].take_stock(@block_count)
  lacked = List.filled_by(@block_count, block => Int(block)).filter(block => not held.has(block))
  prefers_list = match @devices[id].plan.habit {
    :reports => false
    :lists => true
    :mixes_kinds => @rng.below(2) == 0
  }

  if prefers_list and lacked.size <= 249 {
    numbers = lacked.flat_map(block => copy u16(block).be_bytes()[..])
    expect @ask(concat(["L", u16(id).be_bytes(), @file.digest[..8], numbers])) == "k"
  } else {
    var set = List.filled(@block_count.ceil_div(8), u8(0))
    for block in held { set[block / 8] |= u8(1) << (block % 8) }

    expect @ask(concat(["R", u16(id).be_bytes(), @file.digest[..8], set])) == "k"
  }

  @idle_polls = 0
  @devices[id].confirmed = held
  @devices[id].is_signed_off = false
  @devices[id].unanswered_polls = 0
  @devices[id].loaded_at = if held.size == @block_count { @repairs } else { none }
}

fn Morning.sign_off(edit self, id: Int) {
  expect @ask(concat(["O", u16(id).be_bytes()])) == "k"
  @devices[id].is_signed_off = true
}

fn Morning.swap_for_spare(edit self, id: Int) {
  plan = copy @devices[id].plan
  @devices[id] = Device { plan, is_dropped: true }
  @devices.push(Device { plan: Plan { ..plan, mishap: :nothing } })
  @depot.change_roster(roster_of(@devices))
}

// No poll asks a loaded or dropped handheld, or leaves out one that's overdue or can't be helped
// until it reports.
fn Morning.check_poll(self, asked: [u8]) {
  for id, device in @devices {
    if device.loaded_at is not none or device.is_dropped {
      expect not has_bit(asked, id)
    } else if device.confirmed is none or device.is_signed_off or device.is_overdue() {
      expect has_bit(asked, id)
    }
  }
}

fn Morning.check_repair(self, blocks: [Int], meant_for: [u8]) {
  // Whoever has missed a poll is asked again before a ninth repair passes it by.
  expect @repairs - @repairs_at_last_poll < 8 or not @devices.any(device => device.is_overdue())

  // PROTOCOL.md has the repeater pause after six, as there's nothing to send by then.
  expect @idle_polls < 6

  var waiting = List<(Minute, Int)>()
  for id, device in @devices {
    if has_bit(meant_for, id) {
      confirmed = device.confirmed else panic("it's meant for a handheld that hasn't reported")
      expect blocks.count(block => not confirmed.has(block)) == 1 and not device.is_signed_off
      expect not device.has_gone(@minute)
    }

    if device.confirmed is some(held)
        and held.size < @block_count
        and not device.is_signed_off
        and not device.has_gone(@minute) {
      waiting.push((device.plan.leaves, id))
    }
  }

  expect waiting.min() is some((_, first)) and has_bit(meant_for, first)
}

// Returns the packet that was sent.
fn Morning.transmit(edit self) -> List<u8> {
  packet = @ask("N")
  if packet[0] == 'p' {
    @check_poll(packet[37..])
    @repairs_at_last_poll = @repairs
    @idle_polls += 1
    for id in 0..@devices.size {
      if not has_bit(packet[37..], id) { continue }
      @devices[id].unanswered_polls += 1
      if @gets_through(id) and @gets_through(id) { @report(id) }
    }
  } else {
    payload_at = 10 + 2 * Int(packet[9])
    blocks = packet[10..payload_at].chunks(2).map(pair => Int(pair.load_be16(0)))
    @check_repair(blocks, packet[payload_at + 1024..])
    for id in 0..@devices.size {
      if @gets_through(id) and not @devices[id].misses_repair_after(@repairs) {
        @devices[id].recover(blocks, packet[payload_at..][..1024])
      }
    }

    @repairs += 1
    @idle_polls = 0
  }

  // Only a handheld's own word makes it loaded.
  status = @ask("S")
  expect status.be64(1) == u64(@repairs)
  for id, device in @devices {
    expect has_bit(status[17..], id) == (device.loaded_at is not none)
  }

  packet
}

// Has this step's mishaps happen, and sends one packet.
fn Morning.take_step(edit self) {
  for id in 0..@devices.size {
    match @devices[id].plan.mishap {
      :is_wiped_at(step) if step == @step => {
        @devices[id].blocks.clear()
        @report(id)
      }
      :takes_a_break(step, _) if step == @step => @sign_off(id)
      :is_moved_at(step, leaves) if step == @step => {
        @devices[id].plan.leaves = leaves
        @depot.change_roster(roster_of(@devices))
      }
      :is_swapped_at(step) if step == @step => @swap_for_spare(id)
      :chatters => @report(id)
      else => {}
    }
  }

  _ = @transmit()
  @step += 1
}

// Every handheld that's loaded by the end has to have the exact file.
fn Morning.run_until(edit self, max_steps: Int, is_done: fn(Morning) -> Bool) {
  while not is_done(self) {
    expect @step < max_steps
    @take_step()
  }

  for device in @devices {
    if device.loaded_at is none { continue }
    var bytes = List<u8>()
    for block in 0..@block_count { bytes.extend(device.blocks[block]) }

    expect bytes.starts_with(@file.bytes)
  }
}

// Runs until every mishap has happened, and every handheld that still works is loaded.
fn Morning.load_all(edit self) {
  // A handheld that chatters never needs a poll, so the others may be asked only at roll calls.
  max_steps = if @devices.any(device => device.plan.mishap is :chatters) { 50_000 } else { 5000 }
  @run_until(max_steps, morning => {
    morning.step > 2 * 255
      and not morning.devices.any(
        device => device.can_load(morning.step) and device.loaded_at is none
      )
  })
}

fn Morning.load(edit self, id: Int, max_repairs: Int = 1000) {
  @run_until(10 * max_repairs, morning => morning.devices[id].loaded_at is not none)
  expect @repairs <= max_repairs
}

fn Morning.saved(edit self) -> Int { Int(@ask("S").load_be64(9)) }

test "every handheld that works gets the exact file, whatever happens to the others" (
  plans: Plans,
  size: u16,
  seed: Int,
) {
  var morning = Morning(plans, Int(size) + 1, seed)
  morning.load_all()
}

test "every handheld that works gets the exact file, though some or all carriers are late" (
  plans: Plans,
  minute: Minute,
  size: u16,
  seed: Int,
) {
  var morning = Morning(plans, Int(size) + 1, seed)
  morning.minute = minute
  morning.load_all()
}

test "a handheld that answers polls but gets no repairs doesn't hold up those behind it" {
  first: Mishap = each(:dies_at(1), :hears_only_polls)
  plans = [
    Plan { leaves: 0, loss: 0, starts_without: 10, mishap: first },
    Plan { leaves: 1, loss: 0, starts_without: 60, mishap: :hears_only_polls },
    Plan { leaves: 2, loss: 30, starts_without: 30 },
  ]
  var morning = Morning(plans, 40 * 1024, seed: 1)
  morning.load_all()
}

test "a handheld that lacks the blocks of all the faulty ones ahead of it is still loaded" {
  (faulty_count, max_repairs) = each((2, 200), (70, 400))
  plans = List.filled(faulty_count, deaf) + [Plan { leaves: 1, loss: 0, starts_without: 100 }]
  var morning = Morning(plans, faulty_count * 1024, seed: 1)
  for id in 0..faulty_count { morning.devices[id].blocks.swap_remove(id) }

  morning.load_all()
  expect morning.devices[faulty_count].loaded_at is some(repairs) and repairs <= max_repairs
}

type Crowd = Int where 30 <= it <= 80

test "the last to leave is loaded behind a crowd of faulty handhelds of every kind" (
  crowd: Crowd,
  last_starts_without: Share,
  seed: Int,
) {
  set_time_limit(120s)
  var rng = random.new(seed)
  faulty = List.filled_by(crowd, _ => Plan {
    leaves: 0,
    loss: rng.below(30),
    starts_without: rng.below(30),
    mishap: faults[rng.below(faults.size)],
  })

  last = Plan { leaves: 1, loss: 10, starts_without: last_starts_without }
  var morning = Morning(faulty + [last], 12 * 1024, seed)
  morning.load_all()
}

test "a handheld that keeps losing and finding a block doesn't hold up those behind it" {
  first: Mishap = each(:dies_at(1), :hears_only_polls)
  plans = [
    Plan { leaves: 0, loss: 0, starts_without: 10, mishap: first },
    Plan { leaves: 1, loss: 0, starts_without: 60, mishap: :flickers },
    Plan { leaves: 2, loss: 0, starts_without: 30 },
  ]
  var morning = Morning(plans, 40 * 1024, seed: 1)
  morning.load_all()
}

test "a handheld with a weak signal is loaded, though two ahead of it keep losing a block" {
  plans = [
    Plan { ..sound, starts_without: 1 },
    Plan { ..sound, starts_without: 19, mishap: :flickers },
    Plan { ..sound, starts_without: 7, mishap: :flickers },
    deaf,
    Plan { ..sound, loss: 57, starts_without: 1 },
    Plan { ..sound, mishap: :dies_at(0) },
    Plan { ..sound, mishap: :dies_at(0) },
    Plan { ..sound, starts_without: 3 },
  ]
  var morning = Morning(plans, 50_001, seed: 5)
  morning.load_all()
}

test "handhelds with weak signals are loaded, though chattering ones never call for a poll" {
  plans = [
    Plan { leaves: 0, loss: 57, starts_without: 39, mishap: :chatters },
    Plan { leaves: 0, loss: 59, starts_without: 46 },
    Plan { leaves: 0, loss: 6, starts_without: 16, mishap: :chatters },
    Plan { leaves: 0, loss: 60, starts_without: 58, mishap: :arrives_at(141) },
  ]
  var morning = Morning(plans, 19_089, seed: 16)
  morning.load_all()
}

test "a handheld with a weak signal is heard, though two faulty ones keep the radio busy" {
  plans = [
    Plan { leaves: 0, loss: 54, starts_without: 7, mishap: :hears_only_polls },
    Plan { leaves: 0, loss: 0, starts_without: 5, mishap: :hears_only_polls },
    Plan { leaves: 0, loss: 59, starts_without: 0, mishap: :is_wiped_at(0) },
  ] + List.filled(4, sound)
  var morning = Morning(plans, 32_337, seed: 0)
  morning.load_all()
}

test "a handheld with a weak signal gets to check in, though faulty ones keep the radio busy" {
  var plans = List.filled(11, sound)
  plans[1] = Plan { ..deaf, loss: 11, starts_without: 8 }
  plans[2] = Plan { ..deaf, loss: 59 }
  plans[6] = deaf
  plans[7] = Plan { ..deaf, loss: 22, starts_without: 20 }
  plans[8].mishap = :is_wiped_at(0)
  plans[9].loss = 55
  plans[10] = deaf
  var morning = Morning(plans, 17, seed: 23)
  morning.load_all()
}

test "a carrier who signs off partly loaded is passed over, and is loaded after coming back" {
  plans = [
    Plan { leaves: 0, loss: 0, starts_without: 60, mishap: :takes_a_break(step: 10, steps: 30) },
    Plan { leaves: 1, loss: 0, starts_without: 5 },
    Plan { leaves: 2, loss: 0, starts_without: 60 },
  ]
  var morning = Morning(plans, 100 * 1024, seed: 1)
  morning.load_all()
  expect morning.devices[1].loaded_at is some(repairs) and repairs < 30
}

// On a clear radio, what's saved is each missing block once, less the repairs sent.
fn expect_real_savings(plans: [Plan], block_count: Size, seed: Int) {
  var morning = Morning(plans, block_count * 1024, seed)
  missing =
    run_of(block_count).count(block => morning.devices.any(device => not device.blocks.has(block)))
  morning.load_all()
  expect morning.saved() == max(missing - morning.repairs, 0)
}

test "the savings on a clear radio are real" (gaps: [Share; 6], seed: Int) {
  plans = gaps.map(starts_without => Plan { ..sound, starts_without })
  expect_real_savings(plans, block_count: 100, seed)
}

test "the savings on a clear radio are real when some lack too much to list" (
  handhelds: [(Share, Habit); 4],
  seed: Int,
) {
  set_time_limit(120s)
  plans = handhelds.map(((starts_without, habit)) => Plan { ..sound, starts_without, habit })
  expect_real_savings(plans, block_count: 500, seed)
}

test "a depot of twenty saves three packets in four, and the first to leave is loaded early" {
  var plans = List.filled(20, Plan { leaves: 3, loss: 10, starts_without: 10 })
  plans[13].leaves = 0
  var morning = Morning(plans, 500 * 1024, seed: 1)
  first_lacks = 500 - morning.devices[13].blocks.size
  morning.load_all()
  expect morning.saved() >= 3 * morning.repairs
  expect morning.devices[13].loaded_at is some(repairs) and repairs <= first_lacks * 5 / 4
}

test "a morning of lists has the same polls, repairs and totals as one of reports" {
  set_time_limit(120s)
  plans = List.filled_by(40, id => Plan { leaves: id % 4, loss: 10, starts_without: 0 })
  var of_reports = Morning(plans, 2000 * 1024, seed: 1)
  for edit device in of_reports.devices {
    while device.blocks.size > 1800 { device.blocks.swap_remove(of_reports.rng.below(2000)) }
  }

  var of_lists = copy of_reports
  for edit device in of_lists.devices { device.plan.habit = :lists }

  for _ in 0..1000 {
    expect of_lists.transmit() == of_reports.transmit()
    expect of_lists.ask("S") == of_reports.ask("S")
  }

  expect of_lists.devices.all(device => device.loaded_at is not none)
}

test "every repair gives a block to a first carrier who lacks too much to list" {
  plan = Plan { leaves: 0, loss: 0, starts_without: 40, habit: :lists }
  plans = [plan, Plan { ..plan, habit: :reports }, plan, Plan { ..plan, starts_without: 1 }]
  var morning = Morning(plans, 1000 * 1024, seed: 1)
  lacks = 1000 - morning.devices[0].blocks.size
  morning.load_all()
  expect lacks > 300 and morning.devices[0].loaded_at == lacks
}

test "a faulty first handheld that's empty doesn't keep the last blocks from the others" {
  mishap: Mishap = each(:dies_at(1), :hears_only_polls, :chatters)
  var morning = morning_lacking([(Plan { ..empty_lister, mishap }, []), (sound, [300, 399])])
  morning.load_all()
  expect morning.devices[1].loaded_at is some(repairs) and repairs <= 200
}

test "behind a dead first handheld, a faulty one that's empty doesn't hold up the third" {
  mishap: Mishap = each(:hears_only_polls, :chatters)
  var morning = morning_lacking([
    (Plan { ..sound, mishap: :dies_at(1) }, [399]),
    (Plan { ..empty_lister, mishap }, []),
    (sound, [5, 300]),
  ])
  morning.load_all()
  expect morning.devices[2].loaded_at is some(repairs) and repairs <= 10
}

test "an empty handheld that lists is loaded behind a faulty one that lacks only the last block" {
  mishap: Mishap = each(:dies_at(1), :hears_only_polls, :chatters)
  var morning = morning_lacking([(Plan { ..sound, mishap }, [399]), (empty_lister, [])])
  morning.load_all()
  expect morning.devices[1].loaded_at is some(repairs) and repairs <= 800
}

type FewPlans = List<(Plan, Share)> where 1 <= it.size <= 6

test "every handheld that works gets the exact file, when some lack too much to list" (
  drawn: FewPlans,
  seed: Int,
) {
  set_time_limit(120s)
  plans = drawn.map(((plan, _)) => plan)

  // Each also starts without a run of blocks at one end of the file.
  var morning = Morning(plans, 300 * 1024, seed)
  for id, (_, share) in drawn {
    from_start = morning.rng.below(2) == 0
    morning.devices[id].blocks.retain((block, _) => {
      if from_start { block >= 300 - share } else { block < 300 - share / 10 }
    })
  }

  morning.load_all()
}

test "a handheld that misses every nth repair is loaded behind an empty one that hears none" {
  set_time_limit(120s)
  ann = Plan { ..deaf, starts_without: 100 }
  bo = Plan { ..sound, leaves: 1, beat: Beat { period: each(2..=65) } }
  var morning = morning_lacking([(ann, []), (bo, [0])], block_count: 600)
  morning.load(1)
}

type FewFaulty = Int where 1 <= it <= 4
type FewBlocks = Int where 1 <= it <= 6

test "no round of repairs that faulty handhelds settle into keeps a working one unloaded" (
  faulty_count: FewFaulty,
  block_count: FewBlocks,
  seed: Int,
) {
  set_time_limit(120s)
  var rng = random.new(seed)
  blocks = List.filled_by(block_count, block => Int(block))
  for _ in 0..10 {
    var handhelds = List.filled_by(faulty_count, _ => {
      (
        Plan { ..sound, mishap: faults[rng.below(faults.size)] },
        blocks.filter(_ => rng.below(2) == 0),
      )
    })

    // With so few blocks the rounds are short, so it's short periods that can match them.
    id = 1 + rng.below(faulty_count)
    handhelds.insert(id, (sound, blocks.filter(_ => rng.below(2) == 0)))
    for period in 2..=4 {
      for offset in 0..period {
        handhelds[id].0.beat = Beat { period, offset: u8(offset) }
        var morning = morning_lacking(handhelds, block_count)
        morning.load(id)
      }
    }
  }
}

test "no round as long as the time between roll calls keeps a working handheld unloaded" (
  seed: Int,
) {
  set_time_limit(120s)
  var rng = random.new(seed)
  period = 2 << rng.below(6)
  beat = Beat { period, offset: u8(rng.below(3)) }
  first = Plan { ..sound, starts_without: 100, mishap: faults[rng.below(faults.size)] }
  var handhelds: List<(Plan, List<Int>)> = [(first, [])]
  for _ in 0..rng.below(3) { handhelds.push((deaf, [rng.below(64)])) }

  handhelds.push((Plan { ..sound, beat }, [rng.below(64)]))
  var morning = morning_lacking(handhelds, block_count: 64 + rng.below(7))
  morning.load(handhelds.size - 1, max_repairs: 3000)
}

// Each of these rounds is two repairs long, and the last handheld's block is in just one of them.
test "a handheld that misses every second repair is loaded, whatever it takes turns with" {
  bo = Plan { ..sound, beat: Beat { period: 2, offset: each(u8(0), 1) } }
  handhelds: List<(Plan, List<Int>)> = each(
    [(deaf, [0, 1]), (bo, [0])],
    [(deaf, [0]), (deaf, [1, 2]), (bo, [1])],
    [(deaf, [0]), (deaf, [0, 2]), (bo, [2])],
    [(Plan { ..sound, mishap: :dies_at(1) }, [0]), (deaf, [0, 1, 2]), (bo, [1])],
    [(deaf, [0]), (deaf, [1, 2]), (Plan { ..sound, mishap: :chatters }, [0, 1]), (bo, [2])],
  )
  var morning = morning_lacking(handhelds, block_count: 3)
  morning.load(handhelds.size - 1)
}

test "a handheld that misses the repair after each roll call is loaded behind a flickering one" {
  var morning = morning_lacking(
    [
      (Plan { ..sound, mishap: :chatters }, [1]),
      (Plan { ..sound, mishap: :flickers }, [0]),
      (Plan { ..sound, beat: Beat { period: each(2, 64) } }, [0]),
    ],
    block_count: 2,
  )
  morning.load(2)
}

test "a handheld that misses every second repair is loaded behind one that lets it into just those" {
  bo = Plan { ..sound, beat: Beat { period: 2 } }
  var morning = morning_lacking([(deaf, [0]), (deaf, [1]), (bo, [1])], block_count: 2)
  first_block = copy morning.devices[1].blocks
  while morning.devices[2].loaded_at is none {
    expect morning.repairs <= 1000
    morning.devices[1].blocks = if morning.repairs % 2 == 0 { first_block } else { Map() }
    morning.report(1)
    morning.take_step()
  }
}
