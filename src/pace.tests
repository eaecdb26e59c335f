// How many repairs it takes to load each carrier, in a depot of a real size.
import bitset { BitSet }
import random
import ./depot { Depot }
import ./roster { Carrier }

const carrier_count = 40
const block_count = 2000

// Returns how many repairs had been sent when each handheld was loaded, in leaving order. Each
// starts without a tenth of the blocks, apart from an empty one, and the radio loses a tenth of the
// packets each way. If the first drives off, their time has passed, and they report just once.
fn repairs_until_loaded(
  seed: Int,
  empty: Size? = none,
  first_drives_off: Bool = false,
) -> List<Int> {
  var rng = random.new(seed), carriers = List<Carrier>(), gaps = List<BitSet>()
  for id in 0..carrier_count {
    carriers.push(Carrier { handheld: id, name: "", leaves: Moment.epoch() + 1m * id })
    var missing = BitSet.new()
    for block in 0..block_count {
      if rng.below(10) == 0 or empty == id { missing.add(block) }
    }

    gaps.push(missing)
  }

  var depot = Depot(carriers, block_count), repairs = List.filled(carrier_count, 0)
  now = if first_drives_off { Moment.epoch() + 1s } else { Moment.epoch() - 1h }
  if first_drives_off { depot.report(0, :lacks(gaps[0])) }
  for _ in 0..10_000 {
    match depot.next(now) {
      :poll(asked) => {
        if depot.loaded().count() == carrier_count - if first_drives_off { 1 } else { 0 } {
          return repairs
        }

        for id in asked.list() {
          if first_drives_off and id == 0 { continue }
          if rng.below(10) == 0 or rng.below(10) == 0 { continue }
          depot.report(id, :lacks(gaps[id]))
          repairs[id] = Int(depot.repairs_sent)
        }
      }
      :repair(sent) => {
        for edit missing in gaps {
          if rng.below(10) == 0 { continue }
          [lost] = sent.blocks.filter(block => missing.has(block))[..] else continue
          missing.remove(lost)
        }
      }
    }
  }

  panic("somebody was never loaded")
}

test "an empty handheld that leaves last doesn't hold up the other 39" {
  set_time_limit(120s)
  repairs = repairs_until_loaded(seed: each(1..=3), empty: 39)
  expect repairs[..39].max() is some(most) and most <= 450
  expect repairs[39] <= 2800
}

test "a first carrier who drives off with an empty handheld doesn't hold up the other 39" {
  set_time_limit(120s)
  repairs = repairs_until_loaded(seed: each(1..=3), empty: 0, first_drives_off: true)
  expect repairs.max() is some(most) and most <= 450
}

test "behind an empty handheld, the second to leave doesn't wait for what later ones want" {
  set_time_limit(120s)
  expect repairs_until_loaded(seed: 1, empty: 0)[1] <= 450
}

test "ten ordinary mornings take at most a tenth more repairs than if nobody were ever left out" {
  set_time_limit(120s)
  var total = 0
  for seed in 1..=10 {
    total += repairs_until_loaded(seed).max() else panic("there are 40")
  }

  // This is what they took when blocks were combined only if no handheld was missing both.
  with_nobody_left_out = 3037
  expect total <= with_nobody_left_out * 11 / 10
}
