// Long mornings, seen from the side of a carrier who's waiting. These know nothing of the depot's
// rules on who gives way.
import bitset { BitSet }
import random
import ./depot { Depot }
import ./report { Report }
import ./roster { Carrier }

// Enough for several roll calls.
const block_count = 300

table Gaps  | percent: Int {
  one_block | 0
  a_few     | 1
  many      | 40
  most      | 80
}

type FewTimes = Int where 0 <= it <= 8

// A handheld that hears every poll. It loses some repairs in a row, and some of its reports leave
// out a block that it had.
data Luck { starts_without: Gaps, lost_repairs: FewTimes, lost_blocks: FewTimes, is_deaf: Bool }
type Lucks = List<Luck> where 3 <= it.size <= 6

type Listener { luck: Luck, missing: BitSet, confirmed_missing: BitSet, passed_over: Int = 0 }

fn Listener.report(edit self) -> Report {
  if @luck.lost_blocks > 0 and @missing.complement(block_count).last() is some(block) {
    @luck.lost_blocks -= 1
    @missing.add(block)
  }

  @confirmed_missing = @missing
  :lacks(@missing)
}

fn Listener.hear(edit self, blocks: [Size]) {
  [lost] = blocks.filter(block => @missing.has(block))[..] else return
  if @luck.lost_repairs > 0 {
    @luck.lost_repairs -= 1
  } else if not @luck.is_deaf {
    @missing.remove(lost)
  }
}

test "nobody is left out of more than 64 repairs in a row that could have helped them for free" (
  lucks: Lucks,
  seed: Int,
) {
  var rng = random.new(seed), carriers = List<Carrier>(), listeners = List<Listener>()
  for id, luck in lucks {
    carriers.push(Carrier { handheld: id, name: "", leaves: Moment.epoch() + 1m * id })
    var missing = BitSet.of([Size(rng.below(block_count))])
    for block in 0..block_count {
      if rng.below(100) < luck.starts_without.percent { missing.add(block) }
    }

    listeners.push(Listener { luck, missing, confirmed_missing: missing })
  }

  var depot = Depot(carriers, block_count)
  for _ in 0..500 {
    match depot.next(Moment.epoch()) {
      :poll(asked) => {
        for id in asked.list() { depot.report(id, listeners[id].report()) }
      }
      :repair(sent) => {
        // Adding one of these would spoil the repair for somebody that it's meant for.
        var taken = BitSet.new()
        for id in sent.meant_for.list() { taken.add_all(listeners[id].confirmed_missing) }

        for edit listener in listeners {
          had_room = not taken.has_all(listener.confirmed_missing)
            and not listener.confirmed_missing.has_any(BitSet.of(sent.blocks))
          listener.passed_over = if had_room { listener.passed_over + 1 } else { 0 }
          expect listener.passed_over <= 64
          listener.hear(sent.blocks)
        }
      }
    }
  }
}
