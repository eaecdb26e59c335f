// Chooses what to transmit next, and says what a depot can rely on in that choice.
//
// The schedule says when to poll, the audience who a repair is for, and the planner which blocks it
// has.
part of depot

import ./audience {
  Audience, is_by_lot, is_first_answering, is_first_at, is_stuck_behind, keeps_failing,
}
import ./repair { Repair }
import ./schedule { awaits_report }

// A poll describes the file, and asks some of the handhelds to report.
pub type Transmission = poll(asked: BitSet) | repair(Repair)

// Whether the repair is meant for a handheld that's missing this block, and whose carrier leaves no
// later than this one's.
spec fn Depot.is_needed_ahead_of(self, handheld: Handheld, block: Int, sent: Repair) -> Bool {
  any other in @handhelds {
    other.carrier.leaves <= handheld.carrier.leaves
      and sent.meant_for.has(other.id())
      and other.missing.has(block)
  }
}

// Whether those who leave no later are reason enough to leave this handheld out. Either any block
// that it wants would spoil the repair for one of them, or their own blocks fill it, or it's
// missing two of those.
pub spec fn Depot.has_no_room_for(self, handheld: Handheld, sent: Repair) -> Bool {
  (every block: Int {
    if handheld.wanted.has(block) { @is_needed_ahead_of(handheld, block, sent) }
  })
    or any count in 0..=sent.blocks.size {
      (count == 64 or handheld.gaps_in(sent.blocks[..count]) >= 2)
        and every block in sent.blocks[..count] { @is_needed_ahead_of(handheld, block, sent) }
    }
}

// Whether no poll is due, and either the first to leave is answering, or somebody else is and none
// of those has been sent anything since it reported.
pub spec fn Depot.is_ready_for_repair(self, now: Moment) -> Bool {
  @schedule.repairs_until_roll_call > 0
    and not awaits_report(@handhelds)
    and not @schedule.owes_reminder(@handhelds)
    and (is_first_answering(@handhelds, now) or @are_others_ready())
}

spec fn Depot.are_others_ready(self) -> Bool {
  (any handheld in @handhelds { handheld.is_answering() }) and every handheld in @handhelds {
    if handheld.is_answering() { handheld.is_up_to_date() }
  }
}

// Chooses what to transmit, and records that it was sent.
pub fn Depot.next(edit self, now: Moment) -> Transmission {
  claim if result is :repair(sent) {
    every block in sent.blocks { block < @block_count }
  }

  // Nothing that's transmitted changes what a handheld has confirmed.
  claim @handhelds.size == old @handhelds.size
  claim every i, was in old @handhelds { @handhelds[i].stands_as(was) }

  // Every handheld that a repair is meant for has confirmed all but one of its blocks, and its
  // carrier hasn't gone.
  claim if result is :repair(sent) {
    every id: Int {
      if sent.meant_for.has(id) {
        any handheld in old @handhelds {
          handheld.id() == id and handheld.is_in_line(now) and handheld.gaps_in(sent.blocks) == 1
        }
      }
    }
  }

  // Each repair helps a carrier who's in line, and nobody who's in line leaves before them.
  claim if result is :repair(sent) {
    any first in old @handhelds {
      first.is_in_line(now)
        and sent.meant_for.has(first.id())
        and first.gaps_in(sent.blocks) == 1
        and every other in old @handhelds {
          if other.is_in_line(now) { first.carrier.leaves <= other.carrier.leaves }
        }
    }
  }

  // If that one wants a block, it gets one that it wants.
  claim if result is :repair(sent) {
    every at, first in old @handhelds {
      if is_first_at(old @handhelds, at, now) and not first.wanted.is_empty() {
        any block in sent.blocks { first.wanted.has(block) }
      }
    }
  }

  // The planner gets a lot for just the repairs that the next claim takes to be planned by lot.
  spec by_lot = is_by_lot(old @handhelds, old @repairs_sent, now)
  claim before repair.plan(_, _, lot) { (lot is not none) == by_lot }

  // A later carrier never keeps a handheld out of a repair, unless it's quiet or keeps failing. In
  // one that's planned by lot, it may give way only to a later one that's stalled.
  claim if result is :repair(sent) {
    every handheld in old @handhelds {
      may_give_way = if by_lot {
        is_stuck_behind(handheld, old @handhelds)
      } else {
        keeps_failing(handheld, old @handhelds, now)
      }

      if handheld.is_answering() and not may_give_way {
        sent.meant_for.has(handheld.id()) or (old self).has_no_room_for(handheld, sent)
      }
    }
  }

  // However it has fared, a handheld that answers a roll call is left out of the next repair only
  // if there's no room for it.
  claim if result is :repair(sent) and old @schedule.repairs_until_roll_call == 64 {
    every handheld in old @handhelds {
      if handheld.is_answering() and handheld.is_up_to_date() {
        sent.meant_for.has(handheld.id()) or (old self).has_no_room_for(handheld, sent)
      }
    }
  }

  // Each repair has a block that's wanted by a handheld that it's meant for.
  claim if result is :repair(sent) {
    any handheld in old @handhelds {
      sent.meant_for.has(handheld.id()) and any block in sent.blocks { handheld.wanted.has(block) }
    }
  }

  // The totals count each repair once, and no poll.
  claim if result is :repair(sent) {
    @repairs_sent == old @repairs_sent + 1 and @ledger.has_added(sent, old @handhelds, old @ledger)
  } else {
    @repairs_sent == old @repairs_sent and identical(@ledger, old @ledger)
  }

  // A block that's been sent to a handheld isn't wanted again until it reports, so no saving is
  // counted twice. Every other block stays wanted, unless the handheld goes quiet.
  claim every i, was in old @handhelds {
    match result {
      :repair(sent) if sent.meant_for.has(was.id()) => @handhelds[i].was_sent(sent.blocks, was)
      :poll(asked) if asked.has(was.id()) => @handhelds[i].was_polled(was)
      else => identical(@handhelds[i], was)
    }
  }

  // It does send a repair whenever nothing calls for a poll, even if the first to leave is quiet.
  claim if (old self).is_ready_for_repair(now) { result is :repair(_) }

  spec is_short_poll = (old @schedule).needs_short_poll(old @handhelds)

  // A poll asks only handhelds that aren't loaded. A roll call asks them all, and any other asks
  // those that are overdue or will get nothing more until they're heard.
  claim if result is :poll(asked) {
    every id: Int {
      asked.has(id) == any handheld in old @handhelds {
        handheld.id() == id
          and not handheld.is_loaded()
          and (not is_short_poll
            or handheld.is_overdue()
            or not handheld.has_checked_in()
            or handheld.wanted.is_empty())
      }
    }
  }

  // The repeater is never told that everyone is loaded when somebody isn't.
  claim if result is :poll(asked) and asked.is_empty() {
    every handheld in old @handhelds { handheld.missing.is_empty() }
  }

  // No more than 8 repairs in a row pass an overdue handheld by.
  claim if awaits_report(old @handhelds) or (old @schedule).owes_reminder(old @handhelds) {
    result is :poll(_)
  }

  claim @schedule.repairs_since_poll
    == if result is :repair(_) { old @schedule.repairs_since_poll + 1 } else { 0 }

  // The first packet after a number has been added is a roll call.
  claim if old @schedule.has_newcomer {
    result is :poll(asked)
      and every handheld in old @handhelds { asked.has(handheld.id()) != handheld.is_loaded() }
  }

  claim not @schedule.has_newcomer

  // A roll call comes after 64 repairs at most, and nothing but a roll call puts it off.
  claim @schedule.repairs_until_roll_call == match result {
    :repair(_) => old @schedule.repairs_until_roll_call - 1
    :poll(_) => if is_short_poll { old @schedule.repairs_until_roll_call } else { 64 }
  }

  if @schedule.is_short_poll_due(@handhelds) {
    @schedule.record_short_poll()
    return @poll(@ids_where(handheld => handheld.belongs_in_every_poll()))
  }

  if not @schedule.is_roll_call_due() {
    audience = Audience(@handhelds, @schedule, @repairs_sent, now)
    if repair.plan(audience.members, @block_count, audience.lot) is some(planned) {
      proof @blames_earlier(audience.members, planned)
      @record_repair(planned)
      return :repair(planned)
    }
  }

  @schedule.record_roll_call()
  @poll(@ids_where(handheld => not handheld.is_loaded()))
}

// The planner sees only its audience, in which those who are earlier leave no later.
proof fn Depot.blames_earlier(self, audience: [read Handheld], sent: Repair) {
  require every member in audience {
    any handheld in @handhelds { identical(handheld, member) }
  }

  require every i in 0..audience.size {
    every j in i..audience.size { audience[i].carrier.leaves <= audience[j].carrier.leaves }
  }

  require every at, member in audience {
    if member.gaps_in(sent.blocks) == 1 {
      sent.meant_for.has(member.id())
    } else {
      repair.is_crowded_out(member, sent.blocks, audience[..at])
    }
  }

  claim every member in audience {
    sent.meant_for.has(member.id()) or @has_no_room_for(member, sent)
  }

  prove every at, member in audience {
    every block: Int {
      if repair.is_in_the_way(block, sent.blocks, audience[..at]) {
        @is_needed_ahead_of(member, block, sent)
      }
    }
  }
}

fn Depot.poll(edit self, take asked: BitSet) -> Transmission {
  claim result is :poll(polled) and identical(polled, asked)
  claim every i, was in old @handhelds {
    if asked.has(was.id()) { @handhelds[i].was_polled(was) } else { identical(@handhelds[i], was) }
  }

  for edit handheld in @handhelds {
    if asked.has(handheld.id()) { handheld.record_poll() }
  }

  :poll(asked)
}

fn Depot.record_repair(edit self, sent: Repair) {
  proved require @schedule.repairs_until_roll_call > 0
  proved require every handheld in @handhelds {
    if sent.meant_for.has(handheld.id()) { handheld.gaps_in(sent.blocks) == 1 }
  }

  claim @schedule.repairs_until_roll_call == old @schedule.repairs_until_roll_call - 1
  claim @schedule.repairs_since_poll == old @schedule.repairs_since_poll + 1
  claim @repairs_sent == old @repairs_sent + 1
  claim @ledger.has_added(sent, old @handhelds, old @ledger)
  claim every i, was in old @handhelds {
    if sent.meant_for.has(was.id()) {
      @handhelds[i].was_sent(sent.blocks, was)
    } else {
      identical(@handhelds[i], was)
    }
  }

  @schedule.record_repair(sent.meant_for)
  @repairs_sent += 1
  @ledger.record(sent, @handhelds)
  for edit handheld in @handhelds {
    if sent.meant_for.has(handheld.id()) { handheld.record_sent(sent.blocks) }
  }
}
