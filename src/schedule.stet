// When the handhelds are polled. A roll call asks everyone who isn't loaded, and a short poll asks
// just those that can't wait for it.
import bitset { BitSet }
import ./handheld { Handheld }

// Reports take air time, but they show what was lost, and a block can't be combined freely until
// it's confirmed.
const repairs_per_roll_call = 64

// While any handheld is overdue, there's a poll this often, as the last may only have been lost.
const repairs_per_reminder = 8

pub type Schedule {
  pub readonly repairs_since_poll: Size = 0,
  pub readonly repairs_until_roll_call: Size = 0,
  pub readonly served_since_roll_call: BitSet = BitSet.new(),

  // A number has joined the roster since the last roll call.
  pub readonly has_newcomer: Bool = false,
}
  claim @repairs_until_roll_call <= 64
  claim if @repairs_until_roll_call == 64 { @served_since_roll_call.is_empty() }
  claim if @has_newcomer { @repairs_until_roll_call == 0 }

// The morning begins with a roll call.
pub fn Schedule.new() -> Schedule { Schedule {} }

// Whether a handheld that's answering has been sent all that it said it lacks.
pub spec fn awaits_report(handhelds: [Handheld]) -> Bool {
  any handheld in handhelds { handheld.is_answering() and handheld.wanted.is_empty() }
}

// Whether 8 repairs have gone by since the last poll, and a handheld is overdue.
pub spec fn Schedule.owes_reminder(self, handhelds: [Handheld]) -> Bool {
  @repairs_since_poll >= 8 and any handheld in handhelds { handheld.is_overdue() }
}

// Whether a poll is due that isn't a roll call. A reminder becomes the roll call if that's due too,
// and nothing goes ahead of a newcomer's.
pub spec fn Schedule.needs_short_poll(self, handhelds: [Handheld]) -> Bool {
  not @has_newcomer
    and if @owes_reminder(handhelds) {
      @repairs_until_roll_call > 0
    } else {
      awaits_report(handhelds)
    }
}

pub fn Schedule.is_short_poll_due(self, handhelds: [Handheld]) -> Bool {
  claim result == @needs_short_poll(handhelds)
  claim if awaits_report(handhelds) or @owes_reminder(handhelds) { result or @is_roll_call_due() }

  if @has_newcomer { return false }
  if @repairs_since_poll >= repairs_per_reminder
      and handhelds.any(handheld => handheld.is_overdue()) {
    return not @is_roll_call_due()
  }

  handhelds.any(handheld => handheld.owes_report())
}

pub fn Schedule.is_roll_call_due(self) -> Bool { @repairs_until_roll_call == 0 }

pub fn Schedule.record_newcomer(edit self) {
  @repairs_until_roll_call = 0
  @has_newcomer = true
}

pub fn Schedule.record_short_poll(edit self) { @repairs_since_poll = 0 }

pub fn Schedule.record_roll_call(edit self) {
  self = Schedule { repairs_until_roll_call: repairs_per_roll_call }
}

pub fn Schedule.record_repair(edit self, meant_for: BitSet) {
  proved require not @is_roll_call_due()

  @repairs_since_poll += 1
  @repairs_until_roll_call -= 1
  @served_since_roll_call.add_all(meant_for)
}
