// What the server knows about one carrier's handheld.
import bitset { BitSet }
import ./delivery { BlockCount }
import ./roster { Carrier }

// The radio loses polls and reports too, so one that goes unanswered doesn't mean much.
const polls_until_quiet = 3

// One or two failed tries in a row may only be bad luck.
const tries_until_stalled = 3

pub type Presence = unheard | checked_in | signed_off

pub type Handheld {
  pub readonly carrier: Carrier,
  pub readonly block_count: BlockCount,
  pub readonly presence: Presence,

  // The blocks that its latest report didn't confirm.
  pub readonly missing: BitSet,

  // Those of them that haven't been sent to it since. The rest may or may not have arrived. A quiet
  // handheld wants none, so that no air time is spent on it alone.
  pub readonly wanted: BitSet,

  // How many times in a row it has been sent repairs, and then reported no new block.
  failed_tries: Size = 0,

  // How many of its reports have left out a block that it had confirmed. A new block doesn't clear
  // these, or a handheld that keeps losing and finding one would never give way.
  relapses: Size = 0,

  pub readonly has_been_tried: Bool = false,
  unanswered_polls: Size = 0,
}
  claim every block: Int {
    if @wanted.has(block) { @missing.has(block) }
  }
  claim every block: Int {
    if @missing.has(block) { 0 <= block < @block_count }
  }

pub fn Handheld.new(take carrier: Carrier, block_count: BlockCount) -> Handheld {
  missing = BitSet.new().complement(block_count)
  Handheld { carrier, block_count, presence: :unheard, missing, wanted: missing }
}

// The same handheld, under a new roster's name and time.
pub fn Handheld.reassigned_to(self, take carrier: Carrier) -> Handheld {
  Handheld { ..self, carrier }
}

pub fn Handheld.id(self) -> roster.HandheldId { @carrier.handheld }

pub fn Handheld.has_checked_in(self) -> Bool { @presence is :checked_in }

pub fn Handheld.is_loaded(self) -> Bool { @missing.is_empty() }

pub fn Handheld.is_waiting(self) -> Bool {
  claim result == (@has_checked_in() and any block: Int { @missing.has(block) })

  @has_checked_in() and not @is_loaded()
}

pub fn Handheld.is_quiet(self) -> Bool { @unanswered_polls >= polls_until_quiet }

pub fn Handheld.is_answering(self) -> Bool {
  claim result == (@is_waiting() and @unanswered_polls < 3)

  @is_waiting() and not @is_quiet()
}

// Its carrier's time has come, and it's quiet. One who's late but answering is still at the depot.
pub fn Handheld.has_gone(self, now: Moment) -> Bool {
  claim result == (@carrier.leaves <= now and @unanswered_polls >= 3)

  now >= @carrier.leaves and @is_quiet()
}

pub fn Handheld.is_in_line(self, now: Moment) -> Bool {
  claim result == (@is_waiting() and (now < @carrier.leaves or @unanswered_polls < 3))

  // While a handheld is answering, the clock never costs its carrier their place.
  claim if @is_answering() { result }

  @is_waiting() and not @has_gone(now)
}

pub fn Handheld.setbacks(self) -> Int { @failed_tries + @relapses }

// It's answering, but keeps gaining nothing from its repairs.
pub fn Handheld.is_stalled(self) -> Bool {
  claim result == (@is_answering() and @failed_tries >= 3)

  @is_answering() and @failed_tries >= tries_until_stalled
}

// It has been sent all that it's missing, so only a report can show what's left to do.
pub fn Handheld.owes_report(self) -> Bool { @is_answering() and @wanted.is_empty() }

// It hasn't reported since the last poll that asked it, and is still expected to.
pub fn Handheld.is_overdue(self) -> Bool {
  claim result
    == (@presence != :signed_off
      and @unanswered_polls > 0
      and any block: Int { @missing.has(block) })

  not @is_loaded() and @presence is not :signed_off and @unanswered_polls > 0
}

// It's overdue, or gets nothing more until it reports. Its signal may be weak, so it needs many
// chances to.
pub fn Handheld.belongs_in_every_poll(self) -> Bool {
  not @is_loaded() and (not @has_checked_in() or @wanted.is_empty() or @is_overdue())
}

pub spec fn is_in_leaving_order(handhelds: [Handheld]) -> Bool {
  every i in 0..handhelds.size {
    every j in i..handhelds.size { handhelds[i].carrier.leaves <= handhelds[j].carrier.leaves }
  }
}

// How many of these blocks it hasn't confirmed.
pub spec fn Handheld.gaps_in(self, blocks: [Size]) -> Int {
  blocks.count(block => @missing.has(block))
}

// Whether it's the same handheld as `was`, and has said nothing since.
pub spec fn Handheld.stands_as(self, was: Handheld) -> Bool {
  identical(@carrier, was.carrier)
    and identical(@missing, was.missing)
    and @presence == was.presence
}

// Whether nothing is known of it, as at the start of the morning.
pub spec fn Handheld.is_new(self) -> Bool {
  @presence is :unheard
    and @setbacks() == 0
    and not @has_been_tried
    and @unanswered_polls == 0
    and every block in 0..@block_count { @missing.has(block) and @wanted.has(block) }
}

// Whether all that's known of it is as it `was`, apart from its carrier.
pub spec fn Handheld.has_record_of(self, was: Handheld) -> Bool {
  identical(self, Handheld { ..was, carrier: @carrier })
}

// Whether it has been sent nothing since its latest report, and wants all that it's missing.
pub spec fn Handheld.is_up_to_date(self) -> Bool {
  not @has_been_tried and every block: Int { @wanted.has(block) == @missing.has(block) }
}

pub spec fn Handheld.has_just_reported(self) -> Bool {
  @has_checked_in() and @is_up_to_date() and @unanswered_polls == 0
}

// Whether it's the handheld that it `was`, with the same blocks, but signed off.
pub spec fn Handheld.is_signed_off_from(self, was: Handheld) -> Bool {
  @presence is :signed_off and identical(@missing, was.missing) and identical(@wanted, was.wanted)
}

// Whether it's the handheld that it `was`, after one more poll that it hasn't answered.
pub spec fn Handheld.was_polled(self, was: Handheld) -> Bool {
  @stands_as(was)
    and @has_been_tried == was.has_been_tried
    and @unanswered_polls
      == if was.is_quiet() { was.unanswered_polls } else { was.unanswered_polls + 1 }
    and every block: Int {
      @wanted.has(block) == (was.wanted.has(block) and not @is_quiet())
    }
}

// Whether it's the handheld that it `was`, after these blocks were sent to it.
pub spec fn Handheld.was_sent(self, blocks: [Size], was: Handheld) -> Bool {
  @stands_as(was)
    and @has_been_tried
    and @unanswered_polls == was.unanswered_polls
    and every block: Int {
      @wanted.has(block) == (was.wanted.has(block) and every sent in blocks { sent != block })
    }
}

// A report replaces the one before it, so a handheld that has lost blocks gets them again.
pub fn Handheld.record_report(edit self, take missing: BitSet) {
  proved require every block: Int {
    if missing.has(block) { 0 <= block < @block_count }
  }

  has_new_block = not missing.has_all(@missing)
  if has_new_block { @failed_tries = 0 } else if @has_been_tried { @failed_tries += 1 }
  if not @missing.has_all(missing) { @relapses += 1 }

  @has_been_tried = false
  @presence = :checked_in
  @missing = missing
  @wanted = @missing
  @unanswered_polls = 0
}

pub fn Handheld.record_poll(edit self) {
  claim @was_polled(old self) and @block_count == old @block_count

  if not @is_quiet() { @unanswered_polls += 1 }
  if @is_quiet() { @wanted.clear() }
}

// Sending a block confirms nothing. It only keeps that block from being chosen for this handheld
// again before its next report.
pub fn Handheld.record_sent(edit self, blocks: [Size]) {
  claim @was_sent(blocks, old self) and @block_count == old @block_count

  @wanted.remove_all(BitSet.of(blocks))
  @has_been_tried = true
}

pub fn Handheld.sign_off(edit self) { @presence = :signed_off }
