// Carries out the repeater's requests.
import ./delivery { Delivery }
import ./depot { Depot, Refusal }
import ./protocol
import ./wire

// The code that a request has to be refused with, if any.
pub spec fn refusal_for(depot: Depot, file: Delivery, request: [u8]) -> u8? {
  if not protocol.is_request(request) { return 1 }
  if request == "N" or request == "S" { return none }
  if not protocol.is_sign_off(request) and not protocol.has_tag_of(request, file) { return 3 }
  if not depot.lists(protocol.handheld_in(request)) { return 2 }
  if protocol.is_report(request) and any block: Int {
    block >= depot.block_count and protocol.says_it_holds(request, block)
  } {
    return 4
  }

  if protocol.is_list(request) and any block: Int {
    block >= depot.block_count and protocol.says_it_lacks(request, block)
  } {
    return 4
  }

  none
}

pub fn answer(edit depot: Depot, file: Delivery, request: [u8], now: Moment) -> List<u8> {
  proved require depot.block_count == file.block_count()
  claim result.size <= wire.max_reply_size

  // No request changes the roster, and only a report or a list changes what a handheld has
  // confirmed.
  claim depot.handhelds.size == old depot.handhelds.size
  claim every i, was in old depot.handhelds { identical(depot.handhelds[i].carrier, was.carrier) }
  claim request.starts_with("R")
    or request.starts_with("L")
    or every i, was in old depot.handhelds { identical(depot.handhelds[i].missing, was.missing) }

  // A request is refused just when it has to be, and then changes nothing.
  spec refused_with = refusal_for(old depot, file, request)
  claim if refused_with is some(code) { result == ['e', code] and identical(depot, old depot) }
  claim if refused_with is none and request != "N" and request != "S" {
    result == "k" and depot.differs_only_at(old depot, protocol.handheld_in(request))
  }

  // A report gives the handheld that it names just the blocks that it names.
  claim every handheld in depot.handhelds {
    if refused_with is none
        and protocol.is_report(request)
        and handheld.id() == protocol.handheld_in(request) {
      handheld.has_just_reported() and every block in 0..depot.block_count {
        handheld.missing.has(block) != protocol.says_it_holds(request, block)
          and handheld.wanted.has(block) == handheld.missing.has(block)
      }
    }
  }

  // After a list, a handheld is taken to lack just the blocks that it names.
  claim every handheld in depot.handhelds {
    if refused_with is none
        and protocol.is_list(request)
        and handheld.id() == protocol.handheld_in(request) {
      handheld.has_just_reported() and every block in 0..depot.block_count {
        handheld.missing.has(block) == protocol.says_it_lacks(request, block)
          and handheld.wanted.has(block) == protocol.says_it_lacks(request, block)
      }
    }
  }

  claim every i, was in old depot.handhelds {
    if protocol.is_sign_off(request) and was.id() == protocol.handheld_in(request) {
      depot.handhelds[i].is_signed_off_from(was)
    }
  }

  // The reply to Next is the one transmission that the depot chose, and nothing else chooses one.
  claim if request == "N" {
    Depot.next.calls.size == 1
      and (any Depot.next returned chosen { wire.carries(result, chosen, file) })
      and Depot.report never called
      and Depot.sign_off never called
  } else {
    Depot.next never called
  }

  // Whoever a repair's bytes say that it's for can use the blocks that they list, and that includes
  // the first to leave. Nobody who has gone counts.
  claim if result.starts_with("x") {
    protocol.is_repair_of(result, file) and every id: Int {
      if protocol.is_meant_for(result, id) {
        any handheld in old depot.handhelds {
          handheld.id() == id
            and handheld.is_in_line(now)
            and handheld.gaps_in(protocol.blocks_in(result)) == 1
        }
      }
    }
  }

  claim if result.starts_with("x") {
    any first in old depot.handhelds {
      first.is_in_line(now)
        and protocol.is_meant_for(result, first.id())
        and every other in old depot.handhelds {
          if other.is_in_line(now) { first.carrier.leaves <= other.carrier.leaves }
        }
    }
  }

  claim if request == "S" {
    identical(depot, old depot)
      and protocol.is_status(result, depot.repairs_sent, depot.transmissions_saved())
      and every id: Int { protocol.says_is_loaded(result, id) == depot.has_loaded(id) }
  }

  carry_out(edit depot, file, request, now) catch refusal { wire.encode_refusal(refusal) }
}

fn carry_out(edit depot: Depot, file: Delivery, request: [u8], now: Moment) -> List<u8>
    fails Refusal {
  proved require depot.block_count == file.block_count()

  match wire.parse_request(request) else fail :bad_request {
    :next => wire.encode_transmission(depot.next(now), file)
    :status => wire.encode_status(depot)
    :sign_off(id) => {
      depot.sign_off(id)
      wire.encode_accepted()
    }
    :report(id, tag, report) => {
      if tag != wire.tag_of(file) { fail :other_file }
      depot.report(id, report)
      wire.encode_accepted()
    }
  }
}
