// Carries out the repeater's requests.
import ./delivery { Delivery }
import ./depot { Depot, Refusal }
import ./wire

pub fn answer(edit depot: Depot, file: Delivery, request: [u8]) -> List<u8> {
  proved require depot.block_count == file.block_count()

  // No request but a report changes what any handheld has confirmed.
  claim depot.handhelds.size == old depot.handhelds.size
  claim request.starts_with("R")
    or every i, was in old depot.handhelds { identical(depot.handhelds[i].missing, was.missing) }

  carry_out(edit depot, file, request) catch refusal { wire.encode_refusal(refusal) }
}

fn carry_out(edit depot: Depot, file: Delivery, request: [u8]) -> List<u8> fails Refusal {
  proved require depot.block_count == file.block_count()

  match wire.parse_request(request) else fail :bad_request {
    :next => wire.encode_transmission(depot.next(), file)
    :status => wire.encode_status(depot)
    :sign_off(id) => {
      depot.sign_off(id)
      wire.encode_accepted()
    }
    :report(id, tag, held) => {
      if tag != wire.tag_of(file) { fail :other_file }
      depot.report(id, held)
      wire.encode_accepted()
    }
  }
}
