// Carries out the repeater's requests.
import ./delivery { Delivery }
import ./depot { Depot, Refusal }
import ./wire

pub fn answer(edit depot: Depot, file: Delivery, request: [u8]) -> List<u8> {
  carry_out(edit depot, file, request) catch refusal { wire.encode_refusal(refusal) }
}

fn carry_out(edit depot: Depot, file: Delivery, request: [u8]) -> List<u8> fails Refusal {
  match wire.parse_request(request) else fail :bad_request {
    :next => wire.encode_transmission(depot.next(), file)
    :status => wire.encode_status(depot)
    :sign_off(id) => {
      depot.sign_off(id)
      wire.encode_accepted()
    }
    :report(id, tag, held) => {
      if tag != wire.tag_of(file) { fail :other_file }
      depot.report(id, held)
      wire.encode_accepted()
    }
  }
}
