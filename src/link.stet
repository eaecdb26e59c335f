// Makes each of the repeater's requests happen once, and in order, over a network that loses,
// repeats and reorders datagrams.
//
// A request is carried out only if it has the current ticket, and its reply brings the next one.
import net
import ./delivery { Delivery }
import ./depot { Depot }
import ./protocol
import ./requests
import ./wire

// The request's letter and its ticket.
const header_size = 9

// A reply comes after a letter and two tickets.
const max_reply_size = 17 + wire.max_reply_size

type Exchange { sender: net.Peer, request: List<u8>, reply: List<u8> }
  claim @reply.size <= max_reply_size

pub type Link { pub readonly ticket: u64, last: Exchange? = none }

// Give each run of the server a random ticket, so that an earlier run's requests don't count.
pub fn Link.new(ticket: u64) -> Link { Link { ticket } }

// Returns the reply, or none if it isn't a request.
pub fn Link.respond(
  edit self,
  edit depot: Depot,
  file: Delivery,
  sender: net.Peer,
  request: [u8],
  now: Moment,
) -> List<u8>? {
  proved require depot.block_count == file.block_count()
  claim if result is some(reply) { reply.size <= max_reply_size }

  // A request with the current ticket is carried out once, and uses up that ticket.
  spec is_current = request.starts_with("Q") and request.be64(1) == old @ticket
  claim before requests.answer(_, _, message, at) {
    is_current and message == request[9..] and at == now
  }

  claim if is_current {
    @ticket == old @ticket +% 1
      and requests.answer.calls.size == 1
      and result is some(reply)
      and (any requests.answer returned message {
        protocol.is_reply(reply, request, @ticket, message)
      })
      and @last is some(last)
      and last.sender == sender
      and last.request == request
      and last.reply == reply
  }

  // Any other changes nothing. Its reply has none of the file, unless it's a repeat of the last
  // request from the same sender.
  claim if not is_current { identical(depot, old depot) and identical(self, old self) }
  claim if not request.starts_with("Q") or request.size < 9 {
    result is none
  } else if @last is some(last) and last.sender == sender and last.request == request {
    result == last.reply
  } else {
    result is some(reply) and protocol.is_reply(reply, request, @ticket, "t")
  }

  if not request.starts_with("Q") { return none }
  ticket = try request.be64(1)

  if ticket == @ticket {
    @ticket +%= 1
    reply = @reply_to(ticket, requests.answer(edit depot, file, request[header_size..], now))
    @last = Exchange { sender, request, reply }
    return reply
  }

  // The reply may have been lost. It goes only to the same sender, or a copy of the request with a
  // forged address could aim large packets at a stranger.
  if @last is some(last) and last.sender == sender and last.request == request { return last.reply }
  @reply_to(ticket, "t")
}

fn Link.reply_to(self, ticket: u64, message: [u8]) -> List<u8> {
  claim result.size == 17 + message.size and result[0] == 'A' and result[17..] == message
  claim result.be64(1) == ticket and result.be64(9) == @ticket

  concat(["A", ticket.be_bytes(), @ticket.be_bytes(), message])
}
