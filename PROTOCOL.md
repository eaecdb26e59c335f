# The protocol

The repeater sends the server one request in a UDP datagram, and gets one reply. It asks for the next packet whenever the radio is free, so it sets the pace.

Numbers are unsigned and big-endian. The file is cut into **blocks** of 1,024 bytes, numbered from 0, and the last is filled out with zeros. A **tag** is the first 8 bytes of the file's SHA-256. A **set** takes the rest of its message: n is in it if bit n % 8 of byte n / 8 is 1, counting from the lowest bit, and zero bytes at its end may be left out.

## Datagrams
| Sender | Layout |
|-|-|
| Repeater | `Q`, a ticket (8), a request, a signature (32) |
| Server | `A`, that ticket (8), the ticket to use next (8), a reply, a signature (32) |

The signature is the HMAC-SHA-256 of all that comes before it, with the text of REPEATER_KEY as the key. Either side ignores a datagram whose signature is wrong. None is longer than 1,400 bytes.

A request is carried out only if it has the server's current ticket. Otherwise the reply is `t`, and the repeater sends the request again with the ticket that came back. So it starts with a random ticket, and recovers in the same way if either side restarts.

If no reply comes, it sends the same datagram again from the same port, and gets the same reply without the request being carried out twice. It ignores a reply that's for any other ticket.

## Requests
Each message begins with an ASCII letter. Sizes are in bytes.

| Request | Layout | Reply |
|-|-|-|
| Next | `N` | A poll or a repair, to broadcast as it is |
| Report | `R`, handheld (2), tag (8), the set of all blocks that it holds | Accepted |
| List | `L`, handheld (2), tag (8), the numbers of all the blocks that it lacks (2 each, from 0 to 249 of them), lowest first | Accepted |
| Sign off | `O`, handheld (2). It has left or been switched off, and no repair is meant for it until it reports again | Accepted |
| Status | `S` | Status |

A list is a shorter kind of report, and all that this page says of reports goes for lists too. It confirms every block that isn't in it, so an empty list means that the handheld is loaded. It's malformed if it's cut short in the middle of a field, has more than 249 numbers, or has a number that isn't above the one before.

**A list has at most 249 numbers, and names every block that the handheld lacks.** A handheld that lacks more sends the other kind of report.

## Replies
| Reply | Layout |
|-|-|
| Poll | `p`, the file's SHA-256 (32), its size (4), the set of handhelds that should report |
| Repair | `x`, tag (8), a count from 1 to 64 (1), that many block numbers (2 each), the exclusive-or of those blocks (1,024), the set of handhelds that it's meant for |
| Status | `s`, repairs sent (8), transmissions saved (8), the set of loaded handhelds |
| Accepted | `k` |
| Wrong ticket | `t` |
| Refused | `e`, a code (1): 1 for a malformed request, 2 for a handheld that isn't on the roster, 3 for another file's tag, 4 for a block past the end of the file |

A refused request changes nothing. The roster can change between any two requests, so even a handheld that was just polled may be refused with code 2. The ticket stays good, and a repeated request still gets the same reply.

## What a handheld does
- **On a poll,** if the SHA-256 isn't that of the file it's loading, it starts again with no blocks. If it's in the set, it reports, by either kind if it lacks 249 blocks or fewer.
- **On a repair** with its file's tag, if it lacks exactly one of the blocks, it takes the exclusive-or of the payload and the others, which gives that block. It may do so even if it isn't in the set.
- **Once it has every block,** it checks the SHA-256, and drops them all if that's wrong. Each report replaces the one before, so the server then sends them again.
- **It must report unasked** when it starts again with no blocks, for whatever reason, and when it lacks any block and a poll asks nobody. The server doesn't poll a handheld that it takes to be loaded. It may report unasked at other times too.

## What the repeater does
It broadcasts each poll and repair. It passes on every report that it hears, asked for or not, in order, and those that follow a poll before it asks for the next packet. A poll that asks nobody means that everyone has reported being loaded.

It doesn't pause just because a poll goes unanswered, since there may be repairs to send. It should pause before asking again only after a poll that asks nobody, or once six or more polls have gone by since the last repair or report. The server has no repair to send then, until somebody reports.
