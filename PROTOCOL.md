# The protocol

The repeater sends the server one request in a UDP datagram, and gets one reply. It asks for the next packet whenever the radio is free, so it sets the pace.

Numbers are unsigned and big-endian. The file is cut into **blocks** of 1,024 bytes, numbered from 0, and the last is filled out with zeros. A **tag** is the first 8 bytes of the file's SHA-256. A **set** takes the rest of its message: n is in it if bit n % 8 of byte n / 8 is 1, counting from the lowest bit, and zero bytes at its end may be left out.

## Requests
Each message begins with an ASCII letter. Sizes are in bytes.

| Request | Layout | Reply |
|-|-|-|
| Next | `N` | A poll, to broadcast as it is |
| Report | `R`, handheld (2), tag (8), the set of all blocks that it holds | Accepted |
| Status | `S` | Status |

## Replies
| Reply | Layout |
|-|-|
| Poll | `p`, the file's SHA-256 (32), its size (4), the set of handhelds that should report |
| Status | `s`, the set of loaded handhelds |
| Accepted | `k` |
| Refused | `e`, a code (1): 1 for a malformed request, 2 for a handheld that isn't on the roster, 3 for another file's tag, 4 for a block past the end of the file |

A refused request changes nothing.
