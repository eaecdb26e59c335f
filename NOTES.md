# Notes

## Open questions
- **Does a carrier count before their handheld has been heard?** Not here. Nobody knows what a handheld holds until it reports, and one that's switched off can't be helped. So "the unfinished carrier who leaves first" is chosen among those who have reported and haven't signed off. So if the first carrier's first report is lost, up to 64 repairs may pass them by before they're asked again. Counting them anyway would stop all combining while an early carrier is absent.
- **Does a carrier still go first after their time has passed, or their handheld has gone quiet?** Yes. The times only set the order, and the clock isn't read. The others still get loaded, but if the quiet handheld lacks much of the file, few blocks can be combined until it's signed off.
- **Should a late carrier with an empty handheld slow down earlier ones?** Here it does, since blocks aren't combined if it's missing both. That keeps the whole morning short. But with nine handhelds lacking a tenth of the file and an empty one last, the ninth took 1,372 packets rather than about 210. The alternative is to leave the empty one out until the others are loaded, and it would then finish later.
- **Saved compared with what?** With broadcasting the same blocks one to a packet, and not with sending each handheld its own copy, which would look far better. Polls and reports aren't counted, since both ways need them.
- **Is a transmission saved if it never arrives?** Here it is, since savings are counted as a repair is handed to the repeater. So a first carrier's handheld that answers polls but hears no repairs adds one to every repair that also helps somebody else. And if a reply is lost and the repeater asks again from another port, or an eavesdropper's copy of the request gets there first, a repair is counted that's never broadcast. The alternative is to count only blocks that are later confirmed.
- **Should a loaded handheld be asked again?** Here it isn't. One that's wiped or swapped after that stays listed as loaded until it reports unasked, which PROTOCOL.md allows but doesn't require. The alternative is to ask everyone in every roll call, which takes more air time.
- **Are polls frequent enough for a weak signal?** While others keep the radio busy, a handheld that misses its polls is asked only every 64 repairs. One that loses 60% of its packets then took about 1,700 packets to get ten blocks, against 70 on an idle radio. More polls would help it, and slow the rest.
- **Is the radio trusted?** Yes. Datagrams between the repeater and the server are signed, but nothing is encrypted, and the server believes the repeater about which handheld said what. If the addresses must be kept from listeners, encrypt the file before serving it.

## Rules that must always hold
1. A repair that's meant for my handheld is one that it can use: it has confirmed holding all but one of the repair's blocks.
2. If I leave first and I'm not loaded yet, every repair helps me.
3. A block counts as received only when my handheld says so.
4. What my handheld recovers is exactly the depot's file.
5. Somebody else's dead or faulty handheld never stops mine from being loaded.
6. Nobody without the repeater's key can ask for the file or speak for a handheld, and a request that's repeated or late changes nothing.
7. Every transmission that's reported as saved was saved.

## Other rules
- Carriers with the same time go in the roster's order.
- Everyone who isn't loaded is polled after 64 repairs at most, and a handheld is polled at once when it has been sent all that it's missing. Every poll also asks those that haven't reported yet or are signed off, unless they're loaded.
- A handheld that misses three polls in a row is quiet until it reports. Every poll still asks it, but no repair is sent for it alone, and repairs are meant for it only if its carrier is the first to leave.
- A handheld that keeps failing gives way, unless its carrier is the first to leave. That lasts while it has three more setbacks than another that's answering, apart from the first. Reporting no new block after being sent repairs is a setback, until it does report a new one. Reporting that it has lost blocks is a setback for the rest of the morning.
- A handheld that gives way still gets a turn after each roll call, which is the poll of everyone who isn't loaded. One of the next 32 repairs is meant for it, if it has reported since its last one and any of them has room.
- Two blocks are combined only if none of the handhelds that are being served is missing both. So little is saved while one of them has almost nothing.
- The first carrier to leave is helped by every repair, but isn't always the first to be loaded, since others may be missing fewer blocks.
