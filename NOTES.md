# Notes

## Open questions
- **May a handheld give way to a later one that has failed just as often?** Here it may, in some of the repairs, but only while the depot is stuck (see below). Rule 9 is read as allowing that. Otherwise a faulty handheld that fails in step with mine never gives way, and can let mine into just the repairs that it misses, against rule 5.

## Rules that must always hold
1. A repair that's meant for my handheld is one that it can use: it has confirmed holding all but one of the repair's blocks.
2. If I leave first of those who have reported and aren't loaded, signed off or gone, every repair helps me: it has exactly one block that I last said I lack.
3. A block counts as received only when my handheld says so.
4. What my handheld recovers is exactly the depot's file.
5. Other people's dead or faulty handhelds never stop mine from being loaded, however many of them leave earlier, and even if mine misses every nth repair.
6. Nobody without the repeater's key can ask for the file or speak for a handheld, and a request that's repeated or late changes nothing.
7. Every transmission that's reported as saved was saved, against sending one block to a packet. Repairs are counted as they're sent, and not as they're heard.
8. On a clear radio, transmissions saved ends as the number of different blocks that were missing, less the repairs sent, or 0 if that's negative, and then the printed totals end with the shortfall. A block that was never sent, because those who lacked it left or were dropped, doesn't count.
9. A handheld whose carrier leaves after me never keeps mine out of a repair, unless mine is quiet or is giving way. It may steer an earlier handheld's choice of block, though, and that block may keep mine out.
10. Reading the roster again never changes the totals, or what's known of a handheld that stays on it. A refused roster changes nothing.
11. While my handheld is answering, the clock never costs me my place.
12. The dispatcher is warned of every carrier who's at risk, even if the repeater has stopped or the output goes unread for a while.

## Other rules
- A list counts as a report in every rule here. Like a report, it's refused with code 1 if its handheld's number is past 1023, and with code 3 ahead of code 2.
- Carriers with the same time go in the latest roster's order.
- A new roster takes effect whole, between two requests. The roll call for a number that it adds goes ahead of any other poll that's due, and isn't called off by a later roster.
- Behind a carrier who has gone, the next in line counts as the first to leave, in every rule here.
- A carrier is at risk even if they're signed off or gone. Being out of risk for however short a time, or off the roster, allows a second warning. The warnings that a new roster brings on come after its list and its totals.
- A warning that couldn't be printed comes with the latest figures, and not at all if the carrier is out of risk by then. It comes once, however often they were out of risk meanwhile. At a stop, it gets a last try ahead of the summary.
- If the output fills up partway through a warning, other lines are dropped until the rest of it is written.
- Everyone who isn't loaded is polled after 64 repairs at most, and a handheld is polled at once when it has been sent all that it said it lacks. Every poll also asks those that are overdue, haven't reported yet or are signed off, unless they're loaded.
- A handheld is overdue if it isn't loaded or signed off, and hasn't reported since the last poll that asked it. While any is, a poll goes out once 8 repairs have gone by since the last poll. It asks only those that every poll asks, unless a roll call is due. It counts toward going quiet, and doesn't put off the roll call.
- A handheld that misses three polls in a row is quiet until it reports. Every poll still asks it, but no repair is sent for it alone, and repairs are meant for it only if its carrier is the first to leave.
- A handheld that keeps failing gives way, unless its carrier is the first to leave. That lasts while it has three more setbacks than another that's answering, apart from the first. Reporting no new block after being sent repairs is a setback, until it does report a new one. Reporting that it has lost blocks is a setback for the rest of the morning.
- A handheld that gives way still gets a turn after each roll call, which is the poll of everyone who isn't loaded. One of the next 32 repairs is meant for it, if it has reported since its last one and the earlier handhelds leave room in any of them.
- The depot is stuck while every handheld that's answering has three setbacks. A handheld is stalled while it's answering and has reported no new block after repairs three times in a row. While the depot is stuck and one behind the first is stalled, about half of the repairs are planned by lot. The same morning always draws the same lots.
- In a repair that's planned by lot, one of the stalled handhelds behind the first is drawn. Just those between it and the first give way, unless they're owed their turn after a roll call. Each block is drawn from those that would do.
- The handhelds that are being served take turns in leaving order, until the repair has 64 blocks. Each that lacks none of its blocks adds one that it wants, if any spoils it for nobody earlier. A later one that's then missing two or more is left out, which is no setback. So an empty handheld gets little until those before it are loaded.
- Of the blocks that would do, unless it's by lot, one that leaves nobody out is chosen if there is one. After that comes whichever keeps the sooner of the later handhelds in the repair, then the one that most want, and then the lowest.
- The first carrier to leave is helped by every repair, but isn't always the first to be loaded, since others may be missing fewer blocks.
