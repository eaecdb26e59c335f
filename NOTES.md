# Notes

README.md explains the words that are used here, such as quiet, gone, setback and by lot.

## Rules that must always hold
1. A repair that's meant for my handheld is one that it can use: it has confirmed holding all but one of the repair's blocks.
2. If I leave first of those who have reported and aren't loaded, signed off or gone, every repair helps me: it has exactly one block that I last said I lack.
3. A block counts as received only when my handheld says so.
4. What my handheld recovers is exactly the depot's file.
5. Other people's dead or faulty handhelds never stop mine from being loaded, however many of them leave earlier, and even if mine misses every nth repair.
6. Nobody without the repeater's key can make up a request, to ask for the file or to speak for a handheld. A datagram is carried out once at most, so a copy that's repeated or late changes nothing. A copy that arrives first is carried out in the original's place, and its sender gets the reply.
7. Every transmission that's reported as saved was saved, against sending one block to a packet. Repairs are counted as they're sent, and not as they're heard.
8. On a clear radio, where no handheld loses blocks, transmissions saved ends as the number of different blocks that were missing, less the repairs sent, or 0 if that's negative, and then the printed totals end with the shortfall. A block that was never sent, because those who lacked it left or were dropped, doesn't count.
9. A handheld whose carrier leaves after me never keeps mine out of a repair, unless mine is quiet or is giving way. It may steer an earlier handheld's choice of block, though, and that block may keep mine out.
10. Reading the roster again never changes the totals, or what's known of a handheld that stays on it. A refused roster changes nothing.
11. While my handheld is answering, the clock never costs me my place.
12. The dispatcher is warned of every carrier who's at risk, even if the repeater has stopped or the output goes unread for a while. While a slow roster is being read, the warnings wait for it.

## Other rules
**Requests and the roster**
- A request is refused with the first code that fits, in the order 1, 3, 2, 4. A handheld's number past 1023 gets code 1.
- Carriers with the same time go in the latest roster's order.
- A new roster takes effect whole, between two requests.

**Polls**
- Every poll asks the handhelds that aren't loaded and are unheard, signed off, quiet or overdue, or have been sent all that they said they lack. A handheld is overdue if it isn't loaded or signed off, and hasn't reported since the last poll that asked it. Any poll that asks a handheld counts toward its going quiet.
- A short poll asks only those. It goes out at once when a handheld that's answering has been sent all that it said it lacks, and 8 repairs after the last poll while any is overdue. It doesn't put off the roll call, and in the second case it becomes the roll call if that's due.
- A roll call asks everyone who isn't loaded. It comes at the start, after 64 repairs at most, and when there's no repair to send. The one for a number that's added to the roster goes ahead of any other poll, and isn't called off by a later roster.

**Who a repair is for**
- The first to leave never gives way, and is helped even while quiet, though no repair is sent for a quiet handheld alone. No other quiet handheld is served. Behind a carrier who has gone, the next in line counts as the first to leave.
- A setback for gaining nothing lasts until the handheld reports a new block, and one for losing blocks lasts all morning. Being left out of a repair is no setback.
- A handheld is stalled while it's answering and has gained nothing three times in a row. Repairs are planned by lot only while one behind the first is stalled, and everyone who's answering has three setbacks. The same morning always draws the same lots.
- In an ordinary repair, a handheld gives way if it has three more setbacks than another that's answering, apart from the first. In one that's planned by lot, a stalled handheld behind the first is drawn, and just those between it and the first give way, even if they have failed no more often than it has.
- Either way, a handheld that gives way still gets a turn after each roll call. One of the next 32 repairs is meant for it, if it has reported since its last one and the earlier handhelds leave room in any of them.

**Which blocks it has**
- The handhelds that are being served take turns in leaving order, until the repair has 64 blocks. Each that lacks none of its blocks adds one that it lacks and hasn't been sent since it reported, if any spoils it for nobody earlier. A later one that's then missing two or more is left out.
- Of the blocks that would do, one that leaves nobody out is chosen if there is one. After that comes whichever keeps the sooner of the later handhelds in the repair, then the one that most want, and then the lowest. In a repair that's planned by lot, each block is drawn instead.

**Warnings**
- A carrier is at risk even if they're signed off or gone. Being out of risk for however short a time, or off the roster, allows a second warning. The warnings that a new roster brings on come after its list and its totals.
- A warning that couldn't be printed comes with the latest figures. It comes once, however often the carrier was out of risk meanwhile. At a stop, it gets a last try ahead of the summary.
- If the output fills up partway through a warning, other lines are dropped until the rest of it is written.
