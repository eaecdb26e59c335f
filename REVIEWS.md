# Reviews

## 2027-01-07, after lists were added
I found no serious bug. There's one small departure from NOTES.md, and some known gaps for the owner to decide.

**What I tried,** all on the built server over UDP:
- Thousands of random mornings, with up to 150 handhelds, 800 blocks and 30% loss. They mixed reports with lists of about 250 numbers, and had handhelds that were dead, heard only polls, came and went, lost blocks or reported nonsense, with sign-offs and moved times. Every working handheld that kept to PROTOCOL.md was loaded, and none was meant a repair with two blocks that it lacked. Savings were exact where the radio was clear and nobody was faulty.
- Malformed, empty, oversized, unsigned and repeated datagrams, a repeat from another port, after SIGHUP and after a restart, and a warning and SIGHUP during a flood.
- 24 odd rosters, with a byte order mark, blank rows, line breaks and escapes in names, the years 0 and 9999, and a last line cut short.
- 200 empty handhelds with 8 MiB, by each kind of report. With 1,024 of them, a repair takes 12 ms of processor time, and the server 85 MB.

### Bug (minor): a block past the end of a full list can count as new
NOTES.md says that such a block "isn't new when it's confirmed again". It is, if that list also showed a loss.
- **Input:** 300 blocks, and Ann, Bo and Cy leave in that order. After the first poll, Ann reports lacking 0 to 9, Bo 20, and Cy 10 to 19. Bo then lists 20 to 269. After each repair, Bo sends an old report of lacking 20 to 269.
- **Right:** The third repair has blocks 2 and 12, for Ann and Cy. Bo has lost blocks once and twice reported nothing new, so he gives way. That's what happens if his list is an old report instead.
- **Seen:** It has blocks 2, 20 and 12, for all three, and Bo gives way one repair later. Nobody is harmed here, so the owner may prefer to change the rule.

### Gaps for the owner to decide
README.md or NOTES.md names each of these, apart from 4 and 6. Where a case doesn't say, there are 600 blocks.
1. **A handheld that only ever lists may never be loaded,** though the ticket allows either kind at any time. Ann reports lacking 599 and dies, an hour before her time. Bo answers every poll by listing 0 to 249. After 2,000 repairs on a clear radio he has gained nothing, and is shown as `answering`. Only PROTOCOL.md's rule against the same full list twice prevents this, and the server doesn't enforce it.
2. **The first to leave can get repairs that don't help her,** against SPEC.md. Ann lacks just 0 to 249 and lists them, and Bo lacks 300 to 599. If Ann has lost blocks three times, 32 of the next 64 repairs have only a block that she holds. If she's quiet instead, all of the next 63 did.
3. **The dispatcher's count can be far too low.** Of 8,192 blocks, a handheld that lacks just 0 to 249 and lists them "has confirmed 0 of 8192". By the ticket it's 7,942.
4. **A full list can waste a later carrier's place, and shut out those behind.** Ann lists 400 to 599, Bo 0 to 249 (all that he lacks), and Cy 300 to 399. All of the next 64 repairs are meant for Bo, who holds their one block already, and none for Cy. If Bo sends an old report, all 64 help all three. Rule 1 promises a repair that he can use.
5. **A half-written roster drops carriers without a complaint** if it's cut at the end of a line, and they're never warned of.
6. **A roster that's slow to read stops everything.** I replaced it with a named pipe that nothing wrote to, and sent SIGHUP. The server answered no request, and a warning that was due didn't come. A stalled network drive would presumably do the same.

I also tried two gaps that the owner has already accepted. A wiped handheld whose report is lost stays listed as loaded, with no warning, and one dead handheld on the roster keeps it from ever being polled. And a first handheld that hears only polls had 1,999 transmissions counted as saved in 1,999 repairs.
