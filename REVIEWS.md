# Reviews

## 2027-01-07, after lists were added
I found no serious bug. There's one small departure from NOTES.md, and some known gaps for the owner to decide.

**What I tried,** all on the built server over UDP:
- Thousands of random mornings, with up to 150 handhelds, 800 blocks and 30% loss. They mixed reports with lists of about 250 numbers, and had handhelds that were dead, heard only polls, came and went, lost blocks or reported nonsense, with sign-offs and moved times. Every working handheld that kept to PROTOCOL.md was loaded, and none was meant a repair with two blocks that it lacked. Savings were exact where the radio was clear and nobody was faulty.
- Malformed, empty, oversized, unsigned and repeated datagrams, a repeat from another port, after SIGHUP and after a restart, and a warning and SIGHUP during a flood.
- 24 odd rosters, with a byte order mark, blank rows, line breaks and escapes in names, the years 0 and 9999, and a last line cut short.
- 200 empty handhelds with 8 MiB, by each kind of report. With 1,024 of them, a repair takes 12 ms of processor time, and the server 85 MB.

### Bug (minor): a block past the end of a full list can count as new
NOTES.md says that such a block "isn't new when it's confirmed again". It is, if that list also showed a loss.
- **Input:** 300 blocks, and Ann, Bo and Cy leave in that order. After the first poll, Ann reports lacking 0 to 9, Bo 20, and Cy 10 to 19. Bo then lists 20 to 269. After each repair, Bo sends an old report of lacking 20 to 269.
- **Right:** The third repair has blocks 2 and 12, for Ann and Cy. Bo has lost blocks once and twice reported nothing new, so he gives way. That's what happens if his list is an old report instead.
- **Seen:** It has blocks 2, 20 and 12, for all three, and Bo gives way one repair later. Nobody is harmed here, so the owner may prefer to change the rule.

### Gaps for the owner to decide
README.md or NOTES.md names each of these, apart from 4 and 6. Where a case doesn't say, there are 600 blocks.
1. **A handheld that only ever lists may never be loaded,** though the ticket allows either kind at any time. Ann reports lacking 599 and dies, an hour before her time. Bo answers every poll by listing 0 to 249. After 2,000 repairs on a clear radio he has gained nothing, and is shown as `answering`. Only PROTOCOL.md's rule against the same full list twice prevents this, and the server doesn't enforce it.
2. **The first to leave can get repairs that don't help her,** against SPEC.md. Ann lacks just 0 to 249 and lists them, and Bo lacks 300 to 599. If Ann has lost blocks three times, 32 of the next 64 repairs have only a block that she holds. If she's quiet instead, all of the next 63 did.
3. **The dispatcher's count can be far too low.** Of 8,192 blocks, a handheld that lacks just 0 to 249 and lists them "has confirmed 0 of 8192". By the ticket it's 7,942.
4. **A full list can waste a later carrier's place, and shut out those behind.** Ann lists 400 to 599, Bo 0 to 249 (all that he lacks), and Cy 300 to 399. All of the next 64 repairs are meant for Bo, who holds their one block already, and none for Cy. If Bo sends an old report, all 64 help all three. Rule 1 promises a repair that he can use.
5. **A half-written roster drops carriers without a complaint** if it's cut at the end of a line, and they're never warned of.
6. **A roster that's slow to read stops everything.** I replaced it with a named pipe that nothing wrote to, and sent SIGHUP. The server answered no request, and a warning that was due didn't come. A stalled network drive would presumably do the same.

I also tried two gaps that the owner has already accepted. A wiped handheld whose report is lost stays listed as loaded, with no warning, and one dead handheld on the roster keeps it from ever being polled. And a first handheld that hears only polls had 1,999 transmissions counted as saved in 1,999 repairs.

## 2027-01-07, a second look
I found no serious bug either. One rule in NOTES.md is untrue after a wipe or a swap, and there are six more gaps. Gap 7 matters most.

**What I tried,** on the built server, where the first review hadn't:
- The count of repairs against sending one block to a packet, with 3 to 1,024 carriers who lack from a tenth of the file to all of it.
- 9,600 mornings in which the server was killed and restarted twice, sometimes with a new file, among faulty handhelds. Every block that was recovered was the file's. With random loss, every working handheld was loaded. For loss with a fixed period, see gap 9.
- Two callers at once, a stranger who copies requests, and a million requests with 4,000 SIGHUPs, over which memory stayed at 3 MB.
- 47 spellings of times, numbers and columns, and 1,024 carriers with tied times in different zones. Each was read rightly or refused.
- A roster behind a link that's repointed, in a folder that's replaced, or on standard input, and a file that's rewritten, cut short, empty or endless.
- `nohup`, SIGSTOP, SIGHUP at the start and with SIGTERM, the edges of `--warn`, a port in use, a paused or closed terminal, a paused pipe and a full disk. I kept to the loopback address.

### Bug (minor): rule 8 doesn't hold after a wipe, or a spare with the same number
- **Input:** 100 blocks and a clear radio. Ann lacks 0 to 49 and Bo 50 to 99, and 50 repairs load both. Ann then reports lacking 0 to 49 again, after a wipe or after README.md's swap for a spare with the same number. 50 more repairs load her.
- **Right:** 0 saved, by rule 8 and by README.md's last section, since 100 different blocks were missing and 100 repairs were sent. That's the answer if the spare has a new number.
- **Seen:** 50 saved. Plain packets would really have taken 150, so the owner may prefer to change the rule. Then it's the spare with a new number whose total is too low.

### More gaps for the owner to decide
7. **Combining can take several times as many packets as not combining, and the dispatcher sees only `transmissions saved: 0`.** README.md says that an empty handheld finishes late and that the figure can fall, but not that the whole depot can be this much slower. Below, there are 1,000 blocks, drawn at random, and working handhelds that send old reports. "Plain" always sends the lowest block that the first unfinished carrier lacks, and knows at once what was lost.

   | Carriers | Each lacks | Radio loses | Plain | Repairs | Loaded only after plain would have ended |
   |-|-|-|-|-|-|
   | 200 | half | nothing | 1,000 | 2,365 | 160 |
   | 1,024 | 30% | nothing | 1,000 | 2,238 | 829 |
   | 40 | n/40, for the nth to leave | nothing | 1,000 | 2,754 | 14 |
   | 200 | n/200, for the nth to leave | nothing | 1,000 | 7,084 | 110 |
   | 200 | n/200, for the nth to leave | a tenth | 2,721 | 7,883 | 64 |

   Where each lacks a tenth, combining wins easily: 266 repairs for 200 carriers.
8. **A warning that's dropped is never given again,** against rule 12. With 1,024 carriers and the output in a pipe that wasn't read for 12 seconds, SIGHUP's list filled the pipe, and Ann became at risk. Her warning hadn't come 65 seconds after reading resumed. Standard error said only that writes were dropped. And closing the server's terminal leaves it running and answering, with nowhere to print warnings.
9. **Loss with a fixed period can keep a handheld unloaded behind a faulty one,** against rule 5, though a real radio is unlikely to be so regular. Of 600 blocks, Ann lacks all and hears only polls. Bo lacks block 0, and misses only repairs 1, 65, 129 and so on. Those are the only ones that have his block, so he's unloaded after 20,000. Alone, he takes 2. Of 3,188 random mornings with periods from 2 to 65, 68 stalled, each for a handheld that missed every 2nd or 8th repair.
10. **A first carrier who drives off early can slow everyone eightfold.** With 2,000 blocks, 39 carriers who lack 200 each are loaded in 242 repairs. If an empty first handheld reports once and leaves an hour early, they take 1,967, unless it's signed off.
11. **A wrong file goes unnoticed.** One that's cut short at the start is served, and the handhelds are called loaded. If the file is corrected later, SIGHUP still prints `2 of 2 loaded`, for the old one. The output never gives the file's size or digest. The restart that takes the new file forgets who was loaded, so a loaded carrier who has left is warned of as having 0 blocks.
12. **A request can be carried out twice if someone else gets in between.** A stranger with no key, who copied each of 20 Next requests and sent it first, got all 20 repairs. The repeater got only `t`, and the status had 20 saved. That's against rule 6, but takes someone on the repeater's path. Likewise, if a reply is lost and a second caller with the key asks for the status, the repeater's retry gets `t`, and one repair is counted but never broadcast.
