# One Repair for Many

A UDP server that loads newspaper carriers' handhelds with one file through a shared depot radio. Each handheld misses different blocks, so the server combines blocks by exclusive-or, and several handhelds each recover a different one from the same packet. Carriers who leave soonest come first, and the server reports the transmissions that it saved. It warns of carriers who are about to leave unloaded, and the roster can be changed as it runs.

The depot's repeater calls the server, broadcasts each packet that it's given, and brings back the handhelds' reports. A report either has a bit for every block, or lists every block that the handheld lacks, if that's 249 or fewer. [PROTOCOL.md](PROTOCOL.md) says how. [NOTES.md](NOTES.md) has the open questions.

## Running it
Build it with `stet build`, which writes tmp/main. This serves a made-up file to six pretend handhelds, on a radio that loses a tenth of its packets. The pretend repeater needs Python 3.

    export REPEATER_KEY="a secret of 16 bytes or more"
    seq 60000 > tmp/addresses
    tmp/main --listen 127.0.0.1:9000 --roster demo/roster.csv --file tmp/addresses &
    sleep 1
    demo/repeater.py 127.0.0.1:9000 demo/roster.csv --heard tmp/addresses
    kill $!

`--heard` starts each handheld with most of the file, as after a first broadcast. Without it they start empty, and the server sends it all.

- **The roster** is a CSV file with the columns `handheld` (a number from 0 to 1023), `name` and `leaves` (a date and time, such as 2027-01-07T04:30:00-05:00).
- **The file** can have from 1 byte to 8 MiB. What's served is what was read at the start, so start the server again for each morning, or to correct the file. With 8 MiB and 1,024 handhelds, the server takes up to about 100 MB.
- **The output** has a line with the totals so far as each handheld is loaded. On SIGTERM or Ctrl-C it lists those that aren't, and the final totals.
- **A warning** is printed within two seconds once a handheld isn't loaded and its carrier's time is at most `--warn MINUTES` away, or has passed. That's from 0 to 1440, and is 10 by default. It's repeated only if the handheld has stopped being at risk in between. So there's no second warning when one that's at risk passes to another carrier, since the dispatcher made that change and sees the new name in the answer to SIGHUP. The minutes are rounded up, and the last word is the first that fits of `signed off`, `unheard`, `gone`, `quiet` and `answering`.

      at risk: handheld 7 (Gil) has confirmed 1800 of 2000 blocks, 9 min left, quiet

- **If nothing reads the output,** the server waits up to 5 seconds a minute, and drops lines. A warning isn't dropped: it comes within two seconds of the output being read again, if the carrier is still at risk.
- **A carrier has gone** while their time has come and their handheld is quiet, which means that it has missed three polls in a row. It's still polled, but no repair is meant for it until it reports or the time is moved into the future.
- **Nothing is saved.** After a restart the handhelds report again and carry on from there, and the totals start at 0.
- **The exit code** is 2 if it couldn't start, 1 if its socket failed, and 101 if it's stopped after some of its output was dropped or cut off.

## Changing the roster
Edit the roster, and send the server SIGHUP. It prints a line like a warning's for everyone who isn't loaded, in leaving order, and then the totals. So SIGHUP by itself shows how the morning stands. If the roster is refused, the complaint goes to standard error and nothing changes.

If the file now has other bytes, is missing, can't be read or has stopped being a regular file, each SIGHUP first prints this, even if the roster is refused. What wasn't a regular file at the start, such as a pipe, isn't checked.

    the file has changed: the old one is served until the server is restarted

The totals carry on, and so does all that's known of each number that stays. The repeater needn't be told.

**To swap in a spare,** put its number in place of the broken handheld's. Here Ann gets handheld 9 for handheld 1, and `$server` is the server's process id.

    sed 's/^1,Ann,/9,Ann,/' roster.csv > roster.new
    mv roster.new roster.csv
    kill -HUP $server

The next packet is a poll that asks the spare to report, and handheld 1 is refused from then on. If the spare has the broken one's number, take that line out and send SIGHUP, and once the server has answered, put it back and send another. Otherwise the server takes it to hold the old one's blocks until it reports.

## When combining is slower
Earlier carriers keep their priority, even if that leaves later ones out of a repair and the same blocks have to go out again. So when many carriers each lack much of the file, loading them all takes more repairs than sending each missing block once would. These figures are for 1,000 blocks, lacked at random, and a clear radio. Plain packets take about 1,000 in each case, and **bold** is slower.

| Carriers | Each lacks a tenth | A fifth | 30% | Half |
|-|-:|-:|-:|-:|
| 40 | 146 | 281 | 459 | 933 |
| 200 | 245 | 612 | **1,111** | **2,302** |
| 1,024 | 361 | **1,094** | **2,132** | **4,942** |

It's worse still if later carriers lack more. When the nth of 200 to leave lacks 5n blocks, it takes 6,869. So broadcast the whole file first, and let the server repair what's left.

Whenever the savings would be negative, the printed totals end with the shortfall. The status reply has only the 0.

    200 of 200 loaded, repairs sent: 2302, transmissions saved: 0, extra repairs: 1302

## Limits
- **A carrier counts only once their handheld has reported.** Until then, repairs are planned without them, and they're asked again every 8 repairs.
- **A first carrier who drives off early stays first until their time,** by the server's clock. So does one who's late, for as long as their handheld answers. The others still get loaded, but if that handheld lacks much of the file, few blocks can be combined until it's signed off.
- **The roster is read as it stands when SIGHUP comes.** One that's half written may be taken for a shorter one, and what was known of the missing numbers is then lost. So finish saving it first.
- **A later handheld can steer an earlier one's choice of block,** and so cost a carrier between them a place in that repair. Say Ann lacks block 0, Bo 1 and 2, Cy 1, and Dee 0 and 1. Bo adds 2, since 1 would leave Dee out, and then Cy's block would spoil it for Bo.
- **An empty handheld finishes late,** unless it's early in line, since it's left out of the repairs that combine blocks for earlier carriers.
- **A handheld whose losses keep time with the repairs may have to wait for the others,** if a faulty one is ahead of it. Once only failing handhelds are left, half of the repairs are planned by lot, which breaks the pattern.
- **A list has at most 249 numbers,** and names every block that the handheld lacks. A longer one is refused with code 1, so a handheld that lacks more sends the other kind of report.
- **Savings are against one block to a packet, and are counted as sent, not as heard.** Polls and reports aren't counted. A first handheld that answers polls but hears no repairs raises the figure, and a repair counts even if it's never broadcast. The figure falls when a block goes out twice where one plain packet would have reached everyone, and a shortfall is made up before it rises above 0 again.
- **A loaded handheld isn't polled again.** One that's wiped, or swapped for another with the same number, stays listed as loaded until it reports unasked, as PROTOCOL.md requires. If that report is lost, its next chance is a poll that asks nobody, which comes only once all the others are loaded.
- **Datagrams are signed and not encrypted, and the repeater is trusted** about which handheld said what. To keep the addresses from listeners, encrypt the file before serving it.

## What's proved
These rules use a few words in a set way.
- A handheld has **confirmed** a block if its last report or list showed that it holds it.
- It **wants** a block if it last said that it lacks it, no repair with that block has been meant for it since, and it hasn't gone quiet.
- It's **answering** if it has reported, and isn't loaded, signed off or quiet.
- It has a **setback** when it reports losing blocks, or gaining none from its repairs. It **keeps failing** if it has three more than another that's answering, apart from the first to leave. The depot is **stuck** while every handheld that's answering has three setbacks. Counting setbacks is only tested.
- The **first to leave** is chosen among the unfinished carriers whose handhelds have reported and aren't signed off, and who haven't gone.

**Repairs**
- Every handheld that a repair is meant for has confirmed holding all but one of its blocks.
- Each repair is meant for the first to leave, and has exactly one block that their handheld last said it lacks.
- If that carrier's handheld wants any block, the repair has one that it wants.
- No repair is meant for a carrier who has gone. While a handheld is answering, the clock never costs its carrier their place.
- A handheld that's answering, and doesn't keep failing, is left out of a repair only for the sake of carriers who leave no later. Either their blocks fill the repair, or two of those are blocks that it hasn't confirmed, or every block that it wants would spoil the repair for one of them. Later carriers can still sway which blocks the earlier ones pick, as the limits say. The exception is while the depot is stuck, when it may give way to a later one that has gained nothing three times in a row.
- Even one that keeps failing, or is in a stuck depot, has that right in the first repair after a roll call that it answered. A roll call is the poll of everyone who isn't loaded.
- Being left out of a repair changes nothing in a handheld's record.
- A repair's payload is the exclusive-or of the blocks that it lists, and the exclusive-or of that with all of them but one gives exactly that one.
- Transmissions saved is what the blocks are worth, less the repairs sent, or 0 if that's negative, and then the extra repairs are the shortfall. Printing them is only tested. A block is worth the most times that it has been sent to any one handheld that wanted it, even one that has since been dropped from the roster.
- Every repair has a block that one of the handhelds it's meant for wants.
- A repair is sent whenever no poll is due and the first to leave is answering. If that one is quiet, a repair is still sent if others are answering, and those have all reported since they were last sent one.
- A poll is due at the start, when a number has been added to the roster, after 64 repairs, 8 repairs after the last poll while a handheld is overdue (see below), and when a handheld that's answering has been sent all that it said it lacks.

**Handhelds**
- The handhelds are just those of the carriers that were read from the roster, each number once, and no request changes that.
- Reading the roster again gives just the new one's carriers, in the order of their times. It never changes the totals, or what's known of a handheld that stays on it. A refused roster changes nothing.
- A number that's added or comes back starts with nothing known of it, and the next new packet is a roll call.
- A handheld starts with no block confirmed. While it's on the roster, only a report or a list changes that, and for the handheld that it names alone. A sign-off changes only the handheld that it names.
- A report confirms just the blocks that it names. A list confirms just the blocks that it leaves out.
- A status lists a handheld as loaded exactly when it has confirmed every block.
- Everyone who isn't loaded is polled after 64 repairs at most, and every poll asks those of them that haven't reported, are signed off or are overdue. A poll asks nobody only if everyone is loaded.
- While a handheld is overdue, no more than 8 repairs go by between polls. It's overdue if it isn't loaded or signed off, and hasn't reported since the last poll that asked it. Those polls count toward going quiet, and don't put off the roll call.

**Warnings**
- After each check, a warning is due for just the handhelds that are at risk, and haven't been warned of since they became so. A warning counts as given only after a write to the output that got at least partway. That the checks are made in time, and that the line is the right one and is finished, is only tested.

**Datagrams**
- The bytes of requests, polls, repairs and statuses carry all of the above as PROTOCOL.md lays them out. src/protocol.stet is that page in the form that the claims use.
- A request is refused just for the four reasons in PROTOCOL.md, with that reason's code, and then changes nothing.
- A request is carried out only if its signature passed the check and it has the current ticket, which it uses up. Any other changes nothing. Each run's first ticket is 64 random bits.
- The server sends nothing but the signed reply to the latest request, to that request's sender, and none is longer than 1,400 bytes.
- No index, conversion or sum in the server's own code can go out of range, apart from counters that would take centuries to overflow. Those are checked as it runs.

The proofs start from the carriers that the CSV reader returns, the file's bytes, its digest and the clock's reading, and they trust Stet's libraries for HMAC and random numbers. They say what a reply holds, but not that it's sent or arrives.

## What's only tested
- That every working handheld does get loaded, whatever happens to the others. The tests run whole mornings with lost packets, crowds of up to 80 faulty handhelds, and ones that die, arrive late, sign off and come back, are wiped and say so, hear only polls, keep losing blocks, report unasked, have their times moved or are swapped for spares. They send reports, lists or both.
- That a handheld which misses every nth repair is loaded behind faulty ones. Behind an empty one that hears no repairs, it gets its one block within 1,000 repairs, for each n from 2 to 65.
- That a morning of lists has the same packets and totals as one of reports.
- That there's no repair to send when PROTOCOL.md has the repeater pause after six polls.
- That a handheld which answers its polls is never left out of more than 64 repairs in a row that had room for it.
- Who keeps failing and gives way, which repairs are planned by lot, which block is picked when several would do, and the order of carriers with the same time. These are compared with a plain model, in src/model.tests.
- How long loading takes. With 40 carriers, 2,000 blocks and a tenth lost, an empty last handheld is loaded within 2,800 repairs, and the others within 450. So are the other 39 if the first carrier is late and drives off with an empty handheld.
- That the savings are real: on a clear radio, transmissions saved ends as the number of different blocks that were missing, less the repairs sent, or 0 if that's negative, and then the printed totals end with the shortfall.
- Reading the roster, the file and the key, that the digest is the file's SHA-256, the dispatcher's output and the exit codes.
- That warnings come within two seconds, with or without requests, and in leaving order. That SIGHUP has the roster read again, and leaves the repeater's ticket and its last reply good.
- That each warning comes once and whole after a pipe, a terminal or a connection has gone unread, and how long that holds up the repeater and a stop.
- That SIGHUP says when the file has changed, and only then.
- That a good request does get its reply, and what the running server does with forged, repeated, late and simultaneous requests, and restarts.
- The built server with 1,024 handhelds and an 8 MiB file, against the pretend repeater, with each kind of report, and with real signals. It hasn't been tried with a real radio.
