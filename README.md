# One Repair for Many

Before dawn, every newspaper carrier's handheld needs the same file of addresses, and they all get it through one depot radio. The radio loses packets, so each handheld misses different blocks of the file. This UDP server fills the gaps. It combines blocks by exclusive-or into one packet, called a repair, from which several handhelds can each recover a different block. Carriers who leave soonest come first. The server warns the dispatcher of anyone who's about to leave unloaded, and reports how many transmissions it saved.

The depot's repeater calls the server, and broadcasts each packet that it's given. Some of those are polls, which ask the handhelds what they hold, and the repeater brings back their reports. [PROTOCOL.md](PROTOCOL.md) gives the messages, and [NOTES.md](NOTES.md) the finer rules.

## Running it
These commands build the server, and have it serve a made-up file to six pretend handhelds, on a radio that loses a tenth of its packets. Run them in this folder. The pretend repeater needs Python 3.

    stet build
    export REPEATER_KEY="a secret of 16 bytes or more"
    seq 60000 > tmp/addresses
    tmp/main --listen 127.0.0.1:9000 --roster demo/roster.csv --file tmp/addresses &
    sleep 1
    demo/repeater.py 127.0.0.1:9000 demo/roster.csv --heard tmp/addresses
    kill $!
    wait

After the build's own lines, they print this. The last line but one is the repeater's, and the rest are the server's.

    listening on 127.0.0.1:9000
    at risk: handheld 1 (Ann) has confirmed 0 of 341 blocks, 0 min left, unheard
    at risk: handheld 2 (Bo) has confirmed 0 of 341 blocks, 0 min left, unheard
    at risk: handheld 3 (Cy) has confirmed 0 of 341 blocks, 0 min left, unheard
    at risk: handheld 4 (Dee) has confirmed 0 of 341 blocks, 0 min left, unheard
    at risk: handheld 5 (Eli) has confirmed 0 of 341 blocks, 0 min left, unheard
    at risk: handheld 6 (Fay) has confirmed 0 of 341 blocks, 0 min left, unheard
    handheld 2 (Bo) is loaded; 1 of 6 loaded, repairs sent: 29, transmissions saved: 102
    handheld 4 (Dee) is loaded; 2 of 6 loaded, repairs sent: 32, transmissions saved: 114
    handheld 3 (Cy) is loaded; 3 of 6 loaded, repairs sent: 33, transmissions saved: 117
    handheld 6 (Fay) is loaded; 4 of 6 loaded, repairs sent: 40, transmissions saved: 131
    handheld 1 (Ann) is loaded; 5 of 6 loaded, repairs sent: 44, transmissions saved: 135
    handheld 5 (Eli) is loaded; 6 of 6 loaded, repairs sent: 45, transmissions saved: 135
    6 handhelds have the file: 45 repairs, 135 transmissions saved
    6 of 6 loaded, repairs sent: 45, transmissions saved: 135

It opens with six warnings because the times in demo/roster.csv, early on 7 January 2027, have already passed, and no handheld has reported yet. Then 45 repairs do the work of 180 plain packets. Ann leaves first, so every repair helps her until she's loaded, but others who lack fewer blocks finish sooner.

`--heard` starts each handheld with most of the file, as after a first broadcast. Without it they start empty, and the server sends it all. With `--lists`, a handheld that lacks few enough blocks reports by listing those.

## Running a depot
Start the server in the same way with your own roster and file, and give the repeater the same REPEATER_KEY.

- **The roster** is a CSV file with the columns `handheld` (a number from 0 to 1023), `name` and `leaves` (a date and time, such as 2027-01-07T04:30:00-05:00).
- **The file** can have from 1 byte to 8 MiB. What's served is what was read at the start, so start the server again for each morning, or to correct the file. With 8 MiB and 1,024 handhelds, the server takes up to about 100 MB.
- **The output** has a line with the totals so far as each handheld is loaded. On SIGTERM or Ctrl-C it lists those that aren't, and the final totals.
- **A warning** is printed within two seconds once a handheld isn't loaded and its carrier's time is at most `--warn MINUTES` away, or has passed. That's from 0 to 1440, and is 10 by default. It's repeated only if the handheld has stopped being at risk in between. So there's no second warning when one that's at risk passes to another carrier, since the dispatcher made that change and sees the new name in the answer to SIGHUP. The minutes are rounded up, and the line ends with the first that fits of `signed off`, `unheard`, `gone`, `quiet` and `answering`, which the next section explains.

      at risk: handheld 7 (Gil) has confirmed 1800 of 2000 blocks, 9 min left, quiet

- **If nothing reads the output,** the server waits up to 5 seconds a minute, and drops lines. A warning isn't dropped: it comes within two seconds of the output being read again, if the carrier is still at risk.
- **Nothing is saved.** After a restart the handhelds report again and carry on from there, and the totals start at 0.
- **The exit code** is 2 if it couldn't start, 1 if its socket failed, and 101 if it's stopped after some of its output was dropped or cut off.

## Who comes first
A handheld is **unheard** until its first report, and the repeater may **sign it off** when it leaves or is switched off. Neither kind is served until it reports. One that misses three polls in a row is **quiet** until it reports, and if its carrier's time has come too, they have **gone**. They're still polled, but no repair is meant for them until they report or their time is moved into the future. Any other handheld that isn't loaded is **answering**.

Each repair is planned around the **first to leave**, of the unfinished carriers whose handhelds are answering, or are quiet but haven't gone. The handhelds that are answering then join it in leaving order, where there's room.

A faulty handheld could keep later ones out forever, so the server counts its failures. It has a **setback** each time that it reports losing blocks, or gaining none from its repairs. One that has three more setbacks than another **gives way**, which means that most repairs are planned without it. The first to leave never gives way, and isn't counted in that comparison.

When every handheld that's answering has three setbacks, the repairs can fall into a fixed pattern that never loads a working one. So while one behind the first keeps gaining nothing, about half of the repairs are planned **by lot**, which means that a draw decides who gives way and which blocks are sent.

## Changing the roster
Edit the roster, and send the server SIGHUP. It prints a line like a warning's for everyone who isn't loaded, in leaving order, and then the totals. So SIGHUP by itself shows how the morning stands. If the roster is refused, the complaint goes to standard error and nothing changes.

If the file now has other bytes, is missing, can't be read or has stopped being a regular file, each SIGHUP first prints this, even if the roster is refused. What wasn't a regular file at the start, such as a pipe, isn't checked.

    the file has changed: the old one is served until the server is restarted

The totals carry on, and so does all that's known of each number that stays. The repeater needn't be told.

**To swap in a spare,** put its number in place of the broken handheld's. Here Ann gets handheld 9 for handheld 1. The roster is roster.csv, and `$server` is the server's process id.

    sed 's/^1,Ann,/9,Ann,/' roster.csv > roster.new
    mv roster.new roster.csv
    kill -HUP $server

The next packet is a poll that asks the spare to report, and handheld 1 is refused from then on. If the spare has the broken one's number, take that line out and send SIGHUP, and once the server has answered, put it back and send another. Otherwise the server takes it to hold the old one's blocks until it reports.

## What's proved
Stet's prover has checked these for every input. They're what a depot relies on.

- **A handheld can use every repair that's meant for it.** It has confirmed holding all but one of the repair's blocks, and the exclusive-or of those with the payload gives exactly the file's missing block.
- **Every repair helps the first to leave.** It's meant for their handheld, and has exactly one block that it last said it lacks. No repair is meant for a carrier who has gone, and while a handheld is answering, the clock never costs its carrier their place.
- **A block counts as received only when the handheld says so.** Each report confirms just what it says, for that handheld alone, and the status calls a handheld loaded just when it has confirmed every block.
- **Earlier carriers come first.** A handheld that's answering is left out of a repair only for the sake of carriers who leave no later, unless it gives way. In an ordinary repair it gives way only if it has three more setbacks than another. In one that's planned by lot, it gives way only to one that leaves no sooner, and has gained nothing three times in a row. Later carriers can still sway which blocks the earlier ones pick, as the limits below say.
- **The polls and repairs keep coming.** Everyone who isn't loaded is polled after 64 repairs at most, and one that's expected to answer and doesn't is asked again within 8 repairs. A repair is sent whenever no poll is due and the first to leave is answering. A poll asks nobody only if everyone is loaded.
- **The totals count what was sent.** Each block is worth the most times that any one handheld was sent it after reporting that it lacked it, counting once for each report. Transmissions saved is the sum of those, less the repairs sent, or 0 if that's negative, and then the extra repairs are the shortfall.
- **Reading the roster again loses nothing.** The totals stay, and so does all that's known of each handheld that's still on it. A number that's added starts afresh, and is polled in the next new packet. A refused roster changes nothing.
- **A warning stays due until it's written.** Each time that the server looks, it finds just the carriers who are at risk and haven't been warned of since they became so, and a warning counts as given only after a write that got at least partway.
- **A request is carried out only if it's signed, and has the current ticket.** That's a number from the server's last reply, which the request uses up. It's refused just for the four reasons in PROTOCOL.md, and then changes nothing. The server sends only the signed reply to the latest request, to that request's sender, in at most 1,400 bytes that are laid out as PROTOCOL.md says.
- **No index, conversion or sum in the server's own code goes out of range,** apart from counters that would take centuries to overflow, which are checked as it runs.

`stet prove --list-claims` prints the exact statements, with some finer ones. The proofs start from the carriers that the CSV reader returns, the file's bytes, its digest and the clock's reading, and they trust Stet's libraries for HMAC and random numbers. They say what a reply holds, but not that it's sent or arrives.

## What's only tested
- **That every working handheld does get loaded, and how soon.** The tests run whole mornings with lost packets, changes of roster, both kinds of report and crowds of up to 80 faulty handhelds. With 40 carriers, 2,000 blocks and a tenth lost, an empty last handheld is loaded within 2,800 repairs, and the others within 450. One that misses every nth repair, for each n from 2 to 65, gets its one block within 1,000 repairs behind an empty one that hears none.
- **The finer choices.** Counting setbacks, who actually gives way, how the lots fall, which block is picked and the order of carriers with the same time are compared with a plain model, in src/model.tests. Another test has a handheld that answers its polls never left out of more than 64 repairs in a row that had room for it.
- **That the savings are real.** On a clear radio, where no handheld loses blocks, they end as the number of different blocks that were missing, less the repairs sent.
- **All that the dispatcher sees.** That covers each printed line and the exit codes, and that warnings come within two seconds, once each, whole and in leaving order, even after the output has gone unread.
- **Reading the roster, the file and the key,** that the digest is the file's SHA-256, and what SIGHUP does.
- **The running server.** The tests check that a good request gets its reply, that there's no repair to send when the repeater pauses, and what happens with forged, repeated, late and simultaneous requests, and restarts. Scripts run the built server with 1,024 handhelds and an 8 MiB file, against the pretend repeater. It hasn't been tried with a real radio.

## When combining is slower
Earlier carriers keep their priority, even if that leaves later ones out of a repair and the same blocks have to go out again. So when many carriers each lack much of the file, loading them all takes more repairs than sending each missing block once would. These figures are for 1,000 blocks, lacked at random, and a clear radio. Plain packets take about 1,000 in each case, and **bold** is slower.

| Carriers | Each lacks a tenth | A fifth | 30% | Half |
|-|-:|-:|-:|-:|
| 40 | 146 | 281 | 459 | 933 |
| 200 | 245 | 612 | **1,111** | **2,302** |
| 1,024 | 361 | **1,094** | **2,132** | **4,942** |

It's worse still if later carriers lack more. When the nth of 200 to leave lacks 5n blocks, it takes 6,869. So broadcast the whole file first, and let the server repair what's left.

Whenever the savings would be negative, the printed totals end with the shortfall. The status reply has only the 0.

    200 of 200 loaded, repairs sent: 2302, transmissions saved: 0, extra repairs: 1302

## Limits
- **A carrier counts only once their handheld has reported.** Until then, repairs are planned without them, and they're asked again every 8 repairs.
- **A first carrier who drives off early stays first until their time,** by the server's clock. So does one who's late, for as long as their handheld answers. The others still get loaded, but if that handheld lacks much of the file, few blocks can be combined until it's signed off. If it's empty, 39 others who each lack 200 of 2,000 blocks take about 2,000 repairs instead of 240.
- **The roster is read as it stands when SIGHUP comes.** One that's half written may be taken for a shorter one, and what was known of the missing numbers is then lost. So finish saving it first.
- **A roster that's slow to read,** such as a named pipe, stops replies and warnings until it's read.
- **A file that was cut short before the start is served as it is.**
- **A later handheld can steer an earlier one's choice of block,** and so cost a carrier between them a place in that repair. Say Ann lacks block 0, Bo 1 and 2, Cy 1, and Dee 0 and 1. Bo adds 2, since 1 would leave Dee out, and then Cy's block would spoil it for Bo.
- **An empty handheld finishes late,** unless it's early in line, since it's left out of the repairs that combine blocks for earlier carriers.
- **A handheld whose losses keep time with the repairs may have to wait for the others,** if a faulty one is ahead of it. The repairs that are planned by lot break the pattern, once only failing handhelds are left.
- **A list has at most 249 numbers,** and names every block that the handheld lacks. A longer one is refused with code 1, so a handheld that lacks more sends the other kind of report.
- **Savings are against one block to a packet, and are counted as sent, not as heard.** Polls and reports aren't counted. A first handheld that answers polls but hears no repairs raises the figure, and a repair counts even if it's never broadcast. The figure falls when a block goes out twice where one plain packet would have reached everyone, and a shortfall is made up before it rises above 0 again.
- **A loaded handheld isn't polled again.** One that's wiped, or swapped for another with the same number, stays listed as loaded until it reports unasked, as PROTOCOL.md requires. If that report is lost, its next chance is a poll that asks nobody, which comes only once all the others are loaded.
- **Datagrams are signed and not encrypted, and the repeater is trusted** about which handheld said what. To keep the addresses from listeners, encrypt the file before serving it.
- **Someone who copies a request and sends it first gets its reply,** even without the key. And a second caller with the key can cost the repeater a reply that was lost, so run just one.
- **With unread output, a stop can take 7 seconds.**
- **Some names are printed in quotes,** such as one with a space in it: `handheld 1 ("Ann Lee")`.
