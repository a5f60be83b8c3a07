# Reviews

## 2027-01-08, at 7e18dae

**No bug found.** All of this was run against the built relay:
- 24,000 setups on 3,000 random tables, against a plain search. Each route was safe and the quickest,
  and each `forbidden` and `unreachable` was right.
- Parking on 2,400 random tables with rejected values, and 3,000 parkings in a row, each logged once.
- Eight scripts that measure, hold and reset their connections for a minute, with parking and an
  instrument that rejects changes and hangs up. No reading was wrong, and nothing came into a hold.
- 2,000 scripts at once on 64 settings, 12,000 measurements sent ahead, 300 copies of a 240 KB table,
  and a table with 21 groups that are slow to search.
- Lines cut short, CR LF, a bad or long line behind good ones, a 70 s measurement, odd reasons for a
  rejection, extreme options, strangers on the instrument's address, and README.md's example.
- SIGTERM and SIGINT during a measurement, and SIGTERM and a silent instrument during parking.

### For the owner to decide
The ticket, README.md or NOTES.md allows each of these, but they could hurt a user. The worst is first.

1. **A failed parking can leave the shutter open, or even open it.** The table has
   `setting filter 10 clear dark`, then `setting shutter 10 closed open`, and no rules. The instrument
   is at dark and open, and its filter is stuck. It gets filter=clear, rejects it, and is never told
   to close the shutter. In another table, where x and y may only differ while the shutter is open,
   parking opened a closed shutter as a detour, was refused x, and left it open. Only the log tells.
   Should parking go on with the other defaults, and undo its detours?
2. **`too-hard` can refuse a plain route, depending on the order of the table's lines.** The table has
   15 channels (`off on`), then x and y (`a b`). For each channel it has `forbid x=a y=b chN=on` and
   `forbid x=b y=a chN=on`. From the defaults, a measurement with x=b, y=b and every channel on gets
   `error too-hard`, though changing x, y and then the channels needs no detour. With x and y listed
   first, it gets its reading. If 14 channels are on and have to go off for the switch, it's `too-hard`
   even then. Is that too small a table to give up on?
3. **One long reading drops the instrument for everyone.** After a reading of 17 KB, such as a
   spectrum, the relay hung up, and both scripts in line got `error instrument-lost`. The log only
   said that the instrument is gone. The limit of 16 KiB on its replies is in NOTES.md, but not in
   README.md, which is what an adapter's author reads.
4. **Three unfitted values hide a fourth for good.** With a filter wheel `clear n1 n2 n3 dark` that has
   to leave clear on the way, and n1 to n3 always rejected, every `measure` tries those three again and
   gets `error rejected`. It never tries dark, which would work.
5. **A measurement that's sent ahead can wait for several of parking's changes.** During parking, a
   script sent two measurements with no route and then a good one, all at once. Parking made another
   change after each `error unreachable`, so the good one came after three of them, and all three had
   to be undone. Rule 10 holds only because a wait counts from the script's earlier replies.
6. **Whoever dials in first is the instrument.** After the meter dropped, a stranger dialed in with
   its settings and none of its rules. The meter got `error already-connected`, and a script that had
   stayed connected got the stranger's reading, with no sign that anything had changed.

## 2027-01-08, at 6eadd1c

**One small bug, at shutdown.** No wrong reading or unsafe change was seen. This review looked where the
last one didn't, again on the built relay:
- 287,000 random commands from three scripts, each reply compared with a model of the protocol. The
  instrument rejected values, and came back with another table over 5,000 times.
- The order of 3,800 turns in real time, with holds, pauses and parking. No turn that passed a request
  ran past its limit, and each hold lasted as long as it should.
- 3.4 million measurements, a third of them with readings of 16 KB. Memory stayed at 3 MB.
- Both addresses full during a 100 s measurement, and a new dial-in while scripts had every place.
  Nobody who was connected lost their place.
- Floods of `table`, `show` and blank lines beside a script that measures, a script that dies with 5,000
  measurements sent ahead, lines that resemble HTTP, and an address that's in use.
- Shutdowns with 3,000 scripts in line, and during a turn whose script has closed or reset its connection.

### Bugs
1. **A shutdown can hang up on the instrument in the middle of a change, without its three seconds.**
   - *Input:* Start the relay with no options, and connect demo/meter.py. A script sends
     `set filter=dark` and `measure` together, and quits 100 ms later without reading its `ok`, which
     resets its connection. After another 100 ms, the relay gets SIGTERM or SIGINT.
   - *Right answer:* The relay waits for the filter, which needs 0.8 s more. NOTES.md says that at
     SIGTERM "the turn in progress has three seconds to finish", and makes no exception for a script
     that has left.
   - *What it did:* It hung up and exited after 0.07 s, with the filter still moving, in every try. A
     `hold` does the same. It does wait if the turn has reached its second change, if another script is
     in line, or if `--park-after` is set. No script gets a wrong answer, but an adapter that stops
     when it's hung up on would leave the change half made.

### For the owner to decide
README.md or NOTES.md allows the first two. These are beside the six above, and the worst is first.

1. **"Any safe route" can take 20 minutes where a quarter of a second would do.** The table has
   `setting lamp 600000 on off`, `setting shutter 50 open closed`, x and y (`10 a b`), and 14 channels
   (`10 off on`). It forbids x and y to differ with `lamp=on shutter=open`, and each channel to be on
   with `lamp=off shutter=closed`. From the defaults, a script measures with x=b, y=b and every channel
   on. With 13 channels, the relay closes the shutter as its detour, and the route takes 250 ms. With
   14, it turns the lamp off and on again, which takes 1,200 s by the table. Nobody else gets a turn
   meanwhile, and neither the script nor the log is told. Should the fallback still avoid slow settings?
2. **A change that's slower than `--max-wait` undoes the favoring of close setups.** Two scripts each take
   ten readings of 0.1 s, at different values of one filter wheel, with the default options. The second
   starts just after the first. With a wheel of 8 s, both were done in 18 s, after 2 changes. With one
   of 11 s, they took 222 s and 20 changes, since each became overdue during the other's change. That
   follows from rule 4, but nothing warns of it. Should README.md say to set `--max-wait` well above the
   slowest route, or the relay log a table that has a slower change?
3. **The example adapter gives up where README.md says to keep trying.** demo/meter.py calls itself a
   model for a real adapter, but exits at `error already-connected`. An instrument that hung up and
   dialed again at once got that error 8 times in 3,000, so a copy of it could stay away until someone
   restarts it.
