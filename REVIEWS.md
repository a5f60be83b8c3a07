# Reviews

## 2027-01-08, at 7e18dae

**No bug found.** All of this was run against the built relay:
- 24,000 setups on 3,000 random tables, against a plain search. Each route was safe and the quickest,
  and each `forbidden` and `unreachable` was right.
- Parking on 2,400 random tables with rejected values, and 3,000 parkings in a row, each logged once.
- Eight scripts that measure, hold and reset their connections for a minute, with parking and an
  instrument that rejects changes and hangs up. No reading was wrong, and nothing came into a hold.
- 2,000 scripts at once on 64 settings, 12,000 measurements sent ahead, 300 copies of a 240 KB table,
  and a table with 21 groups that are slow to search.
- Lines cut short, CR LF, a bad or long line behind good ones, a 70 s measurement, odd reasons for a
  rejection, extreme options, strangers on the instrument's address, and README.md's example.
- SIGTERM and SIGINT during a measurement, and SIGTERM and a silent instrument during parking.

### For the owner to decide
The ticket, README.md or NOTES.md allows each of these, but they could hurt a user. The worst is first.

1. **A failed parking can leave the shutter open, or even open it.** The table has
   `setting filter 10 clear dark`, then `setting shutter 10 closed open`, and no rules. The instrument
   is at dark and open, and its filter is stuck. It gets filter=clear, rejects it, and is never told
   to close the shutter. In another table, where x and y may only differ while the shutter is open,
   parking opened a closed shutter as a detour, was refused x, and left it open. Only the log tells.
   Should parking go on with the other defaults, and undo its detours?
2. **`too-hard` can refuse a plain route, depending on the order of the table's lines.** The table has
   15 channels (`off on`), then x and y (`a b`). For each channel it has `forbid x=a y=b chN=on` and
   `forbid x=b y=a chN=on`. From the defaults, a measurement with x=b, y=b and every channel on gets
   `error too-hard`, though changing x, y and then the channels needs no detour. With x and y listed
   first, it gets its reading. If 14 channels are on and have to go off for the switch, it's `too-hard`
   even then. Is that too small a table to give up on?
3. **One long reading drops the instrument for everyone.** After a reading of 17 KB, such as a
   spectrum, the relay hung up, and both scripts in line got `error instrument-lost`. The log only
   said that the instrument is gone. The limit of 16 KiB on its replies is in NOTES.md, but not in
   README.md, which is what an adapter's author reads.
4. **Three unfitted values hide a fourth for good.** With a filter wheel `clear n1 n2 n3 dark` that has
   to leave clear on the way, and n1 to n3 always rejected, every `measure` tries those three again and
   gets `error rejected`. It never tries dark, which would work.
5. **A measurement that's sent ahead can wait for several of parking's changes.** During parking, a
   script sent two measurements with no route and then a good one, all at once. Parking made another
   change after each `error unreachable`, so the good one came after three of them, and all three had
   to be undone. Rule 10 holds only because a wait counts from the script's earlier replies.
6. **Whoever dials in first is the instrument.** After the meter dropped, a stranger dialed in with
   its settings and none of its rules. The meter got `error already-connected`, and a script that had
   stayed connected got the stranger's reading, with no sign that anything had changed.
