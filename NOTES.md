# Notes

## Rules that must always hold
1. My measurement is taken under exactly the settings that I last asked for, or not at all.
2. The instrument never passes through a combination that it forbids.
3. A change that the instrument rejected, or never confirmed, is never taken as applied.
4. Once I've waited for the limit, no turn that was asked for after mine begins before mine.
5. Each measurement that I ask for gets one answer, and it's mine alone. I get it however long
   another script's reading is, if that ends in time.
6. Neither another script nor parking changes my settings, even those that I never named.
7. While I hold the instrument, it's changed and read only for my own measurements, and any reading
   that I get between my `hold` and my `release` was taken in that hold.
8. My request waits for one of parking's changes at most.
9. A parking that fails leaves each setting at its default or as it found it, unless the instrument
   rejects the way back.
10. At SIGTERM or SIGINT, what's under way has three seconds to finish, whoever it was for and even
    if its script has left. That's a turn, a holder's measurement or one change of parking's, or a
    ping while parking is still to come. Nothing else begins, not even a hold whose changes are done.
    A hold ends at once, and everyone who's left in line is told `error instrument-lost`.

## Other rules
README.md has the protocol. These are the rules that it leaves out.

### Scripts
- A script keeps the defaults of the first table that it meets, and a setting that a later table adds
  gets its default. If one of the script's settings is gone, it has to `reset`. If a value is gone or
  newly forbidden, it has to `set` another.
- A script that closes only its sending side still gets its answers. So one that quits while it's in
  line may still cost a turn.
- A script is disconnected, and loses its setup, if it stops for a minute partway through a line, or
  leaves so many replies unread that none can be sent for a minute.
- For a `hold`, `already-held` comes ahead of `hold-too-long`, and that comes ahead of the other
  errors. A number that's too large to store is too long, and not a bad command.
- For a `measure`, `not-held` comes ahead of any other error. A holder's measurement also gets it if
  the time is up before it has begun, as when it waited for a ping's reply.
- When the instrument is lost, every request in line gets `error instrument-lost`, even a holder's,
  and none is retried.

### The instrument
- An instrument is refused if it dials in with a forbidden combination, or if a `forbid` line names
  something that no earlier line declared. A change may take up to a day.
- An instrument that has had no command for 15 s is pinged, even during a hold.
- Blanks around a reading's text are dropped, and don't count toward its 256 KiB unless they take the
  whole line past 257 KiB. Of a line that long, only the word and the number are looked at.

### Turns
- The limit on a wait isn't a deadline. Nobody is refused for having waited, and no turn is cut
  short, so a later script's slow measurement, whose time isn't in the table, can run past it.
- A request's closeness is the time that its route takes by the table, detours included. On a tie the
  older request goes first. Only the eight that look closest without detours are compared, and only
  until someone reaches the limit. Then the oldest request goes.
- If the closest request is a hold that's too long to pass, the closest of the rest goes, even if it
  asked after that hold. A hold that can't pass even without detours takes no place among the eight.
- `unreachable` and `too-hard` wait for a turn, since they come from a search. So during a hold,
  another script gets them once it's over. Its other refusals and commands don't wait.
- The pause after a reading is no longer than the changes that it might save, and ends as soon as
  that script asks again. None follows a hold, even one that was rejected. Parking doesn't wait for
  the pause, and once it has moved the instrument there is none.

### Routes
- A search gives up after a few tenths of a second on one group of settings, even if a route exists.
  Two settings of 120 values each that the rules all tell apart can be enough. Looking for quicker
  detours can take a few tenths more, and never causes `too-hard`.
- If a value that was only a detour is rejected, the relay tries another route, up to three in all.
  If that route would run up to the limit of someone that the turn passed, or wouldn't fit in the
  hold, the script gets `error rejected` instead, and may ask again. After a rejection, the instrument
  stays where it got to, and the next route starts from there.
- Rejected detours are forgotten after a turn, and in a hold after each measurement. So a setup
  always fails if its first three detours are always rejected, even if a fourth would work.

### Parking
- An answer of `rejected` or `failed` restarts the count too, and so do a hold's changes. A hold that
  changes nothing doesn't, so parking may begin the moment that it ends.
- Parking too tries up to three routes to the defaults. It remembers what was rejected, and how it
  found the instrument, until the count restarts, even if it gives way in between.
- Once it has failed, it first brings each setting that's astray to its default or back, by as many
  routes as it takes, and then makes the single changes to a default, in the table's order. It begins
  no detour just to reach a default, and doesn't look for a route to all of them again.
- If the search for a way back gives up, parking retraces its own changes, apart from rejected ones.
- The log gives the reason that parking gave up on the defaults, and no later rejection.
- A parking that's cut short by a script's use, a shutdown or the loss of the instrument logs nothing
  of its own, even if it had failed. After a use, the next starts from where the script left off.
