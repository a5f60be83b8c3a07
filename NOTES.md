# Notes

## Open questions
None.

## Rules that must always hold
1. My measurement is taken under exactly the settings that I last asked for, or not at all.
2. The instrument never passes through a combination that it forbids.
3. A change that the instrument rejected, or never confirmed, is never taken as applied.
4. Once I've waited for the limit, no turn that was asked for after mine begins before mine.
5. Each measurement that I ask for gets one answer, and it's mine.
6. Nothing that another script does changes my settings, even those that I never named.
7. While I hold the instrument, it's changed and read only for my own measurements.
8. Any reading that I get between my `hold` and my `release` was taken in that hold.
9. Parking never changes my settings, and my next measurement is taken under them as ever.
10. My request waits for one of parking's changes at most.
11. A parking that fails leaves each setting at its default or as it found it, unless the instrument
    rejects the way back.
12. However long another script's reading is, if it ends in time I still get mine, with no part of
    theirs in it.
13. At a shutdown, a change under way has its three seconds, whoever it was for.

## Other rules
- The limit on a wait isn't a deadline, but a limit on being passed over. Nobody is refused for
  having waited, and a later script's slow measurement, whose time isn't in the table, can run past
  it.
- An impossible `set` is remembered. The relay refuses to measure, and doesn't fall back on the
  script's earlier setup.
- There's no sign-in. The instrument has an address of its own, which can be kept out of the
  scripts' reach.
- A search may give up on a route that exists, with `error too-hard`, after a few tenths of a second
  on one group of settings. Two settings of 120 values each that the rules all tell apart can be
  enough. Looking for quicker detours can take a few tenths more, and never causes `too-hard`.
- `unreachable` and `too-hard` wait for a turn, since they come from a search. So during a hold,
  another script gets them once it's over.
- A setup's closeness is the time that its route takes by the table, detours included. On a tie the
  older request goes first. Only the eight that look closest without detours are compared.
- Routes are only compared until someone reaches the limit. Then the oldest request goes.
- A closer setup doesn't go first if its changes would run up to the limit of someone that it
  passes.
- A wait is counted from when the relay takes up the `measure` or `hold`, after that script's
  earlier replies.
- A turn is one measurement or one hold, and nobody's limit cuts it short.
- The pause after a reading is no longer than the changes that it might save, and ends as soon as
  that script asks again.
- A script takes its defaults from the first table that it meets, by any command, and keeps them if
  the instrument comes back with others. A setting that the new table adds gets its default. If one
  of the script's settings is gone, it has to `reset`. If a value is gone or newly forbidden, it has
  to `set` another.
- If a value that was only a detour is rejected, the turn tries another route, up to three in all,
  unless that route would run up to the limit of someone that the turn passed. Then the rejection
  costs the script its turn: it gets `error rejected`, and may ask again. After a rejection, the
  instrument stays where it got to, and the next turn starts from there.
- Rejected detours are forgotten after a turn, and in a hold after each measurement. So a setup
  always fails if its first three detours are always rejected, even if a fourth would work.
- `measure` takes no arguments. Whatever affects a reading has to be a setting, so that it's
  restored.
- When the instrument is lost, every request in line is answered with an error, and none is retried.
- A script that closes only its sending side still gets its answers. So one that quits while it's in
  line may still cost a turn.
- A script is disconnected, and loses its setup, if it stops for a minute partway through a line, or
  leaves so many replies unread that none can be sent for a minute.
- An instrument is refused if another is connected, if it dials in with a forbidden combination, or
  if a `forbid` line names something that no earlier line declared. A change may take up to a day.
- An instrument that has had no command for 15 s is pinged, even during a hold.
- Blanks around a reading's text are dropped, and don't count toward its 256 KiB unless they take the
  whole line past 257 KiB. Of a line that long, only the word and the number are looked at.
- At SIGTERM, the turn in progress has three seconds to finish, even if its script has left. Then
  everyone in line is told `error instrument-lost`. SIGINT always does what SIGTERM does.

### Holds
- A hold waits in line like a `measure` of the script's present setup, and can get the same errors.
  `already-held` comes ahead of `hold-too-long`, and that comes ahead of the rest. A number that's
  too large to store is too long, and not a bad command.
- A hold is as close as its setup is. It only passes an older request if its changes and all of its
  time would be over before that request's limit, by its first route or by another. One that can't
  pass even without detours takes no place among the eight that are compared.
- If the closest request is a hold that's too long to pass, the closest of the rest goes, even if it
  asked after that hold.
- A hold's time counts from `held`. No pause follows a hold, even one that was rejected.
- The holder's measurements go at once, and an error in one doesn't end the hold. Other scripts'
  measurements and holds wait, but not their other commands, or refusals that need no turn.
- A hold ends at `release`, when its time is up, when the holder asks for a measurement whose changes
  wouldn't be over before then, when the holder is gone or has closed its sending side and had all
  its answers, when the instrument is lost, and when the relay is stopping.
- A measurement that's under way when the time is up is finished. One that hasn't begun, as when it
  waited for a ping's reply, gets `error not-held`.
- After a rejected detour, a route that wouldn't fit in the hold isn't tried. The answer is
  `error rejected`, and the hold goes on.
- After a hold that wasn't granted, or that ended without `release`, `measure` gets `error not-held`
  ahead of any other error, until the script sends `release` or is `held` again. One that's waiting
  for its answer when the instrument is lost gets `error instrument-lost`.
- At SIGTERM, a hold ends at once, though a measurement under way has its three seconds. No hold
  begins after that, even if its changes are done: it gets `error instrument-lost`.

### Parking
- The count restarts when the instrument dials in, and at each answer to a script's change or
  measurement, even `rejected` or `failed`. A hold's changes count. Nothing else does: not a ping,
  parking's own changes, a request that's refused or has no route, or a hold that changes nothing.
- A held instrument isn't parked. A hold doesn't restart the count by itself, so parking may begin
  the moment that the hold ends.
- Nothing is logged when the instrument is at its defaults already. So a line in the log always
  means that it was moved, or couldn't be.
- Parking that gave way is still due, unless the count has restarted. It goes on as soon as nobody
  is waiting or holding, and logs nothing until it's over. So one that a script's use or a shutdown
  cuts short logs nothing, even if it had failed, and the next starts from where the script left off.
- A search for parking's route is dropped too when a request joins the line.
- Parking tries up to three routes to the defaults, around rejected detours. It remembers what was
  rejected, and how it found the instrument, until the count restarts, even if it gives way in
  between.
- Once it has failed, it first brings each setting that's astray to its default or back, by as many
  routes as it takes, and then makes the single changes to a default, in the table's order. It begins
  no detour just to reach a default, and doesn't look for a route to all of them again.
- If the search for a way back gives up, parking retraces its own changes, apart from rejected ones.
- The log gives the reason that parking gave up on the defaults, and no later rejection.
- Parking doesn't wait for `--linger`. Once it has moved the instrument, there's no pause for the
  script that measured last, since its setup is gone.
- At SIGTERM, parking's change under way has three seconds to finish, and no other begins. While
  parking is still to come, a ping that's under way gets those three seconds too.
- If the instrument is lost during parking, the log only says that it's gone.
