# Notes

## Open questions
- **Is the limit on a wait a deadline?** No order of turns can keep a deadline when enough slow
  setups are in line, short of refusing some. So it's taken as a limit on being passed over: once a
  script has waited that long, only scripts that asked earlier go first. Nobody is refused for
  having waited, and a later script's slow measurement, whose time isn't in the table, can run past
  it.
- **What did a script "last ask for", if it asked for something impossible?** Just that. The relay
  remembers it and refuses to measure, and doesn't fall back on the script's earlier setup.
- **Who may connect?** The spec has no sign-in, so there's none. The instrument has an address of
  its own, which can be kept out of the scripts' reach.
- **May the relay give up on a route that exists?** It does, with `error too-hard`, after a few
  tenths of a second on one group of settings. Two settings of 120 values each that the rules all
  tell apart can be enough. A longer search would find more, and keep the instrument idle for
  longer.
- **Should a rejected detour be remembered?** It's forgotten when the turn ends, since the fault may
  pass. So a setup always fails if its first three detours are always rejected, even if a fourth
  would work. The alternative is to avoid a rejected value until the instrument dials in again.
- **May the instrument's rejection cost a script its turn, when there's another way?** It does if
  that way would run up to the limit of someone that the script passed. It gets `error rejected`,
  and may ask again. The alternative is to put it back in line, unanswered.

## Rules that must always hold
1. My measurement is taken under exactly the settings that I last asked for, or not at all.
2. The instrument never passes through a combination that it forbids.
3. A change that the instrument rejected, or never confirmed, is never taken as applied.
4. Once I've waited for the limit, nobody who asked after me goes before me.
5. Each measurement that I ask for gets one answer, and it's mine.
6. Nothing that another script does changes my settings, even those that I never named.

## Other rules
- A setup's closeness is the time that its route takes by the table, detours included. On a tie the
  older request goes first. Only the eight that look closest without detours are compared.
- Routes are only compared until someone reaches the limit. Then the oldest request goes.
- A closer setup doesn't go first if its changes would run up to the limit of someone that it
  passes.
- A wait is counted from when the relay takes up the `measure`, after that script's earlier replies.
- A turn is one measurement, and is never interrupted.
- The pause after a reading is no longer than the changes that it might save, and ends as soon as
  that script asks again.
- A script takes its defaults from the first table that it meets, by any command, and keeps them if
  the instrument comes back with others. A setting that the new table adds gets its default. If one
  of the script's settings is gone, it has to `reset`. If a value is gone or newly forbidden, it has
  to `set` another.
- If a value that was only a detour is rejected, the turn tries another route, up to three in all,
  unless that route would run up to the limit of someone that the turn passed. After a rejection,
  the instrument stays where it got to, and the next turn starts from there.
- `measure` takes no arguments. Whatever affects a reading has to be a setting, so that it's
  restored.
- When the instrument is lost, every request in line is answered with an error, and none is retried.
- A script that closes only its sending side still gets its answers. So one that quits while it's in
  line may still cost a turn.
- A script is disconnected, and loses its setup, if it stops for a minute partway through a line, or
  leaves so many replies unread that none can be sent for a minute.
- An instrument is refused if another is connected, if it dials in with a forbidden combination, or
  if a `forbid` line names something that no earlier line declared. A change may take up to a day.
- An instrument that has had no command for 15 s is pinged. Its replies can be up to 16 KiB, with no
  control characters but tabs.
- At SIGTERM, the turn in progress has three seconds to finish. Then everyone in line is told
  `error instrument-lost`.
