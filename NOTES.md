# Notes

## Open questions
- **Is the limit on a wait a deadline?** No order of turns can keep a deadline when enough slow
  setups are in line, short of refusing some. So it's taken as a limit on being passed over: once a
  script has waited that long, only scripts that asked earlier go first. Nobody is refused for
  having waited.
- **What did a script "last ask for", if it asked for something impossible?** Just that. The relay
  remembers it and refuses to measure, and doesn't fall back on the script's earlier setup.
- **Who may connect?** The spec has no sign-in, so there's none. The instrument has an address of
  its own, which can be kept out of the scripts' reach.

## Rules that must always hold
1. My measurement is taken under exactly the settings that I last asked for, or not at all.
2. The instrument never passes through a combination that it forbids.
3. A change that the instrument rejected, or never confirmed, is never taken as applied.
4. Once I've waited for the limit, nobody who asked after me goes before me.
5. Each measurement that I ask for gets one answer, and it's mine.
6. Nothing that another script does changes my settings, even those that I never named.
