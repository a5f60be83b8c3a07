# An Instrument for Everyone

This is a relay that lets several test scripts share one laboratory instrument, such as a costly light
meter, while each behaves as if it had the instrument to itself. The scripts and the instrument all
connect to the relay over TCP. The relay remembers each script's settings, and restores them in a safe
order before that script's measurements.

A script's settings are its *setup*. The script whose setup is closest to the instrument's goes first,
until someone has waited too long. A script can also hold the instrument for a series of readings, and the
relay can park an idle instrument at its defaults.

## Try it

You need Stet, Python 3 and bash. Run these commands in one shell, from the top of the project. First
build the relay, start it, and connect the pretend light meter:

    stet build
    tmp/main --scripts 127.0.0.1:7100 --instrument 127.0.0.1:7101 &
    relay=$!
    sleep 1
    python3 demo/meter.py 127.0.0.1 7101 &
    meter=$!
    sleep 1

Then open two connections, which play two scripts. Each comment shows the reply:

    exec 3<>/dev/tcp/127.0.0.1/7100 4<>/dev/tcp/127.0.0.1/7100
    ask() { echo "$2" >&$1; head -n 1 <&$1; }
    ask 3 "set range=low filter=dark shutter=open"    # ok
    ask 4 "set shutter=open"                          # ok
    ask 3 measure                                     # reading 4.2 lux
    ask 4 measure                                     # reading 420 lux

The meter prints what it's told. For the second script, it raises its range before the filter comes out.

To take a dark and a light reading with nobody in between, hold the instrument. This hold lasts for up
to a minute:

    ask 4 "set shutter=closed"                        # ok
    ask 4 "hold 60000"                                # held
    ask 4 measure                                     # reading 0 lux
    ask 4 "set shutter=open"                          # ok
    ask 4 measure                                     # reading 420 lux
    ask 4 release                                     # ok

Last, close the two connections and stop the relay. The meter ends when the relay hangs up on it:

    exec 3>&- 4>&-
    kill $relay
    wait $relay $meter

## Running the relay

The two addresses are required. Write each as `HOST:PORT`, and a length of time as in `500ms`, `10s` or
`10m`.

| Option | Default | What it sets |
|-|-|-|
| `--scripts` | | This is the address where the scripts connect. |
| `--instrument` | | This is the address where the instrument dials in. It can be kept out of the scripts' reach. |
| `--max-wait` | `10s` | A script may be passed over for this long. After that, only turns that were asked for earlier begin first. |
| `--max-hold` | `60s` | A script may ask to hold the instrument for this long at most. |
| `--linger` | `100ms` | A setup is kept for up to this long after a reading, in case its script measures again. |
| `--reply-timeout` | `30s` | The instrument has this long to reply, on top of a change's time. It has to be more than 0s. Raise it for long measurements. |
| `--park-after` | | The instrument is put back to its defaults once it has gone unused for this long. It has to be more than 0s. Leave the option out, and the instrument is never parked. |

**Set `--max-wait` well above the time of the slowest route** between two setups. Otherwise each script
reaches the limit during another's changes, and the instrument goes back and forth for every reading. With
a limit of 500 ms, two scripts of ten readings each took 1 s on a filter wheel of 400 ms, and 11 s on one
of 550 ms.

There's no sign-in or encryption, so use addresses that only the laboratory can reach. The relay saves
nothing, and it runs until it gets SIGTERM or SIGINT.

| Exit code | What happened |
|-|-|
| 0 | The relay was stopped by one of those signals. |
| 1 | It couldn't listen on an address, as when another relay has it, or it failed in some other way. |
| 2 | An option was missing or wrong. Standard error says which. |

## Routes

A *route* is the sequence of changes that takes the instrument from one setup to another. A *detour* is a
change to a value that the setting doesn't end at, such as closing the shutter while two other settings
pass each other. The relay takes the quickest safe route, unless rules tie so many settings together that
there are too many routes to compare, which about 16 can do.

Then one rule holds: before it makes a detour through a setting, the relay looks for a route whose
detours use only quicker settings, and it takes the quickest route that it has found.

That rule has a limit. Each look gives up after about a tenth of a second, and one that does leaves half
as much to the next. So a quicker way can be missed among many tied settings, above all where the rules
name both their old and their new values, and then the slow detour is taken after all. Nor does the rule
compare routes whose slowest detours take the same time.

## Parking

The instrument stays as the last script left it, which can mean an open shutter all night. With
`--park-after 10m`, parking is due ten minutes after the instrument dialed in, or last answered a change
or a measurement that a script asked for. Nothing else restarts the count, not even a ping or a refused
`measure`.

Once it's due and nobody is waiting or holding, the relay brings the instrument to the defaults in its
present table. It takes the route that a measurement would, also around a rejected detour, and measures
nothing. Scripts keep their settings, and are told nothing.

Parking gives way to a `measure`, a `hold` or SIGTERM: the change under way is finished, and the rest
are dropped, as is a search for their route. If the request doesn't use the instrument, parking goes on
afterward.

If the defaults can't all be reached, or one of them is rejected, parking still does what it safely can,
and gives way as ever:
- Each setting ends at its default or as this parking found it, unless the instrument rejects the way back.
- No setting is left off its default if one allowed change, not yet rejected, would put it there.

It sends no rejected change again, and there's no new try until the count has restarted and run out again.
When parking is over, the log has one line for it:

    parked the instrument at its defaults
    couldn't park the instrument: it rejected shutter=closed: stuck

An instrument that's at its defaults already is sent nothing, and nothing is logged.

## The protocol

Both sides send lines of UTF-8 over TCP. A name or a value is up to 64 printable ASCII characters,
without spaces or `=`.

### For a script

A setup lasts as long as its connection. Commands are answered in order, and can be sent ahead.

| Send | Reply |
|-|-|
| `set NAME=VALUE …` | `ok`, or `warning PROBLEM`. Either way it's remembered, and the instrument isn't touched yet. |
| `reset` | The same. It puts every setting back to its default, and forgets misspelled ones. |
| `measure` | `reading TEXT`, `error PROBLEM`, or an error below |
| `hold MS` | `held`, `error already-held`, `error hold-too-long`, `error PROBLEM`, or an error below |
| `release` | `ok`, even if there's no hold |
| `show` | `setup NAME=VALUE …` |
| `table` | `table N` and then the table's N lines, or `error no-instrument` |

A PROBLEM is `no-instrument`, `unknown-setting NAME`, `unknown-value NAME=VALUE` or
`forbidden NAME=VALUE …`. A measurement can also end in:

| | |
|-|-|
| `error rejected NAME=VALUE REASON` | The instrument rejected a change on the way. |
| `error failed REASON` | It was set up, but couldn't measure. The reason is `too-long` if the reply's text was over 256 KiB. |
| `error unreachable` | Every route to this setup passes through a forbidden combination. |
| `error too-hard` | The search for a route gave up. That takes rules which tie many settings together, or tell many values apart. |
| `error instrument-lost` | It hung up, fell silent or made no sense, or the relay is stopping. |
| `error not-held` | The script's `hold` wasn't granted or has ended, and it hasn't sent `release`. |

The connection is closed after `error bad-command`, `error too-long` (a line over 16 KiB),
`error too-many-settings` (over 128 names) and `error full` (no room for another connection).

### Holding the instrument

`hold MS` asks to keep the instrument for MS milliseconds, from 1 up to `--max-hold`. It waits in line
like a `measure` of the script's present setup, and can get the same errors but for `failed` and
`not-held`. It only passes an older request if its changes and all of MS would be over before that
request's limit. On its turn the instrument is brought to that setup, and the time counts from `held`.

The holder uses its commands as ever, and its measurements go at once. An error in one doesn't end the
hold, and nor does anyone's limit. Other scripts' measurements and holds wait.

A hold ends at `release`. It also ends, with no line to say so, when:
- its time is up, though a measurement under way is finished;
- the holder asks for a measurement whose changes, by the table, wouldn't be over by then;
- the holder is gone, or has closed its sending side and had all its answers;
- the instrument is lost, or the relay is stopping.

After that, or after a hold that wasn't granted, `measure` gets `error not-held` until the script sends
`release` or is `held` again. So does the measurement that didn't fit. A whole series can therefore be
sent ahead: any reading between `hold` and `release` was taken in that hold.

### For the instrument

The instrument dials in and sends its table, of up to 64 settings and 256 KiB. The last line says how it's
set now. `measure` takes no arguments, so whatever affects a reading has to be a setting in the table.

    setting range 200 high low            the name, milliseconds for a change, and values (default first)
    setting filter 1000 clear dark
    forbid range=low filter=clear         no setup may have all of these values at once
    ready range=high filter=dark

The relay replies `ok`, or `error REASON` and hangs up. Then it sends one numbered command at a time:

| Command | Reply |
|-|-|
| `set 7 range=low` | `ok 7` once the change is complete, or `rejected 7 REASON` if nothing changed |
| `measure 8` | `reading 8 TEXT` or `failed 8 REASON` |
| `ping 9` | `ok 9` |

The TEXT of a reading, or the REASON for a failed one, can be up to 256 KiB (262,144 bytes). A longer one
is dropped and logged: its script gets `error failed too-long`, and the instrument stays connected. The
whole line that answers a `set` or a `ping` can be up to 16 KiB, and the relay hangs up on a longer one.
However long a line is, it has to end within the reply timeout. A reply has no control characters but tabs.

After a late or an unexpected line, the relay hangs up, and the instrument has to dial in again. The
relay only knows what it's told. So if a change half happens, or someone turns a knob, the instrument
has to hang up, come to rest and dial in again. If it's told `error already-connected` or `error full`, it
should try again about once a second, since its old connection may not have been dropped yet.
demo/meter.py is a small example, which ends on any other error and on a hang-up.

## What's proved, checked and tested

A *request* is a `measure` or a `hold`, and a *turn* is the instrument's work on one. A request joins
the line once its script's earlier commands have been answered, and its wait counts from then. The *limit*
is `--max-wait`. The *record* is what the relay knows of the instrument's settings.

`stet prove --thorough` runs the proofs, and `stet test --thorough --scripts` runs the tests.

### Checked on every call

The relay checks these two rules as it runs, and it's proved that the check comes before the command is
sent.
- No change leads from the record to a forbidden combination, or to a value that isn't in the table.
- A measurement is only taken, or a hold begun, when the record has exactly the request's settings.

### Proved

These proofs take Stet's sockets, clock and shared state on trust, and the instrument at its word. They
also rely on the two jobs that come first under "Only tested", which are reading input and working out
routes.

*Your setup*
- Your request has each value that you last `set`, unless you've sent `reset` since. Its other values
  are the instrument's defaults.
- From one request to the next, a value only changes by your own `set` or `reset`. That goes for a
  default too, even if the instrument comes back with another.
- Your request never changes while it's in line.

*Your answer*
- Each command gets one reply before the next is read, and a request gets at most one answer.
- A reading, a failed measurement or a rejection only goes to the request that it's about.
- Your reading is the text of the instrument's reply to the `measure` that was sent for you.
- Before you get a reading or `error failed`, one whole line of the instrument's has been read or skipped
  for it.
- When the relay lets go of the instrument, every request in line is given an answer.

*The instrument*
- The line that's sent for a change names the change that was checked, and nothing else. No two
  commands on a connection have the same number.
- The record takes on a change exactly when the instrument replies `ok` with that command's number.
- Once a change on a route is rejected, no measurement is taken by that route.
- After a change that got no clear reply, no other command is sent on that connection.
- Once the instrument has dialed in, the relay never tells its listener that a shutdown needn't wait, and
  then sends a change or a measurement with no ping answered in between.

*Your wait*
- If you've waited for the limit when a turn is picked, no later request gets that turn. Time spent
  searching for routes counts as waiting. A whole hold is one turn.
- Neither a `--linger` pause nor the time allowed for comparing routes is set to run past your limit.
- The rule that picks a turn only lets a later request pass you if its planned changes, and all of its
  time if it's a hold, end within your limit.
- If a turn that passed you has a detour rejected, it only takes another route if that too is planned to
  end within your limit, with all of its time if it's a hold.

*Your hold*
- Until the relay ends your hold, the instrument is only changed and read for your measurements in it.
- Between your `hold` and your `release`, each `measure` is either part of a hold of yours, or refused.
  It's only accepted before that hold's time is up, and only begun in that hold.
- A hold only begins on its own turn, which measures nothing. It's granted for as long as you asked, is
  never extended or replaced, and ends when the relay lets go of the instrument.
- A route in your hold, even a second try, is only begun if it's planned to end within the hold.

*Parking*
- Parking measures nothing, and changes no script's settings, request, answer or hold.
- Before each of its changes, the relay looks again, and only goes on if nobody is waiting or holding
  and it hasn't been told to stop. So once your request is in line, it waits for one of them at most.
- Parking only begins with `--park-after`, and once that long has passed since the last use that the
  relay noted.

### Only tested

Nothing from here on is proved. Tests show each of these for the cases that they try.

*Reading input*
- The relay reads the scripts' commands, the table and the `ready` line as the protocol says.

*Working out routes*
- A route is found if there is one, unless the search gives up with `too-hard`, which 16 settings that
  are tied together can cause. Its planned time is what the table says.
- It's the quickest, even around a rejected detour, unless there are too many orders to compare. Then it
  follows the rule under "Routes".
- Routes are compared with a plain search on thousands of small tables, on some with hundreds of values
  that the rules treat alike, and on some with too many orders to compare.

*Your setup*
- Any command fixes your defaults, if there's an instrument.
- Your setup outlasts an instrument that comes back with a table that drops, adds or forbids something.

*Your answer*
- Your turn comes, and you're told your answer in time.
- The relay lets go of the instrument when it's lost, and when the relay stops.
- Only a text of over 256 KiB, or one with too many blanks around it, is too long. Skipping it keeps to
  the reply timeout, and takes no more memory.
- `error unreachable` goes to the script that it's about.

*The instrument*
- If one of the two checks fails, the relay hangs up on the instrument. The tests give it bad routes.
- A line that has arrived before a command is never taken as its reply.
- The options, the timeouts, the pings and the exit codes work as described.
- At a shutdown, the command under way gets three seconds to finish.
- The pretend meter dials in again, or ends, when the protocol says that it does.

*Your wait*
- The relay follows the rule that picks a turn, so the closest setup goes first, even in a long line or
  behind a hold that's too long to pass.
- The comparison of routes stops in the time that it's allowed.

*Your hold*
- A hold ends when it should and no sooner, and no pause follows it.

*Parking*
- Parking begins when it's due, and the relay notes as a use just what "Parking" says.
- It ends at the defaults, goes around rejected detours, isn't repeated after a failure, and logs one line.
- Its search for a route gives way to a request, and SIGTERM stops it after the change under way.
- A failed parking ends where "Parking" says, and sends no rejected change again. That's compared with a
  plain search on hundreds of small tables, with changes rejected at random.

*Crowds and sizes*
- Several scripts and holders run at once, with and without parking, on an instrument that rejects changes
  and hangs up partway. Each gets its own setup, and a series that's broken always shows it.
- The built program serves 300 scripts on the largest table, with and without parking, and 300 that each
  send a series ahead. It's also given 300 readings of 256 KiB, one of 400 MB and one that never ends.
