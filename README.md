# An Instrument for Everyone

A relay that lets several scripts each believe they own one laboratory instrument. It remembers each
script's settings, and restores them in a safe order before that script's measurements. Closer setups
go first, until someone has waited too long. A script can also hold the instrument for a series of
readings. An idle instrument can be parked at its defaults.

## Try it

Build it, start it, and connect the pretend light meter:

    stet build
    tmp/main --scripts 127.0.0.1:7100 --instrument 127.0.0.1:7101 &
    sleep 1
    python3 demo/meter.py 127.0.0.1 7101 &
    sleep 1

Then run two scripts, here from bash:

    exec 3<>/dev/tcp/127.0.0.1/7100 4<>/dev/tcp/127.0.0.1/7100
    ask() { echo "$2" >&$1; head -n 1 <&$1; }
    ask 3 "set range=low filter=dark shutter=open"    # ok
    ask 4 "set shutter=open"                          # ok
    ask 3 measure                                     # reading 4.2 lux
    ask 4 measure                                     # reading 420 lux

The meter prints what it's told. For the second script, it raises its range before the filter comes out.

To take a dark and a light reading with nobody in between, hold the instrument, here for up to 5 s:

    ask 4 "set shutter=closed"                        # ok
    ask 4 "hold 5000"                                 # held
    ask 4 measure                                     # reading 0 lux
    ask 4 "set shutter=open"                          # ok
    ask 4 measure                                     # reading 420 lux
    ask 4 release                                     # ok

| Option | Default | |
|-|-|-|
| `--max-wait` | 10s | How long a script may be passed over. After that, only turns that were asked for earlier begin first. |
| `--max-hold` | 60s | The longest that a script may ask to hold the instrument. |
| `--linger` | 100ms | How long a setup is kept after a reading, in case its script measures again. |
| `--reply-timeout` | 30s | How long the instrument has to reply, on top of a change's time. Raise it for long measurements. |
| `--park-after` | never | How long the instrument may go unused before it's put back to its defaults. It has to be more than 0s. |

There's no sign-in or encryption, so use addresses that only the laboratory can reach. Nothing is saved.

## Routes

A *detour* is a change to a value that the setting doesn't end at, such as closing the shutter while two
other settings pass each other. The relay takes the quickest safe route, unless rules tie so many
settings together that there are too many routes to compare, which about 16 can do.

Then one rule holds: before it makes a detour through a setting, the relay looks for a route whose
detours use only quicker settings, and it takes the quickest route that it has found.

That rule has a limit. Each look gives up after about a tenth of a second, and one that does leaves half
as much to the next. So a quicker way can be missed among many tied settings, above all where the rules
name both their old and their new values, and then the slow detour is taken after all. Nor does the rule
compare routes whose slowest detours take the same time.

## Parking

The instrument stays as the last script left it, which can mean an open shutter all night. With
`--park-after 10m`, parking is due ten minutes after the instrument dialed in, or last answered a change
or a measurement that a script asked for. Nothing else restarts the count, not even a ping or a refused
`measure`.

Once it's due and nobody is waiting or holding, the relay brings the instrument to the defaults in its
present table. It takes the route that a measurement would, also around a rejected detour, and measures
nothing. Scripts keep their settings, and are told nothing.

Parking gives way to a `measure`, a `hold` or SIGTERM: the change under way is finished, and the rest
are dropped. If the request doesn't use the instrument, parking goes on afterward.

If the defaults can't all be reached, or one of them is rejected, parking still does what it safely can,
and gives way as ever:
- Each setting ends at its default or as this parking found it, unless the instrument rejects the way back.
- No setting is left off its default if one allowed change, not yet rejected, would put it there.

It sends no rejected change again, and there's no new try until the count has restarted and run out again.
When parking is over, the log has one line for it:

    parked the instrument at its defaults
    couldn't park the instrument: it rejected shutter=closed: stuck

An instrument that's at its defaults already is sent nothing, and nothing is logged.

## The protocol

Both sides send lines of UTF-8 over TCP. A name or a value is up to 64 printable ASCII characters,
without spaces or `=`.

### For a script

A setup lasts as long as its connection. Commands are answered in order, and can be sent ahead.

| Send | Reply |
|-|-|
| `set NAME=VALUE …` | `ok`, or `warning PROBLEM`. Either way it's remembered, and the instrument isn't touched yet. |
| `reset` | The same. It puts every setting back to its default, and forgets misspelled ones. |
| `measure` | `reading TEXT`, `error PROBLEM`, or an error below |
| `hold MS` | `held`, `error already-held`, `error hold-too-long`, `error PROBLEM`, or an error below |
| `release` | `ok`, even if there's no hold |
| `show` | `setup NAME=VALUE …` |
| `table` | `table N` and then the table's N lines, or `error no-instrument` |

A PROBLEM is `no-instrument`, `unknown-setting NAME`, `unknown-value NAME=VALUE` or
`forbidden NAME=VALUE …`. A measurement can also end in:

| | |
|-|-|
| `error rejected NAME=VALUE REASON` | The instrument rejected a change on the way. |
| `error failed REASON` | It was set up, but couldn't measure. The reason is `too-long` if the reply's text was over 256 KiB. |
| `error unreachable` | Every route to this setup passes through a forbidden combination. |
| `error too-hard` | The search for a route gave up. That takes rules which tie many settings together, or tell many values apart. |
| `error instrument-lost` | It hung up, fell silent or made no sense, or the relay is stopping. |
| `error not-held` | The script's `hold` wasn't granted or has ended, and it hasn't sent `release`. |

The connection is closed after `error bad-command`, `error too-long` (a line over 16 KiB),
`error too-many-settings` (over 128 names) and `error full` (no room for another connection).

### Holding the instrument

`hold MS` asks to keep the instrument for MS milliseconds, from 1 up to `--max-hold`. It waits in line
like a `measure` of the script's present setup, and can get the same errors but for `failed` and
`not-held`. It only passes an older request if its changes and all of MS would be over before that
request's limit. On its turn the instrument is brought to that setup, and the time counts from `held`.

The holder uses its commands as ever, and its measurements go at once. An error in one doesn't end the
hold, and nor does anyone's limit. Other scripts' measurements and holds wait.

A hold ends at `release`. It also ends, with no line to say so, when:
- its time is up, though a measurement under way is finished;
- the holder asks for a measurement whose changes, by the table, wouldn't be over by then;
- the holder is gone, or has closed its sending side and had all its answers;
- the instrument is lost, or the relay is stopping.

After that, or after a hold that wasn't granted, `measure` gets `error not-held` until the script sends
`release` or is `held` again. So does the measurement that didn't fit. A whole series can therefore be
sent ahead: any reading between `hold` and `release` was taken in that hold.

### For the instrument

It dials in and sends its table, of up to 64 settings and 256 KiB. The last line says how it's set now.

    setting range 200 high low            the name, milliseconds for a change, and values (default first)
    setting filter 1000 clear dark
    forbid range=low filter=clear         no setup may have all of these values at once
    ready range=high filter=dark

The relay replies `ok`, or `error REASON` and hangs up. Then it sends one numbered command at a time:

| Command | Reply |
|-|-|
| `set 7 range=low` | `ok 7` once the change is complete, or `rejected 7 REASON` if nothing changed |
| `measure 8` | `reading 8 TEXT` or `failed 8 REASON` |
| `ping 9` | `ok 9` |

The TEXT of a reading, or the REASON for a failed one, can be up to 256 KiB (262,144 bytes). A longer one
is dropped and logged: its script gets `error failed too-long`, and the instrument stays connected. The
whole line that answers a `set` or a `ping` can be up to 16 KiB, and the relay hangs up on a longer one.
However long a line is, it has to end within the reply timeout. A reply has no control characters but tabs.

After a late or an unexpected line, the relay hangs up, and the instrument has to dial in again. The
relay only knows what it's told. So if a change half happens, or someone turns a knob, the instrument
has to hang up, come to rest and dial in again. If it's told `error already-connected` or `error full`, it
should try again about once a second, since its old connection may not have been dropped yet.
demo/meter.py is a small example, which ends on any other error and on a hang-up.

## What's proved, checked and tested

A *request* is a `measure` or a `hold`. It joins the line once its script's earlier commands have been
answered, and its wait counts from then. The *limit* is `--max-wait`. The *record* is what the relay
knows of the instrument's settings.

**Checked on every call,** by checks that are proved to come before the command is sent
- No change leads from the record to a forbidden combination, or to a value that isn't in the table.
- A measurement is only taken, or a hold begun, when the record has exactly the request's settings.

If a check fails, the relay hangs up on the instrument. That's only tested, by giving it bad routes.

**Proved**

These proofs take Stet's sockets, clock and shared state on trust, and the instrument at its word. They
also rely on two jobs that are only tested: reading the scripts' commands, the table and the `ready`
line, and working out a route and its planned time.

*Your setup*
- Your request has each value that you last `set`, unless you've sent `reset` since. Its other values
  are the instrument's defaults.
- From one request to the next, a value only changes by your own `set` or `reset`. That goes for a
  default too, even if the instrument comes back with another.
- Your request never changes while it's in line.

*Your answer*
- Each command gets one reply before the next is read, and a request gets at most one answer.
- A reading, a failed measurement or a rejection only goes to the request that it's about.
- Your reading is the text of the instrument's reply to the `measure` that was sent for you.
- Before you get a reading or `error failed`, one whole line of the instrument's has been read or skipped
  for it. Which lines are too long, and that skipping one keeps to the reply timeout and takes no more
  memory, are only tested.
- When the relay lets go of the instrument, every request in line is given an answer. That it lets go
  when the instrument is lost or the relay stops, that your turn ever comes, and that you're told your
  answer in time, are only tested.

*The instrument*
- The line that's sent for a change names the change that was checked, and nothing else. No two
  commands on a connection have the same number.
- The record takes on a change exactly when the instrument replies `ok` with that command's number.
- Once a change on a route is rejected, no measurement is taken by that route.
- After a change that got no clear reply, no other command is sent on that connection.
- Once the instrument has dialed in, the relay never tells its listener that a shutdown needn't wait, and
  then sends a change or a measurement with no ping answered in between. That a shutdown then gives the
  command its three seconds is only tested.

*Your wait*
- If you've waited for the limit when a turn is picked, no later request gets that turn. Time spent
  searching for routes counts as waiting. A whole hold is one turn.
- Neither a `--linger` pause nor the time allowed for comparing routes is set to run past your limit.
  That the comparison stops in time is only tested.
- The rule that picks a turn only lets a later request pass you if its planned changes, and all of its
  time if it's a hold, end within your limit. That the relay then follows that pick is only tested.
- If a turn that passed you has a detour rejected, it only takes another route if that too is planned to
  end within your limit, with all of its time if it's a hold.

*Your hold*
- Until the relay ends your hold, the instrument is only changed and read for your measurements in it.
- Between your `hold` and your `release`, each `measure` is either part of a hold of yours, or refused.
  It's only accepted before that hold's time is up, and only begun in that hold.
- A hold only begins on its own turn, which measures nothing. It's granted for as long as you asked, is
  never extended or replaced, and ends when the relay lets go of the instrument.
- A route in your hold, even a second try, is only begun if it's planned to end within the hold.
- That a hold ends when it should, and no sooner, is only tested.

*Parking*
- Parking measures nothing, and changes no script's settings, request, answer or hold.
- Before each of its changes, the relay looks again, and only goes on if nobody is waiting or holding
  and it hasn't been told to stop. So once your request is in line, it waits for one of them at most.
  That parking's search for a route gives way too, and that SIGTERM stops parking after the change
  under way, are only tested.
- Parking only begins with `--park-after`, and once that long has passed since the last use that the
  relay noted. What it notes as a use, and that parking ever begins, are only tested.

**Only tested**
- A route is found if there is one, unless the search gives up with `too-hard`, which 16 settings that
  are tied together can cause. It's the quickest, even around a rejected detour, unless there are too
  many orders to compare. Then it follows the rule under "Routes". Routes are compared with a plain
  search on thousands of small tables, on some with hundreds of values that the rules treat alike, and on
  some with too many orders to compare.
- The closest setup goes first, even in a long line, and `unreachable` goes to the script it's about.
- Several scripts at once, with an instrument that rejects changes and hangs up partway.
- Several holders at once, with broken series, and that no pause follows a hold.
- That a close setup still goes first behind a hold that's too long to pass.
- That any command fixes a script's defaults, if there's an instrument.
- An instrument that comes back with a table that drops, adds or forbids something.
- That parking ends at the defaults, goes around rejected detours, isn't repeated after a failure, and
  logs one line. Parking among several scripts and holders, with a flaky instrument.
- Where a failed parking ends, and that it sends no rejected change again. That's compared with a plain
  search on hundreds of small tables, with changes rejected at random.
- That the options take effect, and timeouts, pings and shutdown.
- When the pretend meter dials in again, and when it ends.
- That a line which has arrived before a command is never taken as its reply.
- 300 scripts on the largest table, with and without parking, and 300 that each send a series ahead,
  through the built program. Also 300 readings of 256 KiB, one of 400 MB and one that never ends.
