// Serves the instrument's connection, from the table that it dials in with until it's lost.
import net { Signal }
import shared_state
import tasks
import server/listener
import ./bench { Shared }
import ./catalog { BadTable, Catalog }
import ./link { Broken }
import ./meter { Meter }
import ./setup
import ./turns

const max_table_size = 256 << 10

// At a shutdown, the turn in progress has this long to finish. The listeners allow longer, so that
// the scripts in line can still be told.
const last_turn_time = 3s

pub const options: listener.Options = listener.Options {
  max_connections: 8,  // Only one is the instrument. The others are read, and told why they're not.
  memory_per_connection: 8 << 20,
  shutdown_timeout: 5s,
  limits: tasks.Limits { cpu: :per_slice(10s), memory: 256 << 20 },
}

// However the connection ends, even in a panic, this is dropped and frees the instrument's place.
unique type Attachment {} cleanup detach()

fn detach() {
  shared_state.change(Shared, (state, tx) => state.detach(edit tx))
  Log.line("the instrument is gone")
}

pub fn handle_connection(edit connection: listener.Connection, timing: turns.Timing) {
  with_meter(edit connection, (peer, meter) => {
    tasks.cancel_when(() => turns.serve(edit peer, edit meter, timing), await_shutdown)
  })
}

fn await_shutdown() {
  if Signal.wait_for_term() is not :stop { return }
  shared_state.change(Shared, (state, tx) => state.stop(edit tx))
  _ = tasks.sleep(last_turn_time)
}

// Reads the table, and holds the instrument's place for as long as `serve` runs.
fn with_meter(
  edit connection: listener.Connection,
  serve: fn(edit listener.Connection, edit Meter) fails Broken | listener.EndReason,
) {
  var meter = read_table(edit connection) catch BadTable { reason } {
    Log.line("refused an instrument's table: {reason}")
    return connection.send("error {reason}\n")
  }

  if not shared_state.change(Shared, (state, _) => state.attach(meter.catalog)) {
    return connection.send("error already-connected\n")
  }

  _attachment = Attachment {}
  Log.line("an instrument dialed in, with {meter.position.size} settings")
  connection.send("ok\n")
  connection.idle_timeout = forever
  serve(edit connection, edit meter) catch Broken(why) {
    reason = match why {
      :no_reply => "no-reply"
      :bad_reply => "bad-reply"
    }

    Log.line("hanging up on the instrument: {reason}")
    connection.send("error {reason}\n")
  }
}

// Reads the table, which ends with the settings that the instrument has now.
fn read_table(edit connection: listener.Connection) -> Meter {
  var offered = Catalog(), room = max_table_size
  connection.mark_idle()
  loop {
    bytes = connection.read_line(max_table_size)
    room -= bytes.size + 1
    if room < 0 { fail BadTable { reason: "too-long" } }
    line = bytes.utf8() else fail BadTable { reason: "bad-line" }
    words = line.words().list()
    match words {
      [] => {}
      ["ready", ..] => {
        position = setup.parse(words[1..]) else fail BadTable { reason: "bad-line" }
        if offered.problem(position) is some(problem) {
          fail BadTable { reason: problem.describe() }
        }

        return Meter(Frozen.of(offered), position)
      }
      else => offered.add_line(line)
    }
  }
}
