// The commands that the relay sends to the instrument, one at a time. Each has a number that its
// reply has to repeat, so a stray or repeated `ok` can't confirm a change that wasn't made.
import tasks
import server/listener { Connection, EndReason }
import ./setup { Choice, is_plain }

const max_reply_size = 16 << 10     // This is for the whole line that answers a change or a ping.
const max_text_size = 256 << 10     // This is for a reading, or the reason for a failed one.
const room_around_text = 1 << 10    // For the word, the number and any blanks.
const nothing = tasks.Notify.new()  // Nobody wakes this.

// After this, there's no knowing what state the instrument is in, so it has to dial in again.
pub type Broken = no_reply | bad_reply

pub type Verdict = accepted | rejected(reason: Text)
pub type Measurement = reading(Text) | failed(reason: Text) | too_long

pub unique type Link {
  reply_timeout: Duration,
  last_number: Int = 0,
  pub readonly idle_since: MonotonicTime,  // When the last command was answered.
}
  // Each command takes a new number, even if it fails.
  claim every method { @last_number == old @last_number + 1 }

pub fn Link.new(reply_timeout: Duration) -> Link {
  Link { reply_timeout, idle_since: Clock.monotonic() }
}

// Whether `line` is `WORD NUMBER TEXT`. The text may be empty, and may have blanks around it.
spec fn is_reply(line: [u8], word: [u8], number: Int, text: [u8]) -> Bool {
  head = word + " " + signed_decimal(number)
  if line == head { return text.size == 0 }
  (head + " ").is_prefix_of(line) and line[head.size + 1..].trim() == text
}

spec fn instrument_said(word: [u8], number: Int, text: [u8]) -> Bool {
  last Connection.read_line returned line and is_reply(line, word, number, text)
}

pub fn Link.change(
  edit self,
  edit connection: Connection,
  choice: Choice,
  change_time: Duration,
) -> Verdict {
  proved require is_plain(choice.setting), is_plain(choice.value)

  // What's sent names this change, and nothing else.
  claim before Connection.send(_, bytes) {
    bytes == "set {old @last_number + 1} {choice.setting}={choice.value}\n"
  }

  // It's sent once, and then one line is read.
  claim Connection.send.calls.size <= 1 and Connection.read_line.calls.size <= 1
  claim before Connection.read_line { Connection.send returned _ }

  // Only `ok` with this command's number accepts it, and that always does.
  claim if succeeds {
    match result {
      :accepted => instrument_said("ok", @last_number, "")
      :rejected(reason) => instrument_said("rejected", @last_number, reason)
    }
  }

  claim if last Connection.read_line returned line and line == "ok {@last_number}" {
    succeeds and result is :accepted
  }

  rest = " {choice.setting}={choice.value}"
  match @exchange(edit connection, "set", rest, change_time, read_reply) {
    Reply { word: "ok", text: "" } => :accepted
    Reply { word: "rejected", text } => :rejected(text)
    else => fail Broken.bad_reply
  }
}

pub fn Link.measure(edit self, edit connection: Connection) -> Measurement {
  claim before Connection.send(_, bytes) { bytes == "measure {old @last_number + 1}\n" }
  claim Connection.send.calls.size <= 1

  // The result is the instrument's reply to this very command.
  claim before Connection.read_line { Connection.send returned _ }
  claim if succeeds {
    match result {
      :reading(text) => instrument_said("reading", @last_number, text)
      :failed(reason) => instrument_said("failed", @last_number, reason)
      :too_long => Connection.read_line failed :too_long
        or (last parse_reply returned some(reply) and reply.text.size > max_text_size)
    }
  }

  // One whole line is read or skipped, so none of it is left to pass for the next reply.
  claim if succeeds {
    Connection.read_line.calls.size == 1
      and (Connection.read_line returned _) != (Connection.skip_line returned _)
  }

  measurement = @exchange(edit connection, "measure", "", 0s, read_measurement)
  if measurement is :too_long {
    Log.line("a measurement failed as too-long: its text was over {max_text_size} bytes")
  }

  measurement
}

pub fn Link.ping(edit self, edit connection: Connection) {
  claim before Connection.send(_, bytes) { bytes == "ping {old @last_number + 1}\n" }
  claim Connection.send.calls.size <= 1

  reply = @exchange(edit connection, "ping", "", 0s, read_reply)
  if reply != (Reply { word: "ok", text: "" }) { fail Broken.bad_reply }
}

// The instrument only speaks when it's spoken to. This doesn't wait, and fails if it has hung up
// or has sent anything since its last reply.
pub fn check_silence(edit connection: Connection) {
  if connection.wait_for_input_or(nothing, 0s, () => false) is :input { fail Broken.bad_reply }
}

data Reply { word: Text, text: Text }

// The instrument gets the reply timeout on top of the time that the command is `expected` to take.
// `read` is given the command's number.
fn Link.exchange<R>(
  edit self,
  edit connection: Connection,
  word: Str,
  rest: Str,
  expected: Duration,
  read: fn(edit Connection, Int) -> R fails Broken | EndReason,
) -> R {
  @last_number += 1
  check_silence(edit connection)  // Or what it sent would be read as the reply.
  connection.send("{word} {@last_number}{rest}\n")
  connection.flush()
  reply = tasks.limit_waits(
    expected + @reply_timeout,
    () => read(edit connection, @last_number),
  ) catch EndReason.idle {
    fail Broken.no_reply
  }

  @idle_since = Clock.monotonic()
  reply
}

fn read_reply(edit connection: Connection, number: Int) -> Reply {
  parse_reply(connection.read_line(max_reply_size), number) else fail Broken.bad_reply
}

fn read_measurement(edit connection: Connection, number: Int) -> Measurement {
  line = connection.read_line(max_text_size + room_around_text) catch :too_long {
    start = connection.buffered()
    if not start.starts_with("reading {number} ") and not start.starts_with("failed {number} ") {
      fail Broken.bad_reply
    }

    connection.skip_line()
    return :too_long
  }

  reply = parse_reply(line, number) else fail Broken.bad_reply
  match reply {
    Reply { word: "reading" | "failed", text } if text.size > max_text_size => :too_long
    Reply { word: "reading", text } if text != "" => :reading(text)
    Reply { word: "failed", text } => :failed(text)
    else => fail Broken.bad_reply
  }
}

// Reads `WORD NUMBER [TEXT]`. The text goes on to a script, where a control character such as CR
// could pass for the end of the answer.
fn parse_reply(line: [u8], number: Int) -> Reply? {
  claim if result is some(reply) { is_reply(line, reply.word, number, reply.text) }
  claim if line == "ok {number}" { result == Reply { word: "ok", text: "" } }

  whole = try line.utf8()
  if whole.chars.any(c => (c < ' ' and c != '\t') or c is '\u{7f}'..='\u{9f}') { return none }
  (word, rest) = whole.cut(' ')
  (echoed, text) = (try rest).cut(' ')
  if echoed != "{number}" { return none }
  Reply { word, text: (text else "").trim() }
}

expect parse_reply("reading 7 1.5 lux", 7) == Reply { word: "reading", text: "1.5 lux" }
expect parse_reply("ok 7", 7) == Reply { word: "ok", text: "" }
expect parse_reply(each("", "ok", "ok 6", "ok 77", "reading 7 1\r2"), 7) is none
expect parse_reply("reading 7 1{each("\u{7f}", "\u{85}", "\u{9f}")}2", 7) is none
expect parse_reply("reading 7 5\tµW", 7) == Reply { word: "reading", text: "5\tµW" }
