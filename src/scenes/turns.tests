// Whose turn is next.
import server/scenarios { wait }
import ../fixtures { stuck_table }
import ../main { with_options, with_relay }
import ../peers { dial_in, post, receive, send }

test "a closer setup goes first, until someone has waited for the limit" with scenarios {
  with_relay(() => {
    dial_in()
    expect post("ann", "measure\n") == ""
    expect post("bob", "set filter=dark\nmeasure\n") == "ok\n"
    expect post("cy", "measure\n") == ""
    expect post("di", "measure\n") == ""
    expect receive("meter") == "measure 1\n"
    expect send("meter", "reading 1 for ann\n") == "measure 2\n"
    wait(10s)
    expect send("meter", "reading 2 for cy\n") == "set 3 filter=dark\n"
    expect receive("cy") == "reading for cy\n"
  })
}

test "--max-wait says how long a script may be passed over" with scenarios {
  (max_wait, waited, next_command) = each([
    (0s, 0s, "set 2 filter=dark\n"),
    (3s, 2s, "measure 2\n"),
    (3s, 3s, "set 2 filter=dark\n"),
    (25s, 24s, "measure 2\n"),
    (25s, 25s, "set 2 filter=dark\n"),
  ])
  with_options("--max-wait {max_wait}", () => {
    dial_in()
    expect post("ann", "measure\n") == ""
    expect post("bob", "set filter=dark\nmeasure\n") == "ok\n"
    expect post("cy", "measure\n") == ""
    expect receive("meter") == "measure 1\n"
    wait(waited)
    expect send("meter", "reading 1 5\n") == next_command
  })
}

// Each script turns on a setting of its own, and the later it asks, the quicker that is to change.
test "twelve scripts go closest first, or in order of arrival once they're overdue" with scenarios {
  (waited, expected) = each([
    (0s, [11, 10, 9, 8, 7, 6, 5, 4, 3, 2, 1, 0]),
    (20s, [0, 1, 2, 3, 4, 5, 6, 7, 8, 9, 10, 11]),
  ])
  with_options("--max-wait 20s", () => {
    dial_in(
      List.filled_by(12, i => "setting s{i} {100 - i} off on").join("\n"),
      List.filled_by(12, i => "s{i}=off").join(" "),
    )
    expect post("ann", "measure\n") == ""
    for i in 0..12 {
      expect post("script-{i}", "set s{i}=on\nmeasure\n") == "ok\n"
    }

    expect receive("meter") == "measure 1\n"
    wait(waited)

    // Every change is rejected, so each turn is one command, and starts from the same settings.
    var command = send("meter", "reading 1 5\n")
    for turn, i in expected {
      expect command == "set {turn + 2} s{i}=on\n"
      command = send("meter", "rejected {turn + 2}\n")
      expect receive("script-{i}") == "error rejected s{i}=on\n"
    }

    expect command == ""
  })
}

test "only the script whose setup can't be reached is told so" with scenarios {
  with_relay(() => {
    dial_in(stuck_table(["setting z 900 a b"]), "x=a y=a z=a")
    expect post("ann", "measure\n") == ""
    expect post("bob", "set z=b\nmeasure\n") == "ok\n"
    expect post("cy", "set x=b y=b\nmeasure\n") == "ok\n"
    expect receive("meter") == "measure 1\n"
    expect send("meter", "reading 1 5\n") == "set 2 z=b\n"
    expect receive("bob") == ""
    expect receive("cy") == "error unreachable\n"
  })
}

// Finding that out takes time, and scripts that kept asking could otherwise hold up the line
// forever.
test "a setup that can't be reached isn't looked at before an overdue one" with scenarios {
  with_relay(() => {
    dial_in(stuck_table(["setting z 900 a b"]), "x=a y=a z=a")
    expect post("ann", "measure\n") == ""
    expect post("bob", "set z=b\nmeasure\n") == "ok\n"
    expect post("cy", "set x=b y=b\nmeasure\n") == "ok\n"
    expect receive("meter") == "measure 1\n"
    wait(10s)
    expect send("meter", "reading 1 5\n") == "set 2 z=b\n"
    expect receive("cy") == ""
    expect send("meter", "rejected 2\n") == ""
    expect receive("cy") == "error unreachable\n"
  })
}

test "a script that measures again at once keeps its setup, and one that doesn't loses it"
    with scenarios {
  with_options("--linger 500ms", () => {
    dial_in()
    expect post("ann", "measure\n") == ""
    expect post("bob", "set filter=dark\nmeasure\n") == "ok\n"
    expect receive("meter") == "measure 1\n"
    expect post("meter", "reading 1 5\n") == ""
    expect post("ann", "measure\n") == "reading 5\n"
    expect receive("meter") == "measure 2\n"
    expect send("meter", "reading 2 5\n") == "set 3 filter=dark\n"
  })
}
