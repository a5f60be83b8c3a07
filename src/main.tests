// Runs the real main on a simulated network and clock. The tests in scenes/ all start from here.
import server/scenarios
import ./peers { send }

pub fn with_relay(scene: fn()) { with_options("", scene) }

pub fn with_parking(scene: fn()) { with_options("--park-after 500ms", scene) }

pub fn with_options(options: Str, scene: fn()) {
  arguments = "--scripts 127.0.0.1:8090 --instrument 127.0.0.1:7001 {options}"
  scenarios.run(main, settings: arguments.words().list(), scene)
}

test "--park-after takes a length of time that's more than 0s" with scenarios {
  value = each("0s", "soon", "never", "-1s")
  scenarios.run(main, autostart: false, () => {
    ended = scenarios.run_command(
      "--scripts 127.0.0.1:8090 --instrument 127.0.0.1:7001 --park-after {value}"
    )
    expect ended.exit_code == 2
    expect ended.stderr.contains("--park-after")
  })
}

test "a relay whose address is taken exits with 1, and the one that has it goes on" with scenarios {
  with_relay(() => {
    ended = scenarios.run_command("--scripts 127.0.0.1:8090 --instrument 127.0.0.1:7002")
    expect ended.exit_code == 1
    expect send("ann", "table\n") == "error no-instrument\n"
  })
}

test "a relay that isn't given --instrument exits with 2, and says so" with scenarios {
  scenarios.run(main, autostart: false, () => {
    ended = scenarios.run_command("--scripts 127.0.0.1:8090")
    expect ended.exit_code == 2
    expect ended.stderr.contains("--instrument")
  })
}
