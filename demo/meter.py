#!/usr/bin/env python3
"""A pretend light meter, and a model for a real one's adapter: meter.py HOST PORT"""
import socket
import sys
import time

# For each setting, the milliseconds that a change takes and its values, the default first.
SETTINGS = {
    "range": (200, ["high", "low"]),
    "filter": (1000, ["clear", "dark", "infrared"]),
    "shutter": (50, ["closed", "open"]),
}
FORBIDDEN = ["range=low filter=clear shutter=open"]  # That would burn out the sensor.


def answer(state, command, number, choice=None):
    if command == "set":
        setting, value = choice.split("=")
        if value == "infrared":
            return f"rejected {number} not fitted"
        time.sleep(SETTINGS[setting][0] / 1000)
        state[setting] = value
    elif command == "measure":
        lux = 0 if state["shutter"] == "closed" else 4.2 if state["filter"] == "dark" else 420
        return f"reading {number} {lux} lux"
    return f"ok {number}"


def dial_in(host, port, state):
    """Serves the relay until it hangs up. Returns the error that it gave, if any."""
    table = [f"setting {name} {ms} {' '.join(values)}" for name, (ms, values) in SETTINGS.items()]
    table += [f"forbid {combination}" for combination in FORBIDDEN]
    table += ["ready " + " ".join(f"{name}={value}" for name, value in state.items())]

    with socket.create_connection((host, int(port))) as relay:
        relay.sendall("".join(line + "\n" for line in table).encode())
        for line in relay.makefile():
            print(line, end="", flush=True)
            words = line.split()
            if words[0] == "error":
                return " ".join(words[1:])
            if words != ["ok"]:
                relay.sendall((answer(state, *words) + "\n").encode())
    return None


def main(host, port):
    state = {name: values[0] for name, (_, values) in SETTINGS.items()}
    # These two pass by themselves, as when the relay hasn't yet dropped an old connection.
    while (error := dial_in(host, port, state)) in ("already-connected", "full"):
        time.sleep(1)
    sys.exit(0 if error is None else 1)


if __name__ == "__main__":
    main(*sys.argv[1:]) if len(sys.argv) == 3 else sys.exit(__doc__)
