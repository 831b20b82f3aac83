#!/usr/bin/env python3
"""Runs the built program on far more than a real day: by default, a whole week's brotherhoods at once.

Usage: large.py [BROTHERHOODS LANDMARKS]
"""
import fcntl, json, os, pty, random, select, struct, subprocess, sys, termios, time

program = os.environ["PROGRAM"]
brotherhoods, landmarks = map(int, sys.argv[1:] or (70, 60))
rng = random.Random(1)


def label(minute):
    return f"{minute // 60 % 24:02}:{minute % 60:02}" + ("+1" if minute >= 1440 else "")


def procession(number):
    head, stops = rng.randrange(14 * 60, 25 * 60), []
    for index, corner in enumerate(rng.sample(range(3 * landmarks), landmarks)):
        stops.append({
            "landmark": f"Corner {corner}",
            "head": label(head),
            "metres": rng.randrange(20, 100) if index else 0,
            "abreast": rng.randrange(1, 5),
            "fixed": index == landmarks // 2,
        })
        head += rng.randrange(3, 8)
    return {
        "name": f"Brotherhood {number}",
        "participants": rng.randrange(300, 4000),
        "row_spacing_cm": 150,
        "metres_per_minute": 40,
        "stops": stops,
    }


with open("large.json", "w") as file:
    json.dump({"processions": [procession(n) for n in range(brotherhoods)]}, file)

started = time.monotonic()
sheets = subprocess.run([program, "large.json", "--print"], capture_output=True, check=True).stdout
print(f"--print: {time.monotonic() - started:.2f} s")
assert sheets.count(b"itinerary for marshals") == brotherhoods
assert sheets.count(b": waits ") == sheets.count(b": holds up ") > 0

terminal, child_end = pty.openpty()
fcntl.ioctl(child_end, termios.TIOCSWINSZ, struct.pack("HHHH", 24, 80, 0, 0))
child = subprocess.Popen(
    [program, "large.json"], stdin=child_end, stdout=child_end, stderr=child_end,
    env={**os.environ, "TERM": "xterm"}, start_new_session=True,
    preexec_fn=lambda: fcntl.ioctl(0, termios.TIOCSCTTY, 0),
)


def press(keys, expected):
    """Types the keys, and waits for a word to be drawn."""
    started, output = time.monotonic(), b""
    os.write(terminal, keys)
    while expected not in output:
        assert select.select([terminal], [], [], 60)[0], (keys, expected, output[-500:])
        output += os.read(terminal, 1 << 16)
    print(f"{keys}: {time.monotonic() - started:.2f} s")


try:
    press(b"", b"Landmark")
    press(b"d", b"Removed")
    press(b"2", b"Kept")
    press(b"\r", b"Changes")
    press(b"\x1b3", b"scroll")
    press(b"4p", b"Wrote")
    os.write(terminal, b"q")
    while child.poll() is None:
        if select.select([terminal], [], [], 0.05)[0]:
            os.read(terminal, 1 << 16)
    assert child.returncode == 0
finally:
    child.kill()

with open("large.json") as file:
    assert len(json.load(file)["processions"][0]["stops"]) == landmarks - 1
