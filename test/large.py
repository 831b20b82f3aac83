#!/usr/bin/env python3
"""Runs the built program on far more than a real day: by default, a whole week's brotherhoods at once.
Then times the offers, the plan and leaving one out, on a crowded day of 10 brotherhoods with 30 landmarks each,
and the plan for days of that size on which everyone walks one route.

Usage: large.py [BROTHERHOODS LANDMARKS]
"""
import contextlib, fcntl, hashlib, json, os, pty, random, select, struct, subprocess, sys, termios, time

program = os.environ["PROGRAM"]
brotherhoods, landmarks = map(int, sys.argv[1:] or (70, 60))
rng = random.Random(1)


def label(minute):
    return f"{minute // 60 % 24:02}:{minute % 60:02}" + ("+1" if minute >= 1440 else "")


def procession(number, landmarks, corners, hours, fixed):
    head, stops = rng.randrange(14 * 60, (14 + hours) * 60), []
    for index, corner in enumerate(rng.sample(range(corners), landmarks)):
        stops.append({
            "landmark": f"Corner {corner}",
            "head": label(head),
            "metres": rng.randrange(20, 100) if index else 0,
            "abreast": rng.randrange(1, 5),
            "fixed": index == fixed,
        })
        head += rng.randrange(3, 8)
    return {
        "name": f"Brotherhood {number}",
        "participants": rng.randrange(300, 4000),
        "row_spacing_cm": 150,
        "metres_per_minute": 40,
        "stops": stops,
    }


def write_day(path, brotherhoods, *route):
    with open(path, "w") as file:
        json.dump({"processions": [procession(n, *route) for n in range(brotherhoods)]}, file)


@contextlib.contextmanager
def on_screen(path):
    """Opens the file on a terminal, gives a function that types into it, and quits."""
    terminal, child_end = pty.openpty()
    fcntl.ioctl(child_end, termios.TIOCSWINSZ, struct.pack("HHHH", 24, 80, 0, 0))
    child = subprocess.Popen(
        [program, path], stdin=child_end, stdout=child_end, stderr=child_end,
        env={**os.environ, "TERM": "xterm"}, start_new_session=True,
        preexec_fn=lambda: fcntl.ioctl(0, termios.TIOCSCTTY, 0),
    )

    def press(keys, expected):
        """Types the keys, and returns the seconds until a word is drawn."""
        if keys.startswith(b"\x1b"):
            os.write(terminal, b"\x1b")
            time.sleep(1)  # A key that came at once would be read as Alt and that key.
        started, output = time.monotonic(), b""
        os.write(terminal, keys.removeprefix(b"\x1b"))
        while expected not in output:
            is_in_time = time.monotonic() - started < 60 and select.select([terminal], [], [], 60)[0]
            assert is_in_time, (keys, expected, output[-500:])
            output += os.read(terminal, 1 << 16)
        seconds = time.monotonic() - started
        print(f"{keys}: {seconds:.2f} s")
        return seconds

    try:
        press(b"", b"Landmark")
        yield press
        os.write(terminal, b"q")
        while child.poll() is None:
            if select.select([terminal], [], [], 0.05)[0]:
                os.read(terminal, 1 << 16)
        assert child.returncode == 0
    finally:
        child.kill()


write_day("large.json", brotherhoods, landmarks, 3 * landmarks, 11, landmarks // 2)

started = time.monotonic()
sheets = subprocess.run([program, "large.json", "--print"], capture_output=True, check=True).stdout
print(f"--print: {time.monotonic() - started:.2f} s")
assert sheets.count(b"itinerary for marshals") == brotherhoods
assert sheets.count(b": waits ") == sheets.count(b": holds up ") > 0

with on_screen("large.json") as press:
    press(b"d", b"Removed")
    press(b"2", b"Kept")
    press(b"\r", b"Changes")
    press(b"\x1bs", b"Working")
    time.sleep(0.5)  # So that Esc arrives in the middle of the search.
    assert press(b"\x1b3", b"scroll") < 4
    press(b"4p", b"Wrote")

with open("large.json") as file:
    assert len(json.load(file)["processions"][0]["stops"]) == landmarks - 1

# With no fixed time, every stretch has to be tried.
write_day("crowded.json", 10, 30, 45, 3, None)
with on_screen("crowded.json") as press:
    press(b"2", b"Kept")
    assert press(b"\r", b"Changes") < 1
    assert press(b"\x1bs", b"A plan for") < 10
    assert press(b"x", b"left out") < 10
    press(b"\r", b"applied")


def plan_on_one_route(minutes_late, abreast, expected):
    """Plans a first draft that was made by copying a route, and returns the times that it leaves."""
    with open("copied.json", "w") as file:
        json.dump({"processions": [{
            "name": f"B{n}", "participants": 3000, "row_spacing_cm": 150, "metres_per_minute": 40,
            "stops": [{
                "landmark": f"C{i}", "head": label(16 * 60 + 10 * i + minutes_late(n, i)),
                "metres": 50 if i else 0, "abreast": abreast(n, i),
            } for i in range(30)],
        } for n in range(10)]}, file)
    with on_screen("copied.json") as press:
        assert press(b"2s", expected.encode()) < 10
        press(b"\r", b"applied")
    with open("copied.json") as file:
        return " ".join(stop["head"] for route in json.load(file)["processions"] for stop in route["stops"])


times = plan_on_one_route(
    lambda n, i: (n * i * i + i) % 7, lambda n, i: 2 + (n + i * i // 3) % 2,
    "Conflicts 1350 → 1350, waiting 560403 → 504105 min",
)
assert hashlib.sha256(times.encode()).hexdigest().startswith("f364989f2ec96e2e")

# Other drafts of that kind, with everyone up to this many minutes apart.
for spread in (2, 3, 6, 9):
    plan_on_one_route(lambda n, i: rng.randrange(spread), lambda n, i: rng.randrange(2, 4), "A plan for")
