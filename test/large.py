#!/usr/bin/env python3
"""Runs the built program on large days, and times it.

The first day is far more than a real one: by default, a whole week's brotherhoods at once. The
others are crowded days of 10 brotherhoods with 30 landmarks each.

Usage, in an empty folder: PROGRAM=path/to/main large.py [BROTHERHOODS LANDMARKS]
"""
import contextlib, fcntl, hashlib, json, os, pty, random, select, struct, subprocess, sys, termios, time

# Stands for the 300 times that check_known_plan's day has once its plan is applied: see digest_of.
# It isn't an independent answer. It was taken from the program before the search was made faster,
# to show that a faster search still gives the same plan. If the rules for plans change on purpose,
# put the new plan's first line in check_known_plan, run this, and copy the digest that it prints.
KNOWN_PLAN_DIGEST = "f364989f2ec96e2e"


def label(minute):
    return f"{minute // 60 % 24:02}:{minute % 60:02}" + ("+1" if minute >= 1440 else "")


def brotherhood(name, participants, stops):
    return {
        "name": name,
        "participants": participants,
        "row_spacing_cm": 150,
        "metres_per_minute": 40,
        "stops": stops,
    }


def scattered_day(rng, brotherhoods, landmarks, corners, hours, fixed):
    """Each route goes by some of the corners, and leaves within these hours of 14:00. `fixed` is
    which of its stops has a fixed time, or None."""
    processions = []
    for number in range(brotherhoods):
        head, stops = rng.randrange(14 * 60, (14 + hours) * 60), []
        for index, corner in enumerate(rng.sample(range(corners), landmarks)):
            stops.append({
                "landmark": f"Corner {corner}",
                "head": label(head),
                "metres": rng.randrange(20, 100) if index else 0,
                "abreast": rng.randrange(1, 5),
                "fixed": index == fixed,
            })
            head += rng.randrange(3, 8)
        processions.append(brotherhood(f"Brotherhood {number}", rng.randrange(300, 4000), stops))
    return processions


def day_on_one_route(minutes_late, abreast):
    """A first draft that was made by copying a route. Both arguments are functions of a
    brotherhood's number and a stop's."""
    return [
        brotherhood(f"B{n}", 3000, [{
            "landmark": f"C{i}",
            "head": label(16 * 60 + 10 * i + minutes_late(n, i)),
            "metres": 50 if i else 0,
            "abreast": abreast(n, i),
        } for i in range(30)])
        for n in range(10)
    ]


def write_day(path, processions):
    with open(path, "w") as file:
        json.dump({"processions": processions}, file)


def read_day(path):
    with open(path) as file:
        return json.load(file)["processions"]


def digest_of(processions):
    """The first 16 hex digits of the SHA-256 of every time, in the file's order, joined by spaces."""
    times = " ".join(stop["head"] for route in processions for stop in route["stops"])
    return hashlib.sha256(times.encode()).hexdigest()[:16]


class Screen:
    """The terminal that the program is running on."""

    def __init__(self, terminal):
        self.terminal = terminal

    def press(self, keys, expected):
        """Types the keys, and returns the seconds until the expected text is drawn."""
        started, output = time.monotonic(), b""
        os.write(self.terminal, keys.encode())
        while expected.encode() not in output:
            is_in_time = time.monotonic() - started < 60 and select.select([self.terminal], [], [], 60)[0]
            assert is_in_time, (keys, expected, output[-500:])
            output += os.read(self.terminal, 1 << 16)
        seconds = time.monotonic() - started
        print(f"{keys!r}: {seconds:.2f} s")
        return seconds

    def escape(self):
        """Presses Esc, and waits a second, since a key that came at once would be read as Alt."""
        os.write(self.terminal, b"\x1b")
        time.sleep(1)


@contextlib.contextmanager
def on_screen(path):
    """Opens the file on a terminal, gives its Screen, and quits."""
    terminal, child_end = pty.openpty()
    fcntl.ioctl(child_end, termios.TIOCSWINSZ, struct.pack("HHHH", 24, 80, 0, 0))
    child = subprocess.Popen(
        [os.environ["PROGRAM"], path], stdin=child_end, stdout=child_end, stderr=child_end,
        env={**os.environ, "TERM": "xterm"}, start_new_session=True,
        preexec_fn=lambda: fcntl.ioctl(0, termios.TIOCSCTTY, 0),
    )
    try:
        screen = Screen(terminal)
        screen.press("", "Landmark")
        yield screen
        os.write(terminal, b"q")
        while child.poll() is None:
            if select.select([terminal], [], [], 0.05)[0]:
                os.read(terminal, 1 << 16)
        assert child.returncode == 0
    finally:
        child.kill()


def planned_in_time(day, expected):
    """Plans the day within ten seconds, and returns it with the plan applied."""
    write_day("copied.json", day)
    with on_screen("copied.json") as screen:
        assert screen.press("2s", expected) < 10
        screen.press("\r", "applied")
    return read_day("copied.json")


def check_large_day(rng, brotherhoods, landmarks):
    day = scattered_day(rng, brotherhoods, landmarks, corners=3 * landmarks, hours=11, fixed=landmarks // 2)
    write_day("large.json", day)

    started = time.monotonic()
    command = [os.environ["PROGRAM"], "large.json", "--print"]
    sheets = subprocess.run(command, capture_output=True, check=True).stdout
    print(f"--print: {time.monotonic() - started:.2f} s")
    assert sheets.count(b"itinerary for marshals") == brotherhoods
    assert sheets.count(b": waits ") == sheets.count(b": holds up ") > 0

    with on_screen("large.json") as screen:
        screen.press("d", "Removed")
        screen.press("2", "Kept")
        screen.press("\r", "Changes")
        screen.escape()
        screen.press("s", "Working")
        time.sleep(0.5)  # So that Esc arrives in the middle of the search.
        screen.escape()
        assert screen.press("3", "scroll") < 4
        screen.press("4p", "Wrote")

    assert len(read_day("large.json")[0]["stops"]) == landmarks - 1


def check_crowded_day(rng):
    # With no fixed time, every stretch has to be tried.
    write_day("crowded.json", scattered_day(rng, 10, 30, corners=45, hours=3, fixed=None))
    with on_screen("crowded.json") as screen:
        screen.press("2", "Kept")
        assert screen.press("\r", "Changes") < 1
        screen.escape()
        assert screen.press("s", "A plan for") < 10
        assert screen.press("x", "left out") < 10
        screen.press("\r", "applied")


def check_known_plan():
    day = day_on_one_route(lambda n, i: (n * i * i + i) % 7, lambda n, i: 2 + (n + i * i // 3) % 2)
    digest = digest_of(planned_in_time(day, "Conflicts 1350 → 1350, waiting 560403 → 504105 min"))
    print(f"digest: {digest}")
    assert digest == KNOWN_PLAN_DIGEST, "the plan has changed"


def check_other_days_on_one_route(rng):
    for minutes_apart in (2, 3, 6, 9):
        day = day_on_one_route(lambda n, i: rng.randrange(minutes_apart), lambda n, i: rng.randrange(2, 4))
        planned_in_time(day, "A plan for")


def main():
    brotherhoods, landmarks = map(int, sys.argv[1:] or (70, 60))

    # The days are drawn in turn from this, so reordering the checks would change them.
    rng = random.Random(1)
    check_large_day(rng, brotherhoods, landmarks)
    check_crowded_day(rng)
    check_known_plan()
    check_other_days_on_one_route(rng)


if __name__ == "__main__":
    main()
