# Reviews

## 2027-01-09, at ae319af

One bug, a mild one: a plan can take longer than NOTES.md promises. No wrong time or panic was found, and no lost work beyond the known gaps below.

### What was tried
All of it was on the built program, in a real terminal.

- 300 generated days, with loops, empty routes, fixed times, midnight and both ends of the two days. The 258 that had a plan got random `←`, `→` and `x`, then Enter and `u`. The file changed only at Enter, and just as listed. Those left out kept their times, the same ones left out gave the same plan, and the first line agreed with the itineraries.
- Long plans, names wider than the screen, screens down to 1 by 1, keys and Esc during a search, and 60 runs of about 900 random keys.
- Files that are empty, cut short or doubled, or have a byte order mark or an unknown or repeated field. Links, a missing folder, two copies at once, and closing the terminal straight after a change.
- The largest numbers allowed, about 350 days of 10 brotherhoods by 30 landmarks, and one of 70 by 60, whose plan took two minutes.

### Bug: a plan for 10 brotherhoods of 30 landmarks can take 15 seconds
**Input.** Ten brotherhoods on one route at nearly the same times, as in a first draft made by copying a route. This Python writes it:

    import json
    def stop(n, i):
        t = 960 + 10 * i + (n * i * i + i) % 7
        return {"landmark": f"C{i}", "head": f"{t // 60}:{t % 60:02}",
                "metres": 50 if i else 0, "abreast": 2 + (n + i * i // 3) % 2}
    json.dump({"processions": [
        {"name": f"B{n}", "participants": 3000, "row_spacing_cm": 150, "metres_per_minute": 40,
         "stops": [stop(n, i) for i in range(30)]} for n in range(10)]}, open("slow.json", "w"))

Run `tmp/main slow.json`, and press `2` and `s`.

**Right answer.** A plan within ten seconds. NOTES.md says "For 10 brotherhoods of 30 landmarks, offers appear within a second and a plan within ten", whatever their times.

**What it did.** It showed "Working…" for 14.9, 14.7 and 13.2 s in three runs on an idle machine, and then "Conflicts 1350 → 1350, waiting 560403 → 504105 min". Offers were quick, and Esc gave up at once. A few other days with everyone on one route, up to 3 minutes apart, also took over ten seconds. Every other day that was tried took under ten.

### For the owner to decide
These aren't counted as bugs, since README.md or NOTES.md allows them or doesn't rule them out. Each was seen, and could hurt.

1. **Should `p` spare a damaged timetable?** With `22:65` mistyped in mon.json, `sun.json --out mon.json` and `p` replace all of Monday with Sunday's itineraries, without asking.
2. **Should `p` warn that the file has changed?** Open one file in two copies, apply a plan in the second, and press `p` in the first. The marshals' sheets have the old times, and the screen says only "Wrote 4 itineraries".
3. **Should unsaved work be kept somewhere besides the terminal?** Closing the window while it says NOT SAVED loses that work. And if the file is deleted after the last save, `q` exits without a warning, and the day is gone.
4. **Should a plan mark what `x` has changed for the others?** In the example day, `s` and `x` leave La Amargura out, and La Hiniesta, which wasn't in the plan, now moves by 7 minutes. Nothing marks that as new, and in a long plan it may be off the screen.
5. **Should a wait be carried on to a fixed time?** B waits 20 minutes at Cuna at 22:10, and is due at the cathedral at 22:20. The wait is marked, but nothing says that the cathedral time can't then be kept.
6. **Should likely meetings be pointed out?** Two routes that walk one street from opposite ends at the same time print "No conflicts on this route." So do "Sta Cruz" and "Santa Cruz" at the same minute. "Puerta 1-2" and "Puerta 12" are marked as one place.
7. **Should a change of the clocks be allowed for?** They go forward on the night before Easter Sunday in 2027. A street from 01:50+1 to 03:00+1 is taken as 70 minutes, though that night it's 10.
