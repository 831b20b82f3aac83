# Reviews

## 2027-01-09, at ae319af

One bug, a mild one: a plan can take longer than NOTES.md promises. No wrong time or panic was found, and no lost work beyond the known gaps below.

### What was tried
All of it was on the built program, in a real terminal.

- 300 generated days, with loops, empty routes, fixed times, midnight and both ends of the two days. The 258 that had a plan got random `←`, `→` and `x`, then Enter and `u`. The file changed only at Enter, and just as listed. Those left out kept their times, the same ones left out gave the same plan, and the first line agreed with the itineraries.
- Long plans, names wider than the screen, screens down to 1 by 1, keys and Esc during a search, and 60 runs of about 900 random keys.
- Files that are empty, cut short or doubled, or have a byte order mark or an unknown or repeated field. Links, a missing folder, two copies at once, and closing the terminal straight after a change.
- The largest numbers allowed, about 350 days of 10 brotherhoods by 30 landmarks, and one of 70 by 60, whose plan took two minutes.

### Bug: a plan for 10 brotherhoods of 30 landmarks can take 15 seconds
**Input.** Ten brotherhoods on one route at nearly the same times, as in a first draft made by copying a route. This Python writes it:

    import json
    def stop(n, i):
        t = 960 + 10 * i + (n * i * i + i) % 7
        return {"landmark": f"C{i}", "head": f"{t // 60}:{t % 60:02}",
                "metres": 50 if i else 0, "abreast": 2 + (n + i * i // 3) % 2}
    json.dump({"processions": [
        {"name": f"B{n}", "participants": 3000, "row_spacing_cm": 150, "metres_per_minute": 40,
         "stops": [stop(n, i) for i in range(30)]} for n in range(10)]}, open("slow.json", "w"))

Run `tmp/main slow.json`, and press `2` and `s`.

**Right answer.** A plan within ten seconds. NOTES.md says "For 10 brotherhoods of 30 landmarks, offers appear within a second and a plan within ten", whatever their times.

**What it did.** It showed "Working…" for 14.9, 14.7 and 13.2 s in three runs on an idle machine, and then "Conflicts 1350 → 1350, waiting 560403 → 504105 min". Offers were quick, and Esc gave up at once. A few other days with everyone on one route, up to 3 minutes apart, also took over ten seconds. Every other day that was tried took under ten.

### For the owner to decide
These aren't counted as bugs, since README.md or NOTES.md allows them or doesn't rule them out. Each was seen, and could hurt.

1. **Should `p` spare a damaged timetable?** With `22:65` mistyped in mon.json, `sun.json --out mon.json` and `p` replace all of Monday with Sunday's itineraries, without asking.
2. **Should `p` warn that the file has changed?** Open one file in two copies, apply a plan in the second, and press `p` in the first. The marshals' sheets have the old times, and the screen says only "Wrote 4 itineraries".
3. **Should unsaved work be kept somewhere besides the terminal?** Closing the window while it says NOT SAVED loses that work. And if the file is deleted after the last save, `q` exits without a warning, and the day is gone.
4. **Should a plan mark what `x` has changed for the others?** In the example day, `s` and `x` leave La Amargura out, and La Hiniesta, which wasn't in the plan, now moves by 7 minutes. Nothing marks that as new, and in a long plan it may be off the screen.
5. **Should a wait be carried on to a fixed time?** B waits 20 minutes at Cuna at 22:10, and is due at the cathedral at 22:20. The wait is marked, but nothing says that the cathedral time can't then be kept.
6. **Should likely meetings be pointed out?** Two routes that walk one street from opposite ends at the same time print "No conflicts on this route." So do "Sta Cruz" and "Santa Cruz" at the same minute. "Puerta 1-2" and "Puerta 12" are marked as one place.
7. **Should a change of the clocks be allowed for?** They go forward on the night before Easter Sunday in 2027. A street from 01:50+1 to 03:00+1 is taken as 70 minutes, though that night it's 10.

## 2027-01-09, a second review, at 8ebbb83

One new bug: a key for moving about in a form can free a cathedral time. No wrong time or panic was found. The code hasn't changed since the review above, so its bug and its gaps are still open.

### What was tried
That review looked hardest at plans, so this one looked at the forms, the offers, undo, the sheets and saving. All of it was on the built program, in a terminal.

- 120 generated sessions of up to 120 edits, compared with a Python model of NOTES.md's rules: adding, editing and deleting, typed and pasted text, midnight, `f`, `+`, `-`, `w`, `b`, undo and redo. The screen, the file and the sheets agreed with it, tails and conflicts included. The 529 offers that were applied each did what the dialog said.
- 60 runs of 400 random steps, mostly keys, with the screen resized and the file replaced and loaded with `L` meanwhile. The output was searched for panics, since the program carries on after one.
- Saving with a key held down, with a form open, around Ctrl-Z and under a limit on file size. SIGTERM and SIGINT while NOT SAVED, a file renamed while open, and a folder deleted.
- `--out` as a pipe, a device, a folder or a link to the timetable, and `--print` piped into itself.
- Odd names, a chart that's taller than the screen, function keys, Alt keys, and a paste outside a form.
- Six days of 9 brotherhoods on one official route. Plans took 7 to 9 s with 60 landmarks each, and 35 to 44 s with 90. Offers took half a second at most.

### Bug: Alt-F in a form frees a cathedral time, without a message
**Input.** Run `tmp/main new.json`. Press `x`, `←` for El Amor, `↓` four times for Catedral at 23:50*, and Enter to edit it. Now press Alt-F, the usual key for "forward a word". In tmux that's `send-keys M-f`. A Mac's Terminal usually sends the same for Option-→, though no Mac was tried.

**Right answer.** The cursor moves, or nothing happens. At worst the form closes. The time stays fixed, since one key in a form that was never submitted shouldn't change the timetable, and SPEC.md says that suggestions never move a fixed cathedral time.

**What it did.** The form closed, and the file was saved with `"fixed": false` for Catedral. There was no message, and the only sign was that the `*` had gone. `2` and `s` then proposed "23:50 → 23:52  Catedral". An offer did the same, above the words "No fixed time moves".

Alt-D ("delete a word") in that form deleted Catedral from the route, though it did say so. Alt-Backspace closes the form without saving it. `u` takes back the first two, but only until the program is closed.

### For the owner to decide
These follow on from the seven above. Each was seen, and NOTES.md allows it or doesn't rule it out.

8. **Should a short, slow last street set the speed for everyone?** 2,400 walk in pairs, 150 cm apart, at up to 30 m/min: Church 22:00, Cuna 22:45 (900 m), Plaza 23:00 (300 m). The tail clears Cuna at 00:15+1. Add the church door at 23:05, 10 m on, and it clears Cuna at 11:30+1. A brotherhood that's due there at 03:00+1 is told to wait 510 minutes, and nothing points to the last street.
9. **Should a route that seems to be on the wrong day be pointed out?** Its conflicts vanish, and the only sign is a `+1`.
   - A hand-written file has El Silencio at Cuna at `01:00`. Type La Paz in at Cuna at `01:00` too, and the screen says "No conflicts", since they're a day apart.
   - Type a departure as `5:30`, meaning the afternoon, and then correct it to `17:00`. It becomes 17:00+1.
10. **Should every time in an offer be readable before it's applied?** One that moves 25 landmarks shows nine and "and 16 more landmarks", with no way to scroll. The crossing's own new time was among the hidden ones.
11. **Should the charts tell long names apart?** "Hermandad de la Paz" and "Hermandad de la Cena" are both drawn as "Hermandad de la…", so the Crossings screen doesn't say whose bar is whose.
