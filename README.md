# Processions at the Crossing

A timetable for the long processions of Holy Week, in the terminal. You enter each brotherhood's route, its participants and the times of its leading cross. The program works out when the tail clears each landmark, marks where one brotherhood would keep another waiting, offers small departure changes and prints an itinerary for the marshals.

     Landmark              Metres Abreast m/min Cross    Tail    Crossing
     San Juan de la Palma               2       20:25    21:22
     Encarnación              450       3    12 21:05    22:01   ! waits 7 min
     Orfila                   350       2    14 21:30    22:13   ! blocks 13 min
     Campana                  350       3    12 22:00*   22:30   shared
     Catedral                 900       3    20 22:45*   23:52   ! blocks 2 min
     Cuesta del Bacalao       350       2    14 23:10    00:15+1 shared

`*` is a fixed time, and `+1` is after midnight.

## Running it

    stet build
    tmp/main sunday.json            # opens that day's timetable, or starts it
    tmp/main sunday.json --print    # prints every itinerary, a page each

To try it, press `x` for an example of Palm Sunday (its routes and times are made up), `2` for its conflicts, Enter for a suggestion and Enter again to apply it. Each change is saved to the file within a moment.

| Screen | Keys |
|-|-|
| `1` Routes | `←` `→` choose a brotherhood. `n` adds one, `b` edits its details and `D` removes it. `t` names the day. |
| | `↑` `↓` choose a landmark. `a` adds one after it, Enter edits it and `d` deletes it. |
| | `f` fixes or frees its time. A landmark with "Catedral" or "Cathedral" in its name is fixed as you enter it, and in a file that doesn't say `"fixed": false`. |
| | `+` and `-` move its time by a minute, along with the later ones up to the next fixed time. |
| `2` Conflicts | Enter offers departure changes. `w` and `b` go to the waiting and the blocking route. |
| `3` Crossings | A chart of who holds each shared crossing, and when. |
| `4` Itineraries | `p` writes them all to itineraries.txt, or to the file that `--out` names. |
| Any | `u` undoes, `r` redoes and `q` quits. |

`p` refuses to write over a timetable that the program can open. Any other file that it can read is replaced without asking, even another day's timetable that has a mistake in it.

## Where routes meet

Routes meet only at landmarks. If two routes share a street, give that street a landmark on both, or a meeting in it won't be marked.

Landmarks are compared without their case, accents, spacing or punctuation, so "Sta. Cruz" and "sta cruz" are one place. Each route keeps the spelling that you typed. Abbreviations aren't guessed at: "Sta Cruz" and "Santa Cruz" are two places.

## When the tail clears

The cross keeps to its times. Everyone else follows as closely as they can, but nobody walks faster than the brotherhood's stated pace, and no street holds more rows than fit in it. So the tail stays on a corner longer when the cross slows down, or when there's a narrow street ahead or behind. NOTES.md has the finer rules, and the open questions.

## What's proved, and what's tested

### Proved
The proofs are about calls that return. Only working out a procession's tails and shifting its departure are also proved never to panic or hang.

- **Tails.** The last participant leaves a landmark as soon as the cross has made room for everyone, they've had time to file through each narrow street ahead, and the last of them has walked from the landmark before at the stated pace. A tail is never before that exact moment, nor a whole minute after it, however many landmarks there are. That those limits describe a real crowd is only tested, against a simulation that walks every participant through the streets, at five row spacings. So is that dividing a street changes no tail.
- **Conflicts.** Every stop has its own head and tail, and one landmark is one crossing. Two stops are a conflict exactly when they're at the same landmark and each cross arrives before the other's tail has cleared. Each conflict is listed once, with the right one waiting for the right number of minutes, and no stop is in conflict with itself. Looking up a stop's conflicts, as the screens and itineraries do, finds just those. Which spellings count as the same landmark is only tested.
- **Offers are safe.** Applying one moves a departure by the minutes that it says, 20 at most. Nothing else changes but that route's times before its first fixed one, and no street needs more than the stated pace. Afterwards the conflict is gone, or is down to the shorter wait that was promised, and nobody has a new or a longer wait. An offer can't outlast the timetable that it was worked out for.
- **Offers are found.** The changes that are tried are those in NOTES.md: each whole minute up to 20, earlier or later, kept up as far as each landmark before the first fixed time. One is ruled out as impossible only if the pace or the ends of the two days rule it out. If any would shorten the wait and lengthen no other, one that's as good is offered, for that brotherhood and in that direction, and the best comes first. Other ways to spread the minutes over a route aren't tried, so a change by hand may still help when nothing is offered.
- **`+` and `-`** never move a fixed time, exceed the pace or change another route.
- **Routes.** Every route, whether typed, loaded or suggested, has its times in order and needs no more than its stated pace. That's checked whenever a route is made, and the proof shows that the check is exact and can't be skipped.
- **Midnight.** A clock time that's less than twelve hours from the time it's read against is put on the right side of midnight. Parsing and printing times, and choosing the time to read against, are only tested.
- **Undo.** Until you quit, no key loses a version of the timetable. After any change, undo leads back through every one, even those that had been undone. Undo and redo each move one step.
- **Saving.** A save that fails isn't taken for a success: after each try, the timetable is recorded as saved or there's a failure to show. What reaches the disk is only tested.

### Only tested
- The screens, forms and itineraries: that each key does its job, and that what's drawn and printed is what was worked out.
- Adding and deleting landmarks, and fixing a cathedral time as it's entered or read from a file.
- Reading and writing the file, and never overwriting someone else's. That includes a full disk, two copies at once, and a kill, a power cut or a failing disk in the middle of a save.
- That printing never destroys a timetable, even on a failing disk or while another copy saves it.
- A day of 70 brotherhoods with 60 landmarks each. A key then took about a twentieth of a second, though no test fails if it gets slower.
