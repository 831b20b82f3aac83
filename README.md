# Processions at the Crossing

A timetable for the long processions of Holy Week, in the terminal. You enter each brotherhood's route, its participants and the times of its leading cross. The program works out when the tail clears each landmark, marks where one brotherhood would keep another waiting, offers small departure changes and prints an itinerary for the marshals.

     Landmark              Metres Abreast m/min Cross    Tail    Crossing
     San Juan de la Palma               2       20:25    21:22
     Encarnación              450       3    12 21:05    22:01   ! waits 7 min
     Orfila                   350       2    14 21:30    22:13   ! blocks 13 min
     Campana                  350       3    12 22:00*   22:30   shared
     Catedral                 900       3    20 22:45*   23:52   ! blocks 2 min
     Cuesta del Bacalao       350       2    14 23:10    00:15+1 shared

`*` is a fixed time, and `+1` is after midnight.

## Running it

    stet build
    tmp/main sunday.json            # opens that day's timetable, or starts it
    tmp/main sunday.json --print    # prints every itinerary, a page each

To try it, press `x` for an example of Palm Sunday (its routes and times are made up), `2` for its conflicts, Enter for a suggestion and Enter again to apply it. Each change is saved to the file within a moment.

| Screen | Keys |
|-|-|
| `1` Routes | `←` `→` choose a brotherhood. `n` adds one, `b` edits its details and `D` removes it. `t` names the day. |
| | `↑` `↓` choose a landmark. `a` adds one after it, Enter edits it and `d` deletes it. |
| | `f` fixes or frees its time. A landmark with "Catedral" or "Cathedral" in its name is fixed as you enter it. |
| | `+` and `-` move its time by a minute, along with the later ones up to the next fixed time. |
| `2` Conflicts | Enter offers departure changes. `w` and `b` go to the waiting and the blocking route. |
| `3` Crossings | A chart of who holds each shared crossing, and when. |
| `4` Itineraries | `p` writes them all to itineraries.txt, or to the file that `--out` names. |
| Any | `u` undoes, `r` redoes and `q` quits. |

## When the tail clears

The cross keeps to its times. Everyone else follows as closely as they can, but nobody walks faster than the brotherhood's stated pace, and no street holds more rows than fit in it. So the tail stays on a corner longer when the cross slows down, or when there's a narrow street ahead or behind. NOTES.md has the finer rules, and the open questions.

## What's proved, and what's tested

Proved:
- A suggested change moves the departure by the minutes that it says, 20 at most. It leaves every fixed time, and all but the times, as they were.
- Every route, whether typed, loaded or suggested, has its times in order and needs no more than its stated pace. That's checked whenever a route is made, and the proof shows that the check is exact and can't be skipped.
- A clock time that's less than twelve hours from the time it's read against is put on the right side of midnight. Parsing and printing times, and choosing the time to read against, are only tested.
- A tail clears after its head arrives, and not before everyone could have walked up at that street's width and the stated pace. If the streets up to a later landmark can't hold everyone, it clears only after the cross has reached that landmark. It never has to exceed the pace.
- Given the head and tail times at each crossing, any two passages that share a minute are listed as a conflict, and whoever is said to wait does arrive at an occupied crossing. Matching landmarks by name, and gathering those times, are only tested.

Only tested:
- The exact minute at which a tail clears, against a simulation that walks every participant through the streets.
- That suggestions are found when they should be, shorten their wait and lengthen no other.
- The screens, forms, undo and itineraries.
- Saving, including a failing or full disk, a kill and two copies at once.
- Speed: with 70 brotherhoods of 60 landmarks each, a key takes about a twentieth of a second at most.
