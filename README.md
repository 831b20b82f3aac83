# Processions at the Crossing

This is a terminal program for whoever coordinates the processions of Holy Week. A long procession can take an hour to pass one corner, and another that arrives meanwhile has to wait.

You enter each brotherhood's route, its participants and the times of its leading cross. The program works out when the tail clears each landmark, and marks where one brotherhood would keep another waiting. It offers small changes to the times, one by one or as a plan for the day, and prints an itinerary for each brotherhood's marshals.

## A first day

Build the program, and give it the name of a file to keep the day in. It opens that file, or starts it if there's none.

    stet build
    tmp/main sunday.json

### Enter two brotherhoods

`n` opens the form for a new brotherhood, and `a` opens the form for the next landmark on its route. Go down this table. Press the key on the left, and then type each value, with Enter after it.

| Press | Type | Meaning |
|-|-|-|
| `n` | `El Amor` `1200` `30` | El Amor has 1,200 participants, who walk at up to 30 m a minute. |
| `a` | `Salvador` `21:30` `2` | Its cross leaves Salvador at 21:30, and they come out 2 abreast. |
| `a` | `Cuna` `22:00` `600` `2` | The cross reaches Cuna at 22:00, after 600 m of a street that takes 2 abreast. |
| `a` | `Catedral` `22:30` `600` `2` | It reaches the cathedral at 22:30. |
| `n` | `La Paz` `800` `30` | La Paz has 800 participants, and the same pace. |
| `a` | `Porvenir` `22:00` `2` | It leaves Porvenir at 22:00. |
| `a` | `Cuna` `22:35` `700` `2` | It reaches Cuna 35 minutes after El Amor does. |
| `a` | `Catedral` `23:20` `600` `2` | It reaches the cathedral at 23:20. |

The screen now shows La Paz's route. `*` marks a fixed time, which no suggestion will move, and `+1` means after midnight.

    Landmark              Metres Abreast m/min Cross    Tail    Crossing
    Porvenir                           2       22:00    22:30
    Cuna                     700       2    20 22:35    23:20   ! waits 10 min
    Catedral                 600       2    14 23:20*   00:05+1 shared

### Settle their conflict

El Amor's tail doesn't clear Cuna until 22:45, so La Paz would wait there. Press `2` to list the conflicts.

    Time    Crossing             Kept waiting         By                   Wait
    22:35   Cuna                 La Paz               El Amor              10 min

Press Enter to see what's offered. The best offer comes first, and the times that it would move are shown below the list.

    La Paz leaves 10 min later: no wait
    El Amor leaves 10 min later: the wait falls to 5 min

    La Paz
    22:00 → 22:10  Porvenir
    22:35 → 22:45  Cuna

Press Enter again to apply it. The top of the screen now says "No conflicts".

### Print the sheets

Press `4` to see the itineraries, and `p` to write them to itineraries.txt, a page each. La Paz's page begins like this.

    LA PAZ: itinerary for marshals
    800 walking, 1,300 m, at most 30 m/min

    Landmark  Metres  Abreast  m/min  Cross   Tail
    Porvenir                2         22:10   22:40
    Cuna         700        2     20  22:45   23:20
    Catedral     600        2     18  23:20*  23:55

    No conflicts on this route.

Press `q` to quit. Each change was saved to sunday.json within a moment of your making it. This prints the same sheets to standard output, without opening the screen.

    tmp/main sunday.json --print

For a fuller day, open a new file and press `x`. That loads an example of Palm Sunday, whose routes and times are made up.

## What the forms ask for

| Field | What to enter |
|-|-|
| Name | Enter the brotherhood's name. No two can share one. |
| Participants | Enter how many walk. |
| Top pace | Enter the fastest that they may be asked to walk, in metres a minute. |
| Row spacing | Enter the centimetres from one row to the next, or leave it at 150. Only this and the participants add to a procession's length, so allow for floats and bands in them. |
| Landmark | Enter the name of the place. A route's first landmark is the church that it leaves from. |
| Cross arrives | Enter when the leading cross gets there, as in `21:30`. You needn't mark a time as after midnight. |
| Distance | Enter the metres from the landmark before. The church has none. |
| Abreast | Enter how many can walk side by side in the street that leads there, or through the church's door. |

Enter saves a form, or goes to the first field that's missing or wrong. `↑` and `↓` move between the fields, and Esc cancels. Alt-B and Alt-F move by a word, and Alt-D deletes one.

A route is refused if its times are out of order or need more than the top pace, or if a street has no length. A landmark with "Catedral" or "Cathedral" in its name gets a fixed time as you enter it. You can still change a fixed time in its form, but not with `+` or `-`.

## The keys

| Screen | Keys |
|-|-|
| `1` Routes | `←` `→` choose a brotherhood. `n` adds one, `b` edits its details and `D` removes it. `t` names the day. |
| | `↑` `↓` choose a landmark. `a` adds one after it, Enter edits it and `d` deletes it. `f` fixes or frees its time. |
| | `+` and `-` move its time by a minute, along with the later ones up to the next fixed time. |
| `2` Conflicts | Enter offers changes for the selected one, and `s` proposes a plan for them all. `w` and `b` go to the waiting and the blocking route. |
| | In a plan, `←` `→` choose a brotherhood, and `x` leaves it out or puts it back. `↑` `↓` scroll, Enter applies the plan and Esc closes it. |
| `3` Crossings | `↑` `↓` scroll a chart of who holds each shared crossing, and when. |
| `4` Itineraries | `p` writes them all to itineraries.txt, or to another file if you started the program with `--out FILE`. |
| Any | `u` undoes, `r` redoes and `q` quits. Outside a form, Alt with a letter does nothing. |

## Offers and plans

An offer moves a departure, or a stretch of one or more landmarks anywhere on either route, by up to 20 minutes, earlier or later. If the pace then can't be kept, other times move the same way by as little as is needed. The stretch may lie beyond the crossing, since hurrying the cross there clears the tail sooner. No offer moves a fixed time, or gives anyone a new or a longer wait.

A plan is made of such changes, one after another, and moves no time more than 20 minutes from where it stood when you pressed `s`. It lists every time that would move. Enter applies it all, Esc leaves everything as it was, and one `u` takes it all back. Pressing `s` again starts afresh from the new times.

If a brotherhood says no, choose it with `←` and `→` and press `x`. It stays in the list, marked "left out", and keeps all its times. The plan is worked out again without moving it, so read the list again: others may make up for it, or lose the room that it would have made. You can leave out any number, and `x` again puts one back. If nothing would move, Enter says "Nothing was changed." Being left out lasts only until the plan closes: it isn't saved, fixes no time and has no effect on offers.

A plan may not be the best possible, since no step of it lengthens a wait. It won't make one wait worse for a moment to do better in the end, or ask a brotherhood that's in no conflict to make room.

On a large or crowded day the search takes a while, and as long again after each `x`. The screen then says that it's working. Esc gives up and closes the plan, and no other key but Ctrl-C does anything. No time is promised for a search, but the end of this page has what was measured.

## Where routes meet

Routes meet only at landmarks. If two routes share a street, give that street a landmark on both, or a meeting in it won't be marked. Each wait is measured against the times as written, and isn't carried on to later landmarks.

Landmarks are compared without their case, accents, spacing or punctuation, so "Sta. Cruz" and "sta cruz" are one place. Each route keeps the spelling that you typed. Abbreviations aren't guessed at: "Sta Cruz" and "Santa Cruz" are two places.

## A route on the wrong day

A route that's on the wrong day meets nobody, so it loses its conflicts. That can happen because a typed time goes on the nearer day: `5:30` is taken as after midnight, and correcting it to `17:00` then gives 17:00+1. In a file, a time with no `+1` is on the day itself, even `01:00`.

So while the earliest and the latest departure are 18 hours or more apart, the Routes and Conflicts screens say "Check the days: El Amor leaves at 17:10, La Paz at 17:00+1." In a tie they name the one that's listed first. It's only a warning, and isn't on the itineraries.

To put the day right, edit the landmark and end its time with `+0` for the day itself or `+1` for the next, as in `17:00+0`. Do that for every landmark on the route, since the warning looks only at departures. Times have to stay in order, so start at the first landmark to move a route a day earlier, and at the last to move it a day later.

## When the tail clears

The cross keeps to its times. Everyone else follows as closely as they can, but nobody walks faster than the brotherhood's stated pace, and no street holds more rows than fit in it. So the tail stays on a corner longer when the cross slows down, or when there's a narrow street ahead or behind. NOTES.md has the finer rules.

Once the cross is home, everyone else goes in at the speed and width of the last street. So a short, slow one, such as 10 m in 5 minutes to the church door, can make the tails hours later.

A last street is slow if its speed is half that of the route's other streets, or less. Theirs is all their metres over all their minutes, so a route of one street never has a slow one. The Routes screen then says "La Paz's last street is slow, and everyone goes in at that speed." So does the Conflicts screen, while the selected conflict is one where that brotherhood blocks. It's only a warning, and isn't on the itineraries.

If everyone does go in that slowly, the tails are right. If only the cross lingers, give the last landmark an earlier time, as if the cross had walked at the speed that the rest will keep. Or delete the landmark before it, which joins the slow street to a longer one, but only if no other route needs that landmark.

## The file

A day is kept as JSON, which you can also write by hand. It's checked as the forms are.

    {
      "title": "Palm Sunday",
      "processions": [
        {
          "name": "El Amor",
          "participants": 1200,
          "row_spacing_cm": 150,
          "metres_per_minute": 30,
          "stops": [
            {"landmark": "Salvador", "head": "23:00", "metres": 0, "abreast": 2},
            {"landmark": "Campana", "head": "23:30", "metres": 600, "abreast": 2, "fixed": true},
            {"landmark": "Catedral", "head": "00:15+1", "metres": 900, "abreast": 2, "fixed": false}
          ]
        }
      ]
    }

`head` is when the cross arrives, and needs its `+1` after midnight. A stop with no `"fixed"` is fixed if it's the cathedral, and otherwise free. So here Salvador is free and Campana is fixed, and Catedral is free only because it says `"fixed": false`.

### When a save fails

A save never overwrites a file that's invalid, or that someone else has changed. If a save fails for that or any other reason, the screen says NOT SAVED and why, and the program keeps trying. `L` then loads the file's version, and `u` puts yours back. Work that's still unsaved when you quit is printed on the terminal, and the exit code is 1.

### When `p` refuses

`p` refuses to write over a timetable that the program can open, or over a file that it can't read, since that might be one. Nor does it write over the open timetable's own file, even a damaged one, and there it says "Printing would overwrite the timetable." Any other file is replaced without asking, even another day's timetable that has a mistake in it.

If someone else has put a different timetable in the file since you last loaded or saved it, `p` writes nothing, and says "Someone else changed the file. Press L to load their version." After `L`, `p` prints theirs. If the file is there but can't be read, `p` says "Can't print" and why, since it may have been replaced. If the file is missing, is damaged or just can't be saved, `p` prints what's on the screen.

## What's proved, and what's tested

### Proved
Three limits apply to all of these rules:
- They're about what the program works out. That each key asks for the right thing, and that the screen and the itineraries show the answer, is only tested.
- They hold whenever the program gives an answer. That it never crashes or hangs is proved only for working out tails, moving a departure and moving a stretch.
- A wait is measured against the times as written. It isn't carried on to later landmarks, so a procession that waits may be late there without a warning.

The rules:
- **Tails.** A tail clears a landmark as soon as three things are true: the cross has made room for everyone, they've had time to file through each narrow street ahead, and the last of them has walked from the landmark before at the stated pace. The time given is that moment, rounded up to the minute. That a real crowd moves like this is only tested, against a simulation of every participant.
- **Conflicts.** Two stops are a conflict exactly when they're at the same landmark and each cross arrives before the other's tail has cleared. Each conflict is listed once, with the right one waiting for the right number of minutes. Which spellings count as the same landmark is only tested.
- **Offers and plans do no harm.** They change only times. They move no fixed time, exceed no stated pace, and give nobody a new or a longer wait. Neither can be applied once the timetable has changed.
- **An offer does what it says.** It moves one brotherhood's departure or stretch by the minutes that it says, 20 at most. A departure change moves only times before the first fixed one. A stretch moves other times only the same way, and by as little as the pace needs. Afterwards the conflict is gone, or is down to the wait that was promised.
- **The best offers are found.** For each of the two brotherhoods, the best earlier and the best later change are offered, if any would shorten the wait and lengthen no other. The best leaves the shortest wait, and then moves by the fewest minutes. The offers are listed best first. Only the departure and stretch changes that NOTES.md describes are tried, so a change by hand may still help when nothing is offered.
- **A plan stays small.** However its changes add up, no time moves by more than 20 minutes. A brotherhood that's in no conflict keeps all its times. Applying a plan gives just the timetable that was planned.
- **A plan doesn't stop early.** In a finished plan, no one further change within those 20 minutes would shorten a wait and lengthen none, unless it moved a brotherhood that's left out.
- **A brotherhood that's left out keeps all its times,** in the plan and once it's applied. Leaving one out or putting it back changes neither the timetable nor who else is left out.
- **`+` and `-`** never move a fixed time, exceed the pace or change another route.
- **Routes.** Every route, whether typed, loaded or suggested, has its times in order and needs no more than its stated pace. That's checked whenever a route is made, and the proof shows that the check is exact and can't be skipped.
- **Midnight.** A time that you type goes on the day that puts it within twelve hours of a nearby time, such as the stop before, if either day does. Picking that nearby time, and reading and printing times, are only tested.
- **Check the days.** The warning comes exactly when two departures are 18 hours or more apart, and names an earliest and a latest. Gathering the departures from the routes, and settling a tie, are only tested.
- **Undo.** Until you quit, no change, undo or redo loses a version of the timetable. After any change, undo leads back through every one, even those that had been undone. Undo and redo each move one step.
- **Saving.** A save that fails is never taken for a success. What reaches the disk is only tested.

### Only tested
- Tests check that each key does its job, and that the screens, forms and itineraries show what was worked out. That includes a plan's list of who moves and who is left out, that `s` says nothing helps only when the plan moves nothing, and the example on this page.
- They check that no Alt key acts as Esc or as a command, and that no key in a form changes the timetable until the form is saved.
- They check which last streets count as slow, that dividing a street changes no tail, how a tie between offers is settled, and that there are four offers at most.
- They check that the search for offers or a plan comes to an end, that each step of a plan is the smallest that gives its gain, and that a timetable with the same ones left out always gets the same plan. Offers and plans are also compared with a slow version that makes every change by hand.
- Adding and deleting landmarks is only tested, and so is fixing a cathedral time as it's entered or read from a file.
- Reading and writing the file, and never overwriting someone else's, are tested with a full disk, two copies at once, and a kill, a power cut or a failing disk in the middle of a save.
- Tests check that printing never destroys a timetable, or prints one that someone else has replaced, even on a failing disk or while another copy saves.
- Six crowded days of 10 brotherhoods with 30 landmarks each have to get their plans within ten seconds. On five of them everyone walks one route at nearly the same times, and each plan took about three seconds. The sixth took two, and is also tested after `x`, and for offers within a second. That isn't promised for every day of this size: of 200 generated days, half took about two seconds or less, but five took over ten, and the slowest 15.
- One test runs a day of 70 brotherhoods with 60 landmarks each. Offers then took about a third of a second, and other keys a twentieth, though no test fails if they get slower. A plan takes minutes, and the test gives it up with Esc.

To check all of this, run `stet prove --thorough` and then `stet test --thorough --scripts`.
