# Notes

## Open questions about the spec
None.

## Rules that must always hold
1. A crossing is occupied from the head's arrival until the last participant leaves it. A tail is never shown as clear before the last participant has left, nor a whole minute after, however narrow the streets and however many the landmarks.
2. Whenever one procession reaches a crossing that is still occupied, it's marked as a conflict, and nothing else is.
3. Times after midnight stay in order with the evening they belong to.
4. No offer or plan moves a fixed time.
5. No offer or plan asks a procession to walk faster than its stated pace.
6. An offer shortens the wait that it's offered for. No offer or plan makes a wait longer, or keeps a procession waiting where it didn't wait before, so none hands a wait to another brotherhood, even a shorter one.
7. What I've entered isn't lost: not by a crash, a full disk, a wrong key or a second copy of the program.
8. Printing never destroys a timetable.
9. Every file that opened before still opens, and one that the program saved keeps the same times fixed.
10. However its changes add up, a plan moves no time by more than 20 minutes.
11. Applying a plan does exactly what it showed, and nothing changes until then.
12. A brotherhood that's left out of a plan keeps every one of its times.
13. No key that I press in a form changes the timetable until I save the form.
14. `p` never prints a timetable that someone else has since replaced with another.

## Other rules
- A timetable is one day and the next, with no change of the clocks. So Holy Thursday and the Madrugá share a file.
- The cross walks each street at an even speed. Once it's home, the rest go in at the speed and width of the last street.
- A procession's length comes from its participants and its row spacing alone, so allow for floats and bands in those.
- A tail's time is the moment when the last participant leaves, rounded up to the minute once. So two tails may look closer together than the pace allows, by less than a minute. The next cross may arrive in the very minute that's shown as clear.
- The first cross to arrive holds a crossing. In a tie, the procession that clears sooner holds it, and then the one that's listed first.
- A route that loops into its own tail is a conflict too.
- Routes meet only at landmarks. Each conflict is measured against the timetable as written, and a wait isn't carried on to later stops.
- Names that differ only in case, accents, spacing or invisible characters, such as "Sta. Cruz" and "sta.cruz", are the same landmark, or the same brotherhood. Two brotherhoods can't share a name.
- Landmarks, but not brotherhoods, are also the same if they differ in punctuation: whatever Unicode counts as that, and ´ and `. So "Puerta 1-2" is "Puerta 12", and "?" is "...". Other symbols, such as + and °, still count.
- Times that are out of order, or that need more than the stated pace, are refused, whether they're typed or in a file. So is a street of no length.
- A typed time goes on the day that puts it within twelve hours of the stop before. A new departure from 00:00 to 05:59 is after midnight, and an edited one stays within twelve hours of where it was. `+0` or `+1` after a time overrides this. In a file, a time with no `+1` is on the day itself.
- A landmark that's added between two others divides their street. Deleting one joins its two streets, at the narrower width.
- A stop in a file that has no `"fixed"` is taken as the form would take it: fixed if it's the cathedral, and otherwise free. `"fixed": false` means free.
- A fixed time can still be changed in its form, but not by `+` or `-`.
- A small change is 20 minutes at most, earlier or later.
- A change is of one of two kinds. A departure change moves the times before the first fixed one, or the whole route if none is fixed. A stretch change moves one or more landmarks in a row by the same minutes, anywhere on the route, and other times the same way by as little as the pace needs. Neither may go outside the two days.
- A departure change stays the same minutes off the old times as far as some landmark, and from there eases back to the first fixed time. A late start is made up in proportion to the minutes that each street has to spare, and an early one is spent in proportion to the minutes that each takes. Each such landmark is tried, but no other way of easing back.
- For each of a conflict's two processions, the best earlier and the best later change are offered. The best leaves the shortest wait, and then moves by the fewest minutes. In a tie a departure change wins, then the fewest minutes added up over all the times that move, and then the stretch that starts first. An offer may only shorten the wait.
- The offers are listed by the wait that they leave, and then by their minutes. In a tie the waiting procession's come first, and an earlier change before a later one.
- An offer names its stretch's first landmark, even if times before that move too. If it doesn't fit on its row, the brotherhood's name is cut short, and then the landmark's.
- A plan is made of changes of both kinds, each the smallest that gives its gain: the fewest minutes, and then the fewest added up over all the times that move. So unlike an offer, it doesn't move a whole route where one landmark would do.
- A plan goes round the brotherhoods in the order that they're listed. At each, it takes the change that cuts that brotherhood's conflicts by the most minutes, unless the other party to the first conflict that this eases has a better one. So the same timetable, with the same ones left out, always gets the same plan.
- A plan stops only when no single change to a brotherhood that isn't left out would shorten a wait, lengthen none and leave every time within 20 minutes of where it stood when `s` was pressed. A brotherhood that's in no conflict keeps all its times.
- `x` works the plan out afresh from the timetable, without moving those who are left out. So the others may make up for them, and one that could only move because they made room no longer does.
- A plan lists those who would move and those who are left out, in the timetable's order. If one that's put back has nothing to move, it leaves the list, and the next is chosen.
- The search after `x` is like the one after `s`, so giving it up with Esc closes the plan.
- No time is promised for a search on every day, even of 10 brotherhoods with 30 landmarks. README.md has what was measured. While a search goes on, the screen says that it's working, Esc gives up, and other keys but Ctrl-C do nothing.
- Alt with a key never acts as Esc, or as that key's command. A terminal sends Alt as Esc, so a key that comes within a twentieth of a second of Esc is read as Alt and that key. So is one that piles up behind Esc while the program is busy.
- Undo goes back to when the program was started. A change that's made after undoing doesn't drop what was undone: `u` takes back the change, and `u` again brings back all that had been undone.
- A save never overwrites a file that's invalid, or that someone else has changed. The screen says NOT SAVED, and `L` loads the other version. Work that's still unsaved at the end is printed on the terminal, with exit code 1.
- If the timetable's file is there but can't be read, `p` says "Can't print" and why, since someone may have replaced it.
- `p` doesn't replace a file that it can't read, since that might be a timetable. Nor does it replace the open timetable's own file, even a damaged one, and there it says "Printing would overwrite the timetable."
- Once `p` has said that someone else changed the file, `L` works until their version is loaded, or a later save or `p` finds it gone. The screen says NOT SAVED only if this copy has changes of its own.
- Quitting gives no warning if someone has deleted or replaced the timetable since the last save, and doesn't save it again.
- A typed number may have commas that group its digits in threes, as in 3,000. Any other comma, and any full stop, is refused, since 1,5 may mean one and a half. So is a comma in a number that starts with 0, as in 0,500.
- Numbers are limited only far beyond real use: 1,000,000 participants, 100 abreast, 100 m between rows, 1,000 m a minute and 1,000 km for a street.
