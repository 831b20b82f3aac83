# Notes

## Open questions about the spec
None.

## Rules that must always hold
1. A crossing is occupied from the head's arrival until the last participant leaves it. A tail is never shown as clear before the last participant has left, nor a whole minute after, however narrow the streets and however many the landmarks.
2. Whenever one procession reaches a crossing that is still occupied, it's marked as a conflict, and nothing else is.
3. Times after midnight stay in order with the evening they belong to.
4. No offer or plan moves a fixed time, or asks a procession to walk faster than its stated pace.
5. An offer shortens the wait that it's offered for. No offer or plan makes a wait longer, or keeps a procession waiting where it didn't wait before, so none hands a wait to another brotherhood, even a shorter one.
6. However its changes add up, a plan moves no time by more than 20 minutes, and none of a brotherhood that's left out.
7. Nothing in a form or a plan changes the timetable until the form is saved or the plan is applied. Applying a plan does exactly what it showed.
8. What the coordinator has entered isn't lost: not by a crash, a full disk, a wrong key or a second copy of the program.
9. Printing never destroys a timetable, and `p` never prints one that someone else has since replaced with another.
10. A file that an earlier version could open still opens, and one that it saved keeps the same times fixed.

## Other rules
These are the ones that neither SPEC.md nor README.md gives.

### Tails and conflicts
- A timetable is one day and the next, with no change of the clocks. So Holy Thursday and the Madrugá share a file. No change may take a time outside those two days.
- The cross walks each street at an even speed. A tail's time is rounded only once, so two tails may look closer together than the pace allows, by less than a minute. The next cross may arrive in the very minute that's shown as clear.
- The first cross to arrive holds a crossing. In a tie, the procession that clears sooner holds it, and then the one that's listed first. A route that loops into its own tail is a conflict too.

### What's typed
- Invisible characters are ignored in any name. Brotherhoods' names are otherwise compared as landmarks are, except that punctuation counts. Punctuation is whatever Unicode counts as that, and ´ and `. So as landmarks, "Puerta 1-2" is "Puerta 12" and "?" is "...", but symbols such as + and ° still count.
- A typed time goes within twelve hours of the stop before. A new departure from 00:00 to 05:59 is after midnight, and an edited one stays within twelve hours of where it was.
- A landmark that's added between two others divides their street. When deleting one joins two streets, they take the narrower width.
- A number may have commas that group its digits in threes, as in 3,000. Any other comma, and any full stop, is refused, since 1,5 or 0,500 may be meant as a fraction.
- Numbers are limited only far beyond real use: 1,000,000 participants, 100 abreast, 100 m between rows, 1,000 m a minute and 1,000 km for a street.
- A terminal sends Alt as Esc, so a key that comes within a twentieth of a second of Esc is read as Alt and that key. So is one that piles up behind Esc while the program is busy.

### Offers and plans
- A stretch change moves one or more landmarks in a row by the same minutes. A departure change moves the whole route if no time is fixed. Otherwise it stays the same minutes off the old times as far as some landmark, and from there eases back to the first fixed time. A late start is made up in proportion to the minutes that each street has to spare, and an early one is spent in proportion to the minutes that each takes. Each such landmark is tried, but no other way of easing back.
- If two changes tie for an offer, a departure change wins, then the fewest minutes added up over all the times that move, and then the stretch that starts first. If two offers tie in the list, the waiting procession's comes first, and an earlier change before a later one.
- An offer names its stretch's first landmark, even if times before that move too. If it doesn't fit on its row, the brotherhood's name is cut short, and then the landmark's.
- A plan goes round the brotherhoods in the order that they're listed. At each, it takes the change that cuts that brotherhood's conflicts by the most minutes, unless the other party to the first conflict that this eases has a better one. Of changes with the same gain it takes the fewest minutes, and then the fewest added up over all the times that move. So unlike an offer, it doesn't move a whole route where one landmark would do.
- A plan lists its brotherhoods in the timetable's order. If one that's put back has nothing to move, it leaves the list, and the next is chosen.

### Undo and the file
- A change that's made after undoing doesn't drop what was undone: `u` takes back the change, and `u` again brings back all that had been undone.
- `L` works only after a save has failed or `p` has said that someone else changed the file. In the second case it works until their version is loaded, or a later save or `p` finds it gone, and the screen says NOT SAVED only if this copy has changes of its own.
- Quitting gives no warning if someone has deleted or replaced the timetable since the last save, and doesn't save it again.
