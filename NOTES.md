# Notes

## Open questions about the spec
- **May a suggestion change anything but the departure?** We assume not. It moves the departure and the times up to the first fixed one. So when both processions are already past a fixed time, the conflict is marked but nothing is offered, and the coordinator moves the times by hand.
- **How small is a "small" change?** We take 20 minutes or less, earlier or later.
- **Does one timetable cover a day or the week?** We take one day, with the night and the day that follow it, so Holy Thursday and the Madrugá share a file. A night on which the clocks change isn't treated specially.

## Rules that must always hold
1. A crossing is occupied from the head's arrival until the last participant leaves it. The tail is never shown as clear too early, however narrow the streets.
2. Whenever one procession reaches a crossing that is still occupied, it's marked as a conflict, and nothing else is.
3. Times after midnight stay in order with the evening they belong to.
4. A suggested change never moves a fixed time.
5. A suggested change never asks a procession to walk faster than its stated pace.
6. A suggested change shortens the wait that it's offered for, and makes no other wait longer.
7. What I've entered isn't lost: not by a crash, a full disk, a wrong key or a second copy of the program.
