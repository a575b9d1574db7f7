# Notes

## Open questions about the spec
- **Is a different estimate a disagreement, if the same car is sent?** Taken as no. Only the
  assignment is compared: which car, or that the call is held.
- **Does a shrunken case have to be the same disagreement?** Taken as no. Any disagreement counts,
  so that removing a passenger leaves none at all. With two bugs in play, the short case may show
  the other one.
- **When is a car full?** Taken as when its riders and the people it has been sent for fill it, so
  that nobody is left behind at an open door.
- **Should a cost count the floors that a car will really travel?** Taken as no, since the new
  dispatcher has to match the old one. Both take a car to its furthest stop, even if that's for
  somebody who is still waiting behind it, so a nearer car can lose. Changing it means telling both
  dispatchers which stops are a rider's.
- **Should the old simulator have a limit in real time?** Taken as no, since any limit would refuse
  a long enough run. So a Rust bug that loops inside one tick hangs the program.

## Rules that must always hold
1. With no fault switched on, both dispatchers give every call the same car, even in a tie or when
   cars are full.
2. Nobody is left waiting forever.
3. No car is given more people than it holds.
4. No car leaves its shaft or breaks its speed limit without the run stopping to say so.
5. When the dispatchers differ, I'm told, and I'm shown the first call that they differ on.
6. A shrunken case still shows the disagreement when I replay it.
7. If I remove any one passenger from a shrunken case, the disagreement disappears.

## Other rules
- Every run starts with all cars at floor 0. A car with nothing to do stays where it is.
- Calls come on whole seconds, and those in the same second are answered in the order listed.
- A car that has been sent is never swapped for another.
- A passenger is overdue by the time since their car was sent. Time in the queue doesn't count, so a
  long queue that keeps moving doesn't stop the run.
- A moving car's floor is the next one that it can still stop at.
- Doors stay open for the building's door time after the last person steps through them.
- `--runs` tries seeds upward from `--seed`, and stops at the first disagreement.
- `--save` writes only when there's a disagreement, and replaces any file of that name. `shrink`
  refuses to save over its own input.
- If the case can't be saved, its story isn't told, and the exit code is 2.
- A case file names its building before its passengers. They may be in any order of time, up to
  second 10^15, and `#` starts a comment.
- People are named in the order that they call, so names change when a case is shrunk.
- A shrunken case has no passenger to spare, but it may not be the smallest case there is.
- If a disagreement doesn't come back when the same passengers are run again, no case is told or
  saved, and the exit code is 3.
- A simulation that goes wrong is reported in place of any disagreement that came before it.
- A cost of `-` means that the dispatcher thinks that the car can't take the call.
