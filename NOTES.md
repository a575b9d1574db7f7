# Notes

## Open questions about the spec
None.

## Rules that must always hold
They hold in every building, built in or described.

1. With no fault switched on, both dispatchers give every call the same car, even in a tie or when
   cars are full.
2. Nobody is left waiting forever.
3. No car is given more people than it holds.
4. No car leaves its shaft or breaks its speed limit without the run stopping to say so.
5. When the dispatchers differ, I'm told, and I'm shown the first call that they differ on.
6. A shrunken case still shows the disagreement when I replay it.
7. If I remove any one passenger from a shrunken case, the disagreement disappears.
8. The new dispatcher never sends a car for a trip that it doesn't serve.
9. No generated or shrunken case has a passenger whom no car in service serves.
10. A car that's out of service is never sent, whatever the fault, and never moves.
11. For every input that's read as in earlier versions, each assignment, wait, story and saved case
    is as it was.
12. A finished run's line is never lost because I interrupt what follows it.
13. If cars that are out leave a trip with no car, `compare` never gives a verdict without telling me
    so.

## Other rules
- Only the assignment is compared: which car, or that the call is held. A different cost isn't a
  disagreement if the same car is sent.
- Any disagreement counts while a case is shrunk, so with two bugs in play, the short case may show
  the other one.
- A car is full when its riders and the people it has been sent for fill its own seats.
- A cost takes a car to its furthest stop, even if that's for somebody who is still waiting behind
  it, so a nearer car can lose. It counts the floors that the car passes, served or not.
- The old simulator has no limit in real time.
- A built-in building's cars start at floor 0 and serve every floor. A described building's start
  and serve where it says. Every shaft runs the building's whole height.
- A car serves a trip if it serves both floors. Nobody changes cars, so a case file with a passenger
  whom no car serves is refused.
- A call is held while every car that serves it is full, and later calls wait behind it even if
  their own cars are free. It's tried again, with another timeline entry, whenever anybody gets off
  any car.
- Traffic keeps each pattern's shares from and to the lobby. Any other group starts at any served
  floor with equal odds, and each person goes to any floor that a car can take them to from there.
- If no car in service serves the lobby, every group starts at any served floor, whatever the
  pattern's shares.
- The warning of lost trips is printed even with `--passengers 0`, but not by a command that's
  refused before any run. `replay` and `shrink` print none, since they refuse anybody on such a trip.
- The lists of a repeated `--out-of-service` add up. Any other option but `--fault` takes its last
  value.
- While the cars in service still serve every trip that the building does, a seed gives the same
  passengers as it does with no car out.
- A car with nothing to do stays where it is.
- Calls come on whole seconds, and those in the same second are answered in the order listed.
- A car that has been sent is never swapped for another.
- A passenger is overdue by the time since their car was sent. Time in the queue doesn't count, so a
  long queue that keeps moving doesn't stop the run.
- A moving car's floor is the next one that it can still stop at.
- Doors stay open for the building's door time after the last person steps through them.
- `--runs` tries seeds upward from `--seed`, and stops at the first disagreement.
- `--save` writes only when there's a disagreement, and replaces any file of that name. Saving
  over `shrink`'s input or the `--building-file` is refused before anything is run.
- If the case can't be saved, its story isn't told, and the exit code is 2.
- Once output can't be written, nothing more is printed, but a case is still found and saved if
  `--save` asks for one. Without `--save`, no further run begins.
- A case file names its building before its passengers. They may be in any order of time, up to
  second 10^15, and `#` starts a comment.
- A description ends at the first passenger, and what it lacks is reported there, or at the end of
  the file. A `fault` or `out-of-service` line may come anywhere.
- The cars that are out have no spaces among them. A saved case and a story list them in order.
- A `--building-file` may just name a built-in building.
- A figure has no sign, and a point in it needs a digit on each side. Trailing zeros count as
  decimals. Floors served have no spaces among them, and `3-3` isn't a rising range.
- Capitals matter in a building's name, so `Office` isn't built in.
- Shrinking leaves the building as it is, with the same cars out. A saved case has its whole
  description, without comments.
- People are named in the order that they call, so names change when a case is shrunk.
- A shrunken case has no passenger to spare, but it may not be the smallest case there is.
- If a disagreement doesn't come back when the same passengers are run again, no case is told or
  saved, and the exit code is 3.
- A simulation that goes wrong is reported in place of any disagreement that came before it.
- A cost of `-` means that the dispatcher thinks that the car can't take the call.
