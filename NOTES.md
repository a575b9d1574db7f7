# Notes

## Open questions about the spec
None.

## Rules that must always hold
They hold in every building, built in or described.

1. With no fault switched on, both dispatchers give every call the same car, even in a tie or when
   cars are full.
2. Nobody is left waiting forever, so no generated or shrunken case has a passenger whom no car in
   service serves.
3. No car is given more people than it holds.
4. The new dispatcher only sends a car that's in service and serves the trip. Whatever the fault,
   the old one never sends a car that's out of service either, and such a car never moves.
5. No car leaves its shaft or breaks its speed limit without the run stopping to say so.
6. When the dispatchers differ, I'm told, and I'm shown the first call that they differ on.
7. A shrunken case still shows the disagreement when I replay it.
8. If I remove any one passenger from a shrunken case, the disagreement disappears.
9. A finished run's line is never lost because I interrupt what follows it.
10. If cars that are out leave a trip with no car, `compare` never gives a verdict without telling
    me so.

## Other rules
### Cars and calls
- A car is full when its riders and the people it has been sent for fill its own seats.
- A car that has been sent is never swapped for another.
- A car with nothing to do stays where it is.
- Every shaft runs the building's whole height.
- Doors stay open for the building's door time after the last person steps through them.

### Generated traffic
- Traffic keeps each pattern's shares from and to the lobby, if a car in service serves it. Any
  other group starts, with equal odds, at any floor that a car in service serves, and each person
  goes to any floor that a car can take them to from there.
- `--runs` tries seeds upward from `--seed`, and stops at the first disagreement.
- The warning of lost trips is printed even with `--passengers 0`, but not by a command that's
  refused before any run. `replay` and `shrink` print none, since they refuse anybody on such a
  trip.

### Disagreements and stories
- Only the assignment is compared: which car, or that the call is held. A different cost isn't a
  disagreement if the same car is sent.
- A simulation that goes wrong is reported in place of any disagreement that came before it.
- Any disagreement counts while a case is shrunk, so with two bugs in play, the short case may show
  the other one.
- A shrunken case has no passenger to spare, but it may not be the smallest case there is.
- People are named in the order that they call, so names change when a case is shrunk.
- A held call gets another timeline entry each time that it's tried.
- A cost of `-` means that the dispatcher thinks that the car can't take the call.
- A story and a saved case list the cars that are out in order.

### Options and saving
- The lists of a repeated `--out-of-service` add up. Any other option but `--fault` takes its last
  value.
- `--save` writes only when there's a disagreement, and replaces any file of that name. Saving
  over a file that the command reads is refused before anything is run.
- Whatever stops a case from being saved also stops its story from being told.
- Once output can't be written, nothing more is printed, but a case is still found and saved if
  `--save` asks for one. Without `--save`, no further run begins.
