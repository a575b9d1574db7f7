# Notes

## Open questions about the spec
- **Is a different estimate a disagreement, if the same car is sent?** Taken as no. Only the
  assignment is compared: which car, or that the call is held.
- **Does a shrunken case have to be the same disagreement?** Taken as no. Any disagreement counts,
  so that removing a passenger leaves none at all. With two bugs in play, the short case may show
  the other one.
- **When is a car full?** Taken as when its riders and the people it has been sent for fill it, so
  that nobody is left behind at an open door.

## Rules that must always hold
1. With no fault switched on, both dispatchers give every call the same car, even in a tie or when
   cars are full.
2. Nobody is left waiting forever.
3. No car is given more people than it holds.
4. No car leaves its shaft or breaks its speed limit without the run stopping to say so.
5. When the dispatchers differ, I'm told, and I'm shown the first call that they differ on.
6. A shrunken case still shows the disagreement when I replay it.
7. If I remove any one passenger from a shrunken case, the disagreement disappears.
