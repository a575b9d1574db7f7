# liftdiff
Runs an old and a new elevator dispatcher on the same passengers, and shrinks any disagreement to a
short story that an engineer can follow. The old simulator is in Rust, in legacy/. The new one, in
src/, has its own dispatcher and still calls the Rust motion model.

## Running it
Building needs cargo, but no crates. Keep out/liftdiff.foreign beside the program.

    stet release -o out/liftdiff

    out/liftdiff compare --building tower --traffic lunch --runs 20   # They agree.
    out/liftdiff compare --fault beeline --save case.txt              # They don't.
    out/liftdiff replay case.txt                    # Run a case file as it is.
    out/liftdiff shrink case.txt --save small.txt   # Shrink one, such as traffic that you recorded.

It exits with 0 if the dispatchers agree, 1 if they don't, 2 for a bad option or file, and 3 if a
simulation went wrong. The second example shrinks 200 passengers to two, and its story ends:

    At 0:01.0 they disagree about Bo, who is going from floor 0 to floor 3:
      car  where              load    stops  old cost  new cost
      A    floor 1, going up  1 of 8  0, 3         12        20  <- old
      B    floor 0, idle      0 of 8  -            20        20  <- new
      C    floor 0, idle      0 of 8  -            20        20
      D    floor 0, idle      0 of 8  -            20        20
      The old one sends car A, and the new one sends car B.
      The old one prices car A at 12, and the new one at 20.

    From then on:
              with the old dispatcher        with the new dispatcher
      0:01.0  car A is sent for Bo           car B is sent for Bo
      0:01.0                                 Bo gets on car B at floor 0
      0:06.8  Ann gets on car A at floor 3   Ann gets on car A at floor 3
      0:10.7                                 Bo gets off car B at floor 3
      0:16.5  Ann gets off car A at floor 0  Ann gets off car A at floor 0
      0:16.7  Bo gets on car A at floor 0
      0:26.4  Bo gets off car A at floor 3

Its case.txt is below. Delete a passenger's line, or the fault's, and the replay agrees.

    building office
    fault beeline
    # second, from floor, to floor
    0 3 0
    1 0 3

A run of 200 passengers takes a few hundredths of a second, and shrinking takes from that to about
ten seconds. Half a million passengers take about a minute and 3 GB.

## The policy
Passengers key in their destination when they call. A car sweeps one way for as long as somebody
needs it further on, and stops only for people who are going its way. For each car with room, a call
costs:

- 2 for each floor that the car travels until it's at the caller's floor, going their way
- 5 for each floor that it already has to stop at
- 10 for each stop that the call adds

The cheapest car is sent. A tie goes to the lighter load, and then to the first letter. If every car
is full, the call is held until somebody gets off, and later calls wait behind it.

| `--building` | Floors | Cars | People in a car | Speed | Calls a minute in a rush |
|-|-|-|-|-|-|
| flats | 0 to 5 | 2 | 4 | 1 m/s | 8 |
| hospital | 0 to 7 | 3 | 2 | 1.6 m/s | 5 |
| office | 0 to 11 | 4 | 8 | 2.5 m/s | 24 |
| tower | 0 to 29 | 6 | 12 | 6 m/s | 34 |

`--traffic` is `morning` (mostly up from the lobby), `evening` (mostly down to it), `lunch` (both, in
small groups), `crowds` (up to 20 people at once) or `quiet` (a tenth of the rate, mostly between
floors).

| `--fault` | The bug that it switches on in the old dispatcher |
|-|-|
| last-tie | An exact tie goes to the last car. |
| load-blind | A tie on cost ignores the cars' loads. |
| overfill | A full car is thought to have one more seat. |
| beeline | A busy car is priced as if it could turn round at once. |
| short-mask | Stops above floor 15 are forgotten, which only matters in the tower. |
| deaf-top | A call from the top floor is never answered. |

## How far to trust it
**Proved,** of the new program:
- The dispatcher sends the cheapest car with room, breaks ties as above, and holds a call only when
  every car is full. The costs themselves are only tested.
- No car has more bookings than seats, or aims for a floor that isn't there.
- A car never chooses to rest while it has a booking, or to pass a stop at which somebody is due.
  Each move or turn brings it closer to the next stop of every one of its passengers, and a new
  booking never sets them back. That counts floors and not time, and the loop that drives the cars
  is only tested.
- Two logs are said to agree only if all their assignments and rides match. A reported disagreement
  is in both logs, and is the first.
- The shrinker returns either the passengers that it was given or a list that it has replayed and
  seen disagree. It has also replayed that list without each passenger in turn, and seen agreement.
  That a later replay gives the same answer depends on the Rust, and is only tested.

**Checked on every run,** which stops with exit code 3 otherwise:
- At each step, the new simulator's cars are inside their shafts and their limits of speed and
  acceleration. The old simulator's own cars aren't checked.
- Once a car is sent, its passenger arrives within the time that the slowest possible sweep takes.
- Until they disagree, both dispatchers are shown exactly the same cars.

**Only tested:**
- That the dispatchers agree, and that everybody arrives, in every building and pattern and in
  generated small buildings, with ties and full cars.
- That every fault is caught, and that its saved case disagrees when it's replayed and agrees without
  any one passenger.
- The traffic, the case files, the story, and all of the Rust.
