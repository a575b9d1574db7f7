# liftdiff
Runs an old and a new elevator dispatcher on the same passengers, and shrinks any disagreement to a
short story that an engineer can follow. The old simulator is in Rust, in legacy/. The new one, in
src/, has its own dispatcher and still calls the Rust motion model.

## Running it
Building needs cargo, but no crates. Keep out/liftdiff.foreign beside the program.

    stet release -o out/liftdiff

    out/liftdiff compare --building tower --traffic lunch --runs 20   # They agree.
    out/liftdiff compare --fault beeline --save case.txt              # They don't.
    out/liftdiff compare --building-file annex.txt  # Use a building of your own.
    out/liftdiff compare --out-of-service B,D       # Take two cars out.
    out/liftdiff replay case.txt                    # Run a case file as it is.
    out/liftdiff shrink case.txt --save small.txt   # Shrink one, such as traffic that you recorded.

It exits with 0 if the dispatchers agree, 1 if they don't, 2 for a bad option or file or for output
that can't be written, and 3 if a check stopped a simulation. A panic, as in the Rust, exits with
101, and a closed pipe with 141. Each run's line is written as soon as the run ends, even to a file
or a pipe, so you keep it if you interrupt what follows.

The second example shrinks 200 passengers to two, and its story ends:

    At 0:01.0 they disagree about Bo, who is going from floor 0 to floor 3:
      car  where              load    stops  old cost  new cost
      A    floor 1, going up  1 of 8  0, 3         12        20  <- old
      B    floor 0, idle      0 of 8  -            20        20  <- new
      C    floor 0, idle      0 of 8  -            20        20
      D    floor 0, idle      0 of 8  -            20        20
      The old one sends car A, and the new one sends car B.
      The old one prices car A at 12, and the new one at 20.

    From then on:
              with the old dispatcher        with the new dispatcher
      0:01.0  car A is sent for Bo           car B is sent for Bo
      0:01.0                                 Bo gets on car B at floor 0
      0:06.8  Ann gets on car A at floor 3   Ann gets on car A at floor 3
      0:10.7                                 Bo gets off car B at floor 3
      0:16.5  Ann gets off car A at floor 0  Ann gets off car A at floor 0
      0:16.7  Bo gets on car A at floor 0
      0:26.4  Bo gets off car A at floor 3

Its case.txt is below. Delete a passenger's line, or the fault's, and the replay agrees.

    building office
    fault beeline
    # second, from floor, to floor
    0 3 0
    1 0 3

A line of a case file or a building file may end in LF, CR LF or CR alone.

In a built-in building, a run of 200 passengers takes a few hundredths of a second, and shrinking
takes from that to about fifteen seconds. Half a million passengers take about a minute and 3 GB.

## Your own building
A case file may describe its building:

    building annex   # ASCII letters, digits and hyphens; not a built-in name
    top 9            # top floor, 1 to 63
    height 3.5       # of a floor, 2.00 to 10.00 m
    speed 2.5        # 0.10 to 10.00 m/s
    acceleration 1   # 0.1 to 2.0 m/s²
    doors 3          # door time, 0.1 to 60.0 s
    rush 24          # calls a minute, 1 to 1000
    car 8 0 0-5      # seats (1 to 100), starting floor, floors served
    car 12 9 0,6-9

These lines follow `building` in any order, before any passenger. Each is needed once, but there are
1 to 26 `car` lines, lettered in order. A figure may have as many decimals as its limits show. A car
serves at least two floors, none above the top, and starts on one of them. Some car serves floor 0.
Nobody changes cars, so one car has to serve both of a passenger's floors. A file that breaks a rule
is refused with exit code 2, and the message gives the line or says what's missing.

`compare --building-file FILE` generates traffic among the trips that some car serves. FILE can't
have a fault, passengers or an `out-of-service` line, and you can't give `--building` too, or
`--save` over FILE. Shrinking leaves the building as it is, and a saved case holds the whole
description.

Every tick of every moving car is simulated, so slow cars in a tall shaft take longer. At 0.1 m/s
with 64 floors of 10 m, 200 passengers take up to half a minute. Shrinking runs the case again for
each thing that it tries. With 16 cars of 20 seats, `overfill` shrinks in about six seconds, but
with 26 cars of 100 seats, where it first shows on call 1,141, it hadn't finished after a quarter of
an hour.

## A car out of service
`compare --out-of-service B,D` takes those cars out for the whole run, in any building. A case file
says the same with the line `out-of-service B,D`, anywhere in it. Shrinking leaves it as it is, and
a saved case has it. The letters are capitals, joined by commas, in any order. An empty list, a
repeated letter, a letter with no car or a second such line is refused with exit code 2.

A car that's out keeps its letter and stays at its starting floor. Its cost is `-`, it doesn't count
toward "tied" or "with a car full", and a story says that it's out.

It serves no trip, and nobody may be left waiting forever. So:
- If the other cars still serve every trip, as in a built-in building, a seed gives the same
  passengers as with no car out, and you can compare the waits.
- If some trip has lost all of its cars, `compare` generates traffic among the trips that are left,
  at the same rate. Those are different passengers, so it begins with a warning:

      Warning: 20 of 50 trips have no car in service, so nobody makes them and the waits aren't comparable.
      Floors with no car in service: 6-9

  That counts only the trips and floors that some car serves when none is out, and each direction is
  a trip. The second line is left out if it has no floors to list.
- A case file with a passenger on a lost trip is refused with exit code 2, and the message gives
  their line.
- Taking out every car is refused with exit code 2, unless there are no passengers.

## The policy
Passengers key in their destination when they call. A car sweeps one way for as long as somebody
needs it further on, and stops only for people who are going its way. For each car that serves both
floors and has room, a call costs:

- 2 for each floor, served or not, that the car travels until it's at the caller's, going their way
- 5 for each floor that it already has to stop at
- 10 for each stop that the call adds

The floors are an estimate. It takes a car to its furthest stop before it turns, though the car
turns sooner if that stop is for somebody whom it has yet to fetch.

The cheapest car is sent. A tie goes to the lighter load, and then to the first letter. If every car
that serves the trip is full, the call is held, and later calls wait behind it. It's tried again
whenever anybody gets off any car.

A run that agrees counts its hard calls, each at most once in each figure:
- **Tied:** when its car was sent, another that could take it cost the same.
- **With a car full:** at some time that it was tried, a car in service that serves its trip was
  full. A call isn't tried while it waits behind another.
- **Held:** its car was sent later than the call was made, if only because it waited behind another.

The built-in buildings' cars all start at floor 0, and serve every floor.

| `--building` | Floors | Cars | People in a car | Speed | Calls a minute in a rush |
|-|-|-|-|-|-|
| flats | 0 to 5 | 2 | 4 | 1 m/s | 8 |
| hospital | 0 to 7 | 3 | 2 | 1.6 m/s | 5 |
| office | 0 to 11 | 4 | 8 | 2.5 m/s | 24 |
| tower | 0 to 29 | 6 | 12 | 6 m/s | 34 |

`--traffic` is `morning` (mostly up from the lobby), `evening` (mostly down to it), `lunch` (both, in
small groups), `crowds` (up to 20 people at once) or `quiet` (a tenth of the rate, mostly between
floors).

| `--fault` | The bug that it switches on in the old dispatcher |
|-|-|
| last-tie | An exact tie goes to the last car. |
| load-blind | A tie on cost ignores the cars' loads. |
| overfill | A full car is thought to have one more seat. |
| beeline | A busy car is priced as if it could turn round at once. |
| short-mask | Stops above floor 15 are forgotten, which only matters in a tall building, such as the tower. |
| deaf-top | A call from the top floor is never answered. |
| zone-blind | A car is thought to serve any destination, which only matters if some car skips a floor. |

A second `--fault`, even the same one, is refused with exit code 2.

## How far to trust it
Nothing is proved about the Rust, and the proofs suppose that calls to it return. They don't rule
out a panic, in either language. Below, a tick is a tenth of a second, and a booking is a seat
that's taken from when a car is sent for somebody until they get off.

**Proved,** of the new dispatcher and simulator, in any building:
- The dispatcher is told each car's heading, load and stops, and the floor that it's at or aiming
  for. That a moving car aims for the next floor at which it can stop is only tested.
- Each cost is the policy's. Of the cars that can take the trip and have room, the dispatcher sends
  the cheapest, and breaks ties as above. It holds a call only when there's no such car.
- No car is sent for a trip unless it's in service and serves both floors.
- At every tick, a car that's out of service is empty and at rest on its starting floor.
- No car has more bookings than its own seats, or aims for a floor that isn't there.
- A car never chooses to rest while it has a booking, or to pass a stop at which somebody is due.
- A car may go away from a passenger, but only to finish its sweep. Counted along a full sweep of
  the shaft, each move or turn brings it closer to each of its passengers' next stops, and a new
  booking never sets them back.
- People only get on or off a car that's at rest and level with their floor.
- Every run ends, though one of the checks below may be what ends it. That ordinary runs aren't
  stopped is only tested. In a run that isn't stopped:
  - Everybody is sent one car, gets on it and gets off it.
  - Calls are answered in order, and never before they're made.
  - Once a call is first in the queue, a car is sent within the journey limit (below) and two ticks.
    The time that it takes to become first has no fixed limit.

**Proved,** of the comparison:
- Both simulators are run on the same building and passengers, and the old one is given the fault.
  Their logs are said to agree only if all their assignments and rides match. A reported
  disagreement is in both logs, and is the first. That the Rust's log is handed on unchanged is only
  tested.
- A shrunken case was run through both simulators and seen to disagree. It was also run without each
  passenger in turn, and seen to agree. That's the case that's told and saved. That a later replay
  gives the same answer depends on the Rust, and is only tested, as is that shrinking ends.
- Every passenger who is generated, or left after shrinking, has a car in service that serves both
  of their floors. Shrinking leaves the building, the cars that are out and the fault as they are.
- The exit code is never 0 after a disagreement, never 1 without a story, and neither if a
  comparison was stopped or its output couldn't be written. Every story is made from a real
  comparison of the passengers in it, but its wording, and that it's printed, are only tested.
- No output waits in a buffer. Unless a write has failed, something is written after each run, before
  shrinking or the next run begins. That it's the run's own line is only tested.
- If cars that are out leave a trip with no car, `compare` makes a warning before its first run. Its
  counts and floors, and that it reaches the output, just once and only then, are only tested.

**Checked on every run,** which stops with exit code 3 otherwise:
- At each step, both simulators' cars are inside their shafts and their limits of speed and
  acceleration. The check is proved to pass just the safe steps. That the Rust shows it every one
  of the old simulator's steps is only tested.
- In the new simulator, a passenger arrives within the journey limit of their car being sent. That's
  meant to be the time of the slowest possible journey, but its formula is only tested.
- In the old simulator, while any car is busy, somebody gets off a car at least that often. A bug
  that loops inside a single tick of the Rust would still hang the program.
- Until they disagree, both dispatchers are shown exactly the same cars.
- A shrunken case still disagrees when it's run once more, just before it's told.

A case file is also read back and compared before it's saved, and a difference is a panic.

**Only tested:**
- That the dispatchers agree, with ties and full cars: in every built-in building and pattern, in
  generated small buildings with zones and cars out of service, and at the limits of a description.
- That the old simulator never sends or moves a car that's out of service, whatever the fault.
- That a seed gives the same passengers with a car out, if the other cars serve its trips.
- That every fault is caught, and that its saved case disagrees when it's replayed and agrees without
  any one passenger.
- That the building, the cars that are out, the fault, the seeds and the passengers are those that
  the options or the file ask for, that each car starts on its own floor, and that a bad description
  or list, or a second `--fault`, is refused.
- That a case is still saved when the output can't be written.
- That a held call is tried again as soon as anybody gets off a car.
- The waits that are printed, and the counts of tied, full and held calls. The last two are compared
  with a plain model in generated small buildings.
- How long doors and flights take, the traffic, the case files' format and line endings, the story,
  and all of the Rust.
