# liftdiff
liftdiff is for an engineer who is replacing an elevator dispatcher, which is the code that chooses
a car for each call. It runs the old dispatcher and the new one on the same passengers. If they ever
send different cars, it shrinks the traffic to a few passengers who still show the disagreement, and
tells their story on a timeline.

The old simulator and its dispatcher are written in Rust, in legacy/. The new ones are written in
Stet, in src/, and still call the Rust motion model to move the cars.

## A first run
Building needs cargo, but no crates. The command below writes out/liftdiff and out/liftdiff.foreign,
which have to stay in the same folder.

    $ stet release -o out/liftdiff

`compare` makes up some passengers and runs both dispatchers on them. Unless you say otherwise, it
uses 200 passengers in the morning rush of an office building with four cars.

    $ out/liftdiff compare
    office, morning, seed 1: they agree on 200 calls (16 tied, 34 with a car full, 0 held); longest wait 47.1 s

The figures in parentheses count the calls that were hard to decide. A call is *tied* if two cars
were equally good, and *held* if no car could be sent at once. [How a car is
chosen](#how-a-car-is-chosen) has the details.

The two dispatchers are meant to agree. To see what a disagreement looks like, switch on a *fault*,
which is a bug that was planted in the old dispatcher on purpose.

    $ out/liftdiff compare --fault beeline --save case.txt
    office, morning, seed 1: they disagree at 0:19.0, on call 5 of 200
    Shrunk to 2 passengers.

    Building: office, floors 0 to 11, 4 cars for 8 people each, all starting at floor 0
    Fault in the old dispatcher: beeline (a busy car is priced as if it could turn round at once)

    Passengers:
      who  calls at  floors  old wait  new wait
      Ann    0:00.0  3 to 0     6.8 s     6.8 s
      Bo     0:01.0  0 to 3    15.7 s     0.0 s

    At first, both runs are the same:
      0:00.0  car A is sent for Ann

    At 0:01.0 they disagree about Bo, who is going from floor 0 to floor 3:
      car  where              load    stops  old cost  new cost
      A    floor 1, going up  1 of 8  0, 3         12        20  <- old
      B    floor 0, idle      0 of 8  -            20        20  <- new
      C    floor 0, idle      0 of 8  -            20        20
      D    floor 0, idle      0 of 8  -            20        20
      The old one sends car A, and the new one sends car B.
      The old one prices car A at 12, and the new one at 20.

    From then on:
              with the old dispatcher        with the new dispatcher
      0:01.0  car A is sent for Bo           car B is sent for Bo
      0:01.0                                 Bo gets on car B at floor 0
      0:06.8  Ann gets on car A at floor 3   Ann gets on car A at floor 3
      0:10.7                                 Bo gets off car B at floor 3
      0:16.5  Ann gets off car A at floor 0  Ann gets off car A at floor 0
      0:16.7  Bo gets on car A at floor 0
      0:26.4  Bo gets off car A at floor 3

Each dispatcher gives every car a cost, and sends the cheapest. Here the old one prices car A too
low, so Bo waits for it while three cars stand idle in the lobby.

`--save` wrote the two passengers to a *case file*. If you run it with
`out/liftdiff replay case.txt`, you get the same story. If you first delete either passenger's line,
or the fault's, the dispatchers agree.

    $ cat case.txt
    building office
    fault beeline
    # second, from floor, to floor
    0 3 0
    1 0 3

## Commands
| Command | What it does |
|-|-|
| `compare` | It generates traffic, and shrinks the first disagreement that it finds. |
| `replay FILE` | It runs a case file exactly as it is, and tells the story of any disagreement. |
| `shrink FILE` | It runs a case file, such as traffic that you recorded, and shrinks any disagreement. |

`compare` and `shrink` take `--save FILE`, to write the shrunken case. Shrinking removes passengers
and simplifies their trips, and leaves the building, its cars and the fault as they are.

`compare` also takes `--passengers N`, `--seed N` to choose other passengers, `--runs N` to try
several seeds, and the options below.

### Buildings
`--building` chooses one of four built-in buildings. Their cars all start at floor 0, which is the
lobby, and *serve* every floor, which means that they stop there.

| `--building` | Floors | Cars | People in a car | Speed | Calls a minute in a rush |
|-|-|-|-|-|-|
| flats | 0 to 5 | 2 | 4 | 1 m/s | 8 |
| hospital | 0 to 7 | 3 | 2 | 1.6 m/s | 5 |
| office | 0 to 11 | 4 | 8 | 2.5 m/s | 24 |
| tower | 0 to 29 | 6 | 12 | 6 m/s | 34 |

`--building-file FILE` uses a building of your own, and generates traffic among the trips that some
car serves. FILE is a [case file](#case-files) that only describes a building, or names a built-in
one. It can't have a fault, passengers or an `out-of-service` line. You can't give `--building` too,
or `--save` over FILE.

### Traffic
`--traffic` is `morning` (mostly up from the lobby), `evening` (mostly down to it), `lunch` (both,
in small groups), `crowds` (up to 20 people at once) or `quiet` (a tenth of the rate, mostly between
floors).

### Faults
`--fault` switches on one of these. A second `--fault`, even the same one, is refused.

| `--fault` | The bug that it switches on in the old dispatcher |
|-|-|
| last-tie | An exact tie goes to the last car. |
| load-blind | A tie on cost ignores the cars' loads. |
| overfill | A full car is thought to have one more seat. |
| beeline | A busy car is priced as if it could turn round at once. |
| short-mask | Stops above floor 15 are forgotten, which only matters in a tall building, such as the tower. |
| deaf-top | A call from the top floor is never answered. |
| zone-blind | A car is thought to serve any destination, which only matters if some car skips a floor. |

### Cars out of service
`--out-of-service B,D` takes those cars out for the whole run, in any building. The list has the
same form as in a [case file](#case-files).

A car that's out keeps its letter and stays at its starting floor. A story says that it's out, and
shows its cost as `-`. It takes nobody, and nobody may be left waiting forever, so the traffic may
have to change:
- If the other cars still serve every trip, as in a built-in building, a seed gives the same
  passengers as with no car out, and you can compare the waits.
- If some trip has lost all of its cars, `compare` generates traffic among the trips that are left,
  at the same rate. Those are different passengers, so it begins with a warning:

      Warning: 20 of 50 trips have no car in service, so nobody makes them and the waits aren't comparable.
      Floors with no car in service: 6-9

  That counts only the trips and floors that some car serves when none is out, and each direction is
  a trip. The second line is left out if it has no floors to list.
- Taking out every car is refused, unless there are no passengers.

### Exit codes
| Code | Meaning |
|-|-|
| 0 | The dispatchers agree. |
| 1 | They disagree. |
| 2 | An option or a file was refused, or the output or the saved case couldn't be written. |
| 3 | One of the [checks on every run](#checked-on-every-run) stopped a simulation. |
| 101 | The program panicked, which means that it has a bug, perhaps in the Rust. |
| 141 | The output went to a pipe whose reader had left, as with `head`. |

Each run's line is written as soon as the run ends, even to a file or a pipe, so you keep it if you
interrupt what follows.

## Case files
A case file holds all that it takes to repeat a run. This one has every kind of line:

    building annex     # a name for the building
    top 9              # the top floor, 1 to 63
    height 3.5         # of a floor, 2.00 to 10.00 m
    speed 2.5          # 0.10 to 10.00 m/s
    acceleration 1     # 0.1 to 2.0 m/s²
    doors 3            # how long the doors stay open, 0.1 to 60.0 s
    rush 24            # calls a minute in a rush, 1 to 1000
    car 8 0 0-5        # car A: its seats (1 to 100), starting floor and the floors that it serves
    car 8 0 0-5        # car B
    car 12 9 0,6-9     # car C
    out-of-service B
    fault zone-blind
    0 0 7              # a passenger who calls at second 0, to go from floor 0 to floor 7
    4 8 0

`#` starts a comment, and blank lines are ignored. A line may end in LF, CR LF or CR alone. A file
that breaks one of the rules below is refused, and the message gives the line or says what's
missing.

**The building** is named once, before any passenger. A built-in one needs only its name, as in
`building office`, and can't be described. Any other name is made of ASCII letters, digits and
hyphens. Capitals matter, so `Office` isn't built in.

**The description** of your own building is the lines from `top` to `car`.
- They follow `building` in any order. The first passenger ends the description, and so does a
  mistyped line. Anything that it lacks is reported there, or at the end of the file.
- Each is needed once, but there are 1 to 26 `car` lines, which are lettered in order.
- A figure may have as many decimals as its limits show above, counting trailing zeros. It has no
  sign, and a point in it needs a digit on each side.
- A car's floors are single floors and rising ranges, joined by commas with no spaces. `3-3` isn't a
  rising range.
- A car serves at least two floors, none above the top, and starts on one of them. Some car has to
  serve floor 0.

**A passenger** is three whole numbers: the second of the call, the floor to leave and the floor to
reach.
- Passengers may be in any order of time, up to second 10^15, so a Unix time will do. Those in the
  same second call in the order that they're listed.
- The two floors have to differ. Nobody changes cars, so one car that's in service has to serve
  both.

**`fault`** and **`out-of-service`** are optional. Each may be given once, anywhere in the file. The
cars that are out are capital letters in any order, joined by commas with no spaces. An empty list,
a repeated letter or a letter with no car is refused.

A saved case has the building's whole description, so it replays with no other file. It doesn't keep
your comments.

## How a car is chosen
Passengers key in their destination when they call. A car sweeps one way for as long as somebody
needs it further on, and stops only for people who are going its way. For each car that's in
service, serves both floors and has room, a call costs:

- 2 for each floor, served or not, that the car travels until it's at the caller's, going their way
- 5 for each floor that it already has to stop at
- 10 for each stop that the call adds

The floors are an estimate. It takes a car to its furthest stop before it turns, though the car
turns sooner if that stop is for somebody whom it has yet to fetch.

The cheapest car is sent. A tie goes to the lighter load, and then to the first letter. If every car
that could make the trip is full, the call is *held*, and later calls wait behind it even if their
own cars are free. It's tried again whenever anybody gets off any car.

A run that agrees counts its hard calls, each at most once in each figure. A car that's out of
service is never counted as tied or full.
- **Tied:** when its car was sent, another that could take it cost the same.
- **With a car full:** at some time that it was tried, a car in service that serves its trip was
  full. A call isn't tried while it waits behind another.
- **Held:** its car was sent later than the call was made, if only because it waited behind another.

## Time and memory
These figures are rough, and depend on the machine.

| Job | What it takes |
|-|-|
| Running 200 passengers in a built-in building | A few hundredths of a second |
| Running half a million in a built-in building | A minute or two, and about 3 GB |
| Running 20,000 with 26 cars of 100 seats and 64 floors | About five seconds and 1.8 GB |
| Running 200 at 0.1 m/s with 64 floors of 10 m | Up to half a minute |
| Shrinking 200 in a built-in building | From a few hundredths of a second to about twenty seconds |
| Shrinking `overfill` with 16 cars of 20 seats | About six seconds |
| Shrinking `overfill` with 26 cars of 100 seats, where it first showed on call 1,141 | It hadn't finished after a quarter of an hour. |

Every tenth of a second of every moving car is simulated, which is why slow cars in a tall shaft
take longer. Shrinking runs the case again for each thing that it tries. It shows no progress, and
saves nothing until it ends.

A `--save` into a missing folder is refused only after shrinking. The story isn't told then either,
so make the folder before you begin a long run.

## What is proved and what is only tested
`stet prove --thorough` checks the proofs, and `stet test --thorough --scripts` runs the tests.

Nothing is proved about the Rust, and the proofs suppose that calls to it return. They don't rule
out a panic, in either language.

Below, a *tick* is a tenth of a second. A *booking* is a seat that's taken from when a car is sent
for somebody until they get off. The *journey limit* is meant to be the time of the slowest journey
that's possible in the building, from the car being sent until the passenger gets off.

### Proved of the new dispatcher and simulator
These hold in any building.
- The dispatcher is told each car's heading, load and stops, and the floor that it's at or aiming
  for. That a moving car aims for the next floor at which it can stop is only tested.
- Each cost is the policy's. Of the cars that can take the trip and have room, the dispatcher sends
  the cheapest, and breaks ties as above. It holds a call only when there's no such car.
- No car is sent for a trip unless it's in service and serves both floors.
- At every tick, a car that's out of service is empty and at rest on its starting floor.
- No car has more bookings than its own seats, or aims for a floor that isn't there.
- A car never chooses to rest while it has a booking, or to pass a stop at which somebody is due.
- A car may go away from a passenger, but only to finish its sweep. Counted along a full sweep of
  the shaft, each move or turn brings it closer to each of its passengers' next stops, and a new
  booking never sets them back.
- People only get on or off a car that's at rest and level with their floor.
- Every run ends, though one of the checks below may be what ends it. That ordinary runs aren't
  stopped is only tested. In a run that isn't stopped:
  - Everybody is sent one car, gets on it and gets off it.
  - Calls are answered in order, and never before they're made.
  - Once a call is first in the queue, a car is sent within the journey limit and two ticks.
    The time that it takes to become first has no fixed limit.

### Proved of the comparison
- Both simulators are run on the same building and passengers, and the old one is given the fault.
  Their logs are said to agree only if all their assignments and rides match. A reported
  disagreement is in both logs, and is the first. That the Rust's log is handed on unchanged is only
  tested.
- A shrunken case was run through both simulators and seen to disagree. It was also run without each
  passenger in turn, and seen to agree. That's the case that's told and saved. That a later replay
  gives the same answer depends on the Rust, and is only tested, as is that shrinking ends.
- Every passenger who is generated, or left after shrinking, has a car in service that serves both
  of their floors. Shrinking leaves the building, the cars that are out and the fault as they are.
- The exit code is never 0 after a disagreement, never 1 without a story, and neither if a
  comparison was stopped or its output couldn't be written. Every story is made from a real
  comparison of the passengers in it, but its wording, and that it's printed, are only tested.
- No output waits in a buffer. Unless a write has failed, something is written after each run,
  before shrinking or the next run begins. That it's the run's own line is only tested.
- If cars that are out leave a trip with no car, `compare` makes a warning before its first run. Its
  counts and floors, and that it reaches the output, just once and only then, are only tested.

### Checked on every run
If one of these fails, the run stops with exit code 3.
- At each step, both simulators' cars are inside their shafts and their limits of speed and
  acceleration. The check is proved to pass just the safe steps. That the Rust shows it every one
  of the old simulator's steps is only tested.
- In the new simulator, a passenger arrives within the journey limit of their car being sent. The
  limit's formula is only tested.
- In the old simulator, while any car is busy, somebody gets off a car at least that often. A bug
  that loops inside a single tick of the Rust would still hang the program.
- Until they disagree, both dispatchers are shown exactly the same cars.
- A shrunken case still disagrees when it's run once more, just before it's told or saved.

A case file is also read back and compared before it's saved, and a difference is a panic.

### Only tested
Tests check these, and nothing proves them:
- That the dispatchers agree, with ties and full cars: in every built-in building and pattern, in
  generated small buildings whose cars skip floors or are out of service, and at the limits of a
  description.
- That the old simulator never sends or moves a car that's out of service, whatever the fault.
- That a seed gives the same passengers with a car out, if the other cars serve its trips.
- That every fault is caught, and that its saved case disagrees when it's replayed and agrees
  without any one passenger.
- That the building, the cars that are out, the fault, the seeds and the passengers are those that
  the options or the file ask for, that each car starts on its own floor, and that a bad description
  or list, or a second `--fault`, is refused.
- That a case is still saved when the output can't be written.
- That a held call is tried again as soon as anybody gets off a car.
- The waits that are printed, and the counts of tied, full and held calls. The last two are compared
  with a plain model in generated small buildings.
- How long doors and flights take, the traffic, the case files' format and line endings, the story,
  and all of the Rust.

## Finding your way in the code
SPEC.md is the owner's brief, and NOTES.md has the rules that must always hold. The tests of
src/x.stet are in src/x.tests, and the scripts in test/ run the built program.

| To change | Look in src/ at |
|-|-|
| What each command does, and how it ends | main, outcome |
| The options, and which are refused | command_line, input |
| The form of a case file, and the messages for its mistakes | case_file, description, mistake |
| Buildings, cars out of service and passengers | building, outage, passenger, traffic |
| The new dispatcher and simulator | dispatch, car, simulator, motion |
| The calls to the Rust | old_simulator, motion_model |
| Comparing and shrinking | comparison, shrink, simplification |
| What's printed | summary, story, breakdown, wording, output |
