Building: flats, floors 0 to 5, 2 cars for 4 people each, all starting at floor 0
Out of service: A
Fault in the old dispatcher: overfill (a full car is thought to have one more seat)

Passengers:
  who  calls at  floors  old wait  new wait
  Ann    0:00.0  0 to 1     0.0 s     0.0 s
  Bo     0:00.0  0 to 1     0.0 s     0.0 s
  Cy     0:00.0  0 to 1     0.0 s     0.0 s
  Di     0:00.0  0 to 1     0.0 s     0.0 s
  Ed     0:00.0  0 to 1     0.0 s    17.1 s

At first, both runs are the same:
  0:00.0  car B is sent for Ann
  0:00.0  car B is sent for Bo
  0:00.0  car B is sent for Cy
  0:00.0  car B is sent for Di

At 0:00.0 they disagree about Ed, who is going from floor 0 to floor 1:
  car  where                    load    stops  old cost  new cost
  A    floor 0, out of service  0 of 4  -             -         -
  B    floor 0, going up        4 of 4  0, 1         10         -  <- old
  The old one sends car B, and the new one holds the call.
  Only the old one thinks that car B can take the call.

From then on:
          with the old dispatcher        with the new dispatcher
  0:00.0  car B is sent for Ed           Ed's call is held
  0:00.0  Ann gets on car B at floor 0   Ann gets on car B at floor 0
  0:00.0  Bo gets on car B at floor 0    Bo gets on car B at floor 0
  0:00.0  Cy gets on car B at floor 0    Cy gets on car B at floor 0
  0:00.0  Di gets on car B at floor 0    Di gets on car B at floor 0
  0:00.0  Ed gets on car B at floor 0
  0:08.5  Ann gets off car B at floor 1  Ann gets off car B at floor 1
  0:08.5  Bo gets off car B at floor 1   Bo gets off car B at floor 1
  0:08.5  Cy gets off car B at floor 1   Cy gets off car B at floor 1
  0:08.5  Di gets off car B at floor 1   Di gets off car B at floor 1
  0:08.5  Ed gets off car B at floor 1
  0:08.6                                 car B is sent for Ed
  0:17.1                                 Ed gets on car B at floor 0
  0:25.6                                 Ed gets off car B at floor 1
