Building: mews, floors 0 to 4
  car A holds 4, starts at floor 1 and serves 0-1
  car B holds 1, starts at floor 0 and serves 0,2-4
Fault in the old dispatcher: overfill (a full car is thought to have one more seat)

Passengers:
  who  calls at  floors  old wait  new wait
  Ann    0:00.0  0 to 4     0.0 s     0.0 s
  Bo     0:00.0  1 to 0     0.0 s     0.0 s
  Cy     0:01.0  2 to 0    25.0 s    25.0 s
  Di     0:02.0  0 to 1     5.2 s    14.1 s

At first, both runs are the same:
  0:00.0  car B is sent for Ann
  0:00.0  car A is sent for Bo
  0:00.0  Bo gets on car A at floor 1
  0:00.0  Ann gets on car B at floor 0

At 0:01.0 they disagree about Cy, who is going from floor 2 to floor 0:
  car  where                load    stops  old cost  new cost
  A    floor 1, going down  1 of 4  0             -         -
  B    floor 0, going up    1 of 1  4            37         -  <- old
  The old one sends car B, and the new one holds the call.
  Only the old one thinks that car B can take the call.

From then on:
          with the old dispatcher        with the new dispatcher
  0:01.0  car B is sent for Cy           Cy's call is held
  0:02.0  car A is sent for Di
  0:07.0  Bo gets off car A at floor 0   Bo gets off car A at floor 0
  0:07.1                                 Cy's call is held
  0:07.2  Di gets on car A at floor 0
  0:14.2  Di gets off car A at floor 1
  0:16.0  Ann gets off car B at floor 4  Ann gets off car B at floor 4
  0:16.1                                 car B is sent for Cy
  0:16.1                                 car A is sent for Di
  0:16.1                                 Di gets on car A at floor 0
  0:23.1                                 Di gets off car A at floor 1
  0:26.0  Cy gets on car B at floor 2    Cy gets on car B at floor 2
  0:36.0  Cy gets off car B at floor 0   Cy gets off car B at floor 0
