Building: hospital, floors 0 to 7, 3 cars for 2 people each, all starting at floor 0
Fault in the old dispatcher: deaf-top (a call from the top floor is never answered)

Passengers:
  who  calls at  floors  old wait  new wait
  Ann    0:00.0  0 to 2     0.0 s     0.0 s
  Bo     0:04.0  7 to 1   forever    20.8 s
  Cy     0:20.0  3 to 0   forever    10.0 s

At first, both runs are the same:
  0:00.0  car A is sent for Ann
  0:00.0  Ann gets on car A at floor 0

At 0:04.0 they disagree about Bo, who is going from floor 7 to floor 1:
  car  where              load    stops  old cost  new cost
  A    floor 0, going up  1 of 2  2             -        39
  B    floor 0, idle      0 of 2  -             -        34  <- new
  C    floor 0, idle      0 of 2  -             -        34
  The old one holds the call, and the new one sends car B.
  Only the new one thinks that car B can take the call.

From then on:
          with the old dispatcher        with the new dispatcher
  0:04.0  Bo's call is held              car B is sent for Bo
  0:16.2  Ann gets off car A at floor 2  Ann gets off car A at floor 2
  0:16.3  Bo's call is held
  0:20.0                                 car A is sent for Cy
  0:24.8                                 Bo gets on car B at floor 7
  0:30.0                                 Cy gets on car A at floor 3
  0:48.7                                 Cy gets off car A at floor 0
  0:51.0                                 Bo gets off car B at floor 1
