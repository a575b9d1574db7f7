Building: flats, floors 0 to 5, 2 cars for 4 people each, all starting at floor 0
Fault in the old dispatcher: load-blind (a tie on cost ignores the cars' loads)

Passengers:
  who  calls at  floors  old wait  new wait
  Ann    0:10.0  0 to 4     0.0 s     0.0 s
  Bo     0:10.0  0 to 5     0.0 s     0.0 s

At first, both runs are the same:
  0:10.0  car A is sent for Ann

At 0:10.0 they disagree about Bo, who is going from floor 0 to floor 5:
  car  where              load    stops  old cost  new cost
  A    floor 0, going up  1 of 4  0, 4         20        20  <- old
  B    floor 0, idle      0 of 4  -            20        20  <- new
  The old one sends car A, and the new one sends car B.
  Both find that these two cars cost the same, but they break the tie differently.

From then on:
          with the old dispatcher        with the new dispatcher
  0:10.0  car A is sent for Bo           car B is sent for Bo
  0:10.0  Ann gets on car A at floor 0   Ann gets on car A at floor 0
  0:10.0  Bo gets on car A at floor 0    Bo gets on car B at floor 0
  0:26.9  Ann gets off car A at floor 4  Ann gets off car A at floor 4
  0:29.7                                 Bo gets off car B at floor 5
  0:35.4  Bo gets off car A at floor 5
