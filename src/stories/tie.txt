Building: office, floors 0 to 11, 4 cars for 8 people each, all starting at floor 0
Fault in the old dispatcher: last-tie (an exact tie goes to the last car)

Passengers:
  who  calls at  floors  old wait  new wait
  Ann    0:00.0  0 to 1     0.0 s     0.0 s

At 0:00.0 they disagree about Ann, who is going from floor 0 to floor 1:
  car  where          load    stops  old cost  new cost
  A    floor 0, idle  0 of 8  -            20        20  <- new
  B    floor 0, idle  0 of 8  -            20        20
  C    floor 0, idle  0 of 8  -            20        20
  D    floor 0, idle  0 of 8  -            20        20  <- old
  The old one sends car D, and the new one sends car A.
  Both find that these two cars cost the same, but they break the tie differently.

From then on:
          with the old dispatcher        with the new dispatcher
  0:00.0  car D is sent for Ann          car A is sent for Ann
  0:00.0  Ann gets on car D at floor 0   Ann gets on car A at floor 0
  0:06.8  Ann gets off car D at floor 1  Ann gets off car A at floor 1
