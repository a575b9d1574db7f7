Building: loft, floors 0 to 3
  car A holds 4, starts at floor 2 and serves 0-2
  car B holds 2, starts at floor 2 and serves 2-3
Fault in the old dispatcher: zone-blind (a car is thought to serve any destination)

Passengers:
  who  calls at  floors  old wait  new wait
  Ann    0:00.0  2 to 3     0.0 s     0.0 s

At 0:00.0 they disagree about Ann, who is going from floor 2 to floor 3:
  car  where          load    stops  old cost  new cost
  A    floor 2, idle  0 of 4  -            20         -  <- old
  B    floor 2, idle  0 of 2  -            20        20  <- new
  The old one sends car A, and the new one sends car B.
  Only the old one thinks that car A can take the call.

From then on:
          with the old dispatcher        with the new dispatcher
  0:00.0  car A is sent for Ann          car B is sent for Ann
  0:00.0  Ann gets on car A at floor 2   Ann gets on car B at floor 2
  0:07.0  Ann gets off car A at floor 3  Ann gets off car B at floor 3
