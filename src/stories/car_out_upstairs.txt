Building: annex, floors 0 to 9
  car A holds 8, starts at floor 3 and serves 0-5
  car B holds 8, starts at floor 0 and serves 0-5
  car C holds 12, starts at floor 9 and serves 0,6-9
Out of service: A
Fault in the old dispatcher: zone-blind (a car is thought to serve any destination)

Passengers:
  who  calls at  floors  old wait  new wait
  Ann    0:00.0  0 to 7     0.0 s    15.2 s
  Bo     0:01.0  3 to 0    25.4 s     6.8 s

At 0:00.0 they disagree about Ann, who is going from floor 0 to floor 7:
  car  where                    load     stops  old cost  new cost
  A    floor 3, out of service  0 of 8   -             -         -
  B    floor 0, idle            0 of 8   -            20         -  <- old
  C    floor 9, idle            0 of 12  -            38        38  <- new
  The old one sends car B, and the new one sends car C.
  Only the old one thinks that car B can take the call.

From then on:
          with the old dispatcher        with the new dispatcher
  0:00.0  car B is sent for Ann          car C is sent for Ann
  0:00.0  Ann gets on car B at floor 0
  0:01.0  car B is sent for Bo           car B is sent for Bo
  0:07.8                                 Bo gets on car B at floor 3
  0:15.2                                 Ann gets on car C at floor 0
  0:15.3  Ann gets off car B at floor 7
  0:17.5                                 Bo gets off car B at floor 0
  0:26.4  Bo gets on car B at floor 3
  0:30.5                                 Ann gets off car C at floor 7
  0:36.1  Bo gets off car B at floor 0
