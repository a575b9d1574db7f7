import io
import ./building { Floor, Site }
import ./helpers { annex_lines, passengers_of, whole_story }
import ./main { liftdiff }
import ./old_simulator { Fault }

with main

fn story_of(fault: Fault, trips: [(Size, Floor, Floor)]) -> Text {
  scenario = Scenario { building: Site.flats.building(), fault, passengers: passengers_of(trips) }
  runs = comparison.compare(scenario)
  tell(scenario, runs, runs.disagreement else panic("they agreed"))
}

test "a story shows the shared past, both choices and both futures" {
  expect story_of(:beeline, [(0, 0, 2), (5, 0, 2)]) == """
    Building: flats, floors 0 to 5, 2 cars for 4 people each, all starting at floor 0
    Fault in the old dispatcher: beeline (a busy car is priced as if it could turn round at once)

    Passengers:
      who  calls at  floors  old wait  new wait
      Ann    0:00.0  0 to 2     0.0 s     0.0 s
      Bo     0:05.0  0 to 2    17.7 s     0.0 s

    At first, both runs are the same:
      0:00.0  car A is sent for Ann
      0:00.0  Ann gets on car A at floor 0

    At 0:05.0 they disagree about Bo, who is going from floor 0 to floor 2:
      car  where              load    stops  old cost  new cost
      A    floor 1, going up  1 of 4  2            17        21  <- old
      B    floor 0, idle      0 of 4  -            20        20  <- new
      The old one sends car A, and the new one sends car B.
      The old one prices car A at 17, and the new one at 21.

    From then on:
              with the old dispatcher        with the new dispatcher
      0:05.0  car A is sent for Bo           car B is sent for Bo
      0:05.0                                 Bo gets on car B at floor 0
      0:11.3  Ann gets off car A at floor 2  Ann gets off car A at floor 2
      0:16.3                                 Bo gets off car B at floor 2
      0:22.7  Bo gets on car A at floor 0
      0:34.0  Bo gets off car A at floor 2
    """
}

test "a passenger whom the old dispatcher strands is said to wait forever" {
  story = story_of(:deaf_top, [(0, 5, 0)])
  expect story.contains("Ann    0:00.0  5 to 0   forever    15.8 s")
  expect story.contains("The old one holds the call, and the new one sends car A.")
  expect not story.contains("At first")
}

test "those behind a call that's never answered wait forever too" {
  io.save("top.txt", "building hospital\nfault deaf-top\n20 3 0\n0 0 2\n4 7 1\n")
  expect liftdiff("replay top.txt") == 1
  expect Stdout.out.contains("Cy     0:20.0  3 to 0   forever")
  expect Stdout.out
    == "top.txt: they disagree at 0:04.0, on call 2 of 3\n\n" + whole_story("never_answered")
}

test "a tie between a busy car and an idle one is given as the reason" {
  io.save("load.txt", "building flats\n10 0 4\n10 0 5\nfault load-blind\n")
  expect liftdiff("replay load.txt") == 1
  expect Stdout.out.contains("they break the tie differently")
  expect Stdout.out
    == "load.txt: they disagree at 0:10.0, on call 2 of 2\n\n" + whole_story("tie_on_cost")
}

test "a car that the old one overprices isn't given as the only reason that it was sent" {
  passengers = passengers_of([(0, 0, 16), (0, 16, 17), (13, 16, 17)])
  scenario = Scenario { building: Site.tower.building(), fault: :short_mask, passengers }
  runs = comparison.compare(scenario)
  story = tell(scenario, runs, runs.disagreement else panic("they agreed"))
  expect story.contains("The old one sends car A, and the new one sends car B.")
  expect story.contains("The old one prices car A at 20, and the new one at 15.")
  expect story.contains("The old one prices car B at 20, and the new one at 10.")
}

test "a story lists the cars, and a zone-blind car makes the trip" {
  io.save("annex.txt", annex_lines + "fault zone-blind\n0 0 7\n4 8 0\n")
  expect liftdiff("replay annex.txt") == 1
  expect Stdout.out.contains("car A holds 8, starts at floor 0 and serves 0-5\n")
  expect Stdout.out.contains("Ann gets off car A at floor 7")
  expect Stdout.out
    == "annex.txt: they disagree at 0:00.0, on call 1 of 2\n\n" + whole_story("zone_blind")
}

test "a call is held while its own car is full, though another has room" {
  mews = """
    building mews
    fault overfill
    top 4
    height 3
    speed 1
    acceleration 0.5
    doors 2
    rush 4
    car 4 1 1,0
    car 1 0 4,0,2-3,3
    0 0 4
    0 1 0
    1 2 0
    2 0 1

    """

  io.save("mews.txt", mews)
  expect liftdiff("replay mews.txt") == 1
  expect Stdout.out.contains("The old one sends car B, and the new one holds the call.")
  expect Stdout.out
    == "mews.txt: they disagree at 0:01.0, on call 3 of 4\n\n" + whole_story("own_car_full")
}

test "a story says which car is out of service, and on which floor it stands" {
  lines = """
    building annex
    out-of-service A
    top 9
    height 3.5
    speed 2.5
    acceleration 1
    doors 3
    rush 24
    car 8 3 0-5
    car 8 0 0-5
    car 12 9 0,6-9
    fault zone-blind
    0 0 7
    1 3 0

    """

  io.save("annex.txt", lines)
  expect liftdiff("replay annex.txt") == 1
  expect Stdout.out.contains("Out of service: A\n")
  expect Stdout.out.contains("A    floor 3, out of service")
  expect Stdout.out
    == "annex.txt: they disagree at 0:00.0, on call 1 of 2\n\n" + whole_story("car_out_upstairs")
}

test "a call is held, or a full car overfilled, while a car that's out stands empty" {
  io.save("flats.txt", "building flats\nfault overfill\nout-of-service A\n" + "0 0 1\n".repeat(5))
  expect liftdiff("replay flats.txt") == 1
  expect Stdout.out.contains("A    floor 0, out of service  0 of 4")
  expect Stdout.out.contains("The old one sends car B, and the new one holds the call.")
  expect Stdout.out
    == "flats.txt: they disagree at 0:00.0, on call 5 of 5\n\n" + whole_story("last_car_full")
}

fn reason_for(old_costs: [Int?], old_car: Size?, new_costs: [Int?], new_car: Size?) -> Text {
  old_answer = Answer { costs: old_costs, car: old_car }
  new_answer = Answer { costs: new_costs, car: new_car }
  found = Disagreement { at: 0, tick: 0, passenger: 0, cars: [], old_answer, new_answer }
  reasons(found).join(" ")
}

test reason_for {
  [15, 20], 0, [none, 20], 1       => "Only the old one thinks that car A can take the call."
  [none, none], none, [30, 20], 1  => "Only the new one thinks that car B can take the call."
  [20, 25], 0, [20, 15], 1         => "The old one prices car B at 25, and the new one at 15."
  [20, 20], 1, [20, 20], 0         => "Both find that these two cars cost the same, but they break the tie differently."
  [20, 25], 1, [20, 25], 0         => "The old one doesn't send the cheapest car, even by its own costs."
  [20, 25, 30], 1, [20, 25, 35], 0 => "The old one doesn't send the cheapest car, even by its own costs."
}

// Few enough that ties are common.
type Points = Int where 1 <= it <= 4
type Prices = List<(Points?, Points?)> where it.size <= 4

fn cheapest(costs: [Int?]) -> Size? {
  lowest = try costs.filter_map(cost => cost).min()
  costs.find(lowest)
}

test "the reason names every price that it takes to change the old one's mind" (prices: Prices) {
  old_costs: List<Int?> = prices.map(((old_cost, _)) => old_cost)
  new_costs: List<Int?> = prices.map(((_, new_cost)) => new_cost)
  (old_car, new_car) = (cheapest(old_costs), cheapest(new_costs))
  if old_car == new_car { return }

  // An engineer corrects just the prices that she's told of, and asks again about the two cars.
  told = reason_for(old_costs, old_car, new_costs, new_car)
  var corrected = List<Int?>.filled(prices.size, none)
  for car in [old_car, new_car].filter_map(car => car) {
    corrected[car] = if told.contains("car {car_letter(car)}") {
      new_costs[car]
    } else {
      old_costs[car]
    }
  }

  expect cheapest(corrected) == new_car
}
