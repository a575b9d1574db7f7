import ./helpers { floors_from }

fn idle(floor: Floor) -> Status { Status { floor, heading: :up, load: 0, stops: [] } }

fn busy(floor: Floor, heading: Direction, load: Size, stops: [Floor]) -> Status {
  Status { floor, heading, load, stops }
}

test floors_away {
  idle(9), Trip { from: 4, to: 5 }                   => 5
  busy(4, :up, 2, [1, 9]), Trip { from: 4, to: 5 }   => 0
  busy(4, :up, 2, [1, 9]), Trip { from: 6, to: 7 }   => 2
  busy(4, :up, 2, [1, 9]), Trip { from: 6, to: 0 }   => 8  // 5 + 3
  busy(4, :up, 2, [1, 9]), Trip { from: 11, to: 0 }  => 7
  busy(4, :up, 2, [1, 9]), Trip { from: 3, to: 7 }   => 15  // 5 + 8 + 2
  busy(4, :down, 2, [1, 9]), Trip { from: 2, to: 0 } => 2
  busy(4, :down, 2, [1, 9]), Trip { from: 2, to: 3 } => 4   // 3 + 1
  busy(4, :down, 2, [1, 9]), Trip { from: 5, to: 0 } => 15  // 3 + 8 + 4
}

fn eight_seaters(count: Size) -> List<CarPlan> {
  List.filled(count, CarPlan { seats: 8, start: 0, floors: floors_from(0, 11) })
}

const lobby_to_five = Trip { from: 0, to: 5 }

test "a shared stop is cheaper than a new one" {
  expect assign([idle(0), busy(0, :up, 1, [5])], eight_seaters(2), lobby_to_five)
    == Answer { costs: [20, 15], car: 1 }
}

test "a tie goes to the lighter load, and then to the first car" {
  expect assign([busy(0, :up, 1, [0, 3]), idle(0), idle(0)], eight_seaters(3), lobby_to_five)
    == Answer { costs: [20, 20, 20], car: 1 }
}

test "a full car is passed over, however near it is" {
  expect assign([busy(0, :up, 8, [5]), idle(11)], eight_seaters(2), lobby_to_five)
    == Answer { costs: [none, 42], car: 1 }
}

test "a call is held when every car is full" {
  expect assign([busy(0, :up, 8, [5])], eight_seaters(1), lobby_to_five)
    == Answer { costs: [none], car: none }
}

test "a car is full by its own seats" {
  var plans = eight_seaters(2)
  plans[0].seats = 2
  expect assign([busy(0, :up, 2, [5]), busy(0, :up, 7, [5])], plans, lobby_to_five)
    == Answer { costs: [none, 15], car: 1 }
}

test "a car that lacks either floor is passed over, even if that holds the call" {
  var plans = eight_seaters(2)
  plans[0] = CarPlan { seats: 8, start: 1, floors: each([0, 1], [1, 5]) }
  expect assign([idle(1), idle(11)], plans, lobby_to_five) == Answer { costs: [none, 42], car: 1 }
  expect assign([idle(1), busy(0, :up, 8, [5])], plans, lobby_to_five)
    == Answer { costs: [none, none], car: none }
}

test "a car that's out of service is passed over, even if that holds the call" {
  var plans = eight_seaters(2)
  plans[0].is_in_service = false
  expect assign([idle(0), idle(11)], plans, lobby_to_five) == Answer { costs: [none, 42], car: 1 }
  expect assign([idle(0), busy(0, :up, 8, [5])], plans, lobby_to_five)
    == Answer { costs: [none, none], car: none }
}

test "a cost counts the floors that a car passes without serving them" {
  express = CarPlan { seats: 8, start: 11, floors: [0, 5, 11] }
  expect assign([idle(11)], [express], lobby_to_five).costs == [42]
}
