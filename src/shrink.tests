import ./helpers { passengers_of }

fn calls_at(seconds: [Size]) -> List<Passenger> { passengers_of(seconds.map(s => (s, 0, 1))) }

test "a few passengers are found among a thousand, in few tries" {
  var tries = 0
  small = shrink(calls_at(List.filled_by(1000, second => second)), passengers => {
    tries += 1
    [17, 500, 998].all(second => passengers.any(passenger => passenger.second == second))
  })

  expect small == calls_at([17, 500, 998]) and tries < 100
}

test "a passenger is tried again once an earlier one has gone" {
  failing = [calls_at([1, 2, 3]), calls_at([2, 3]), calls_at([2])]
  expect shrink(failing[0], passengers => failing.any(one => one == passengers)) == calls_at([2])
}
