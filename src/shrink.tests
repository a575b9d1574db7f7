import ./building { Site }
import ./helpers { annex, passengers_of }

const tower = Site.tower.building()

fn calls_at(seconds: [Size]) -> List<Passenger> { passengers_of(seconds.map(s => (s, 0, 1))) }

test "a few passengers are found among a thousand, in few tries" {
  var tries = 0
  small = shrink(tower, calls_at(List.filled_by(1000, second => second)), passengers => {
    tries += 1
    [17, 500, 998].all(second => passengers.any(passenger => passenger.second == second))
  }) else panic("they agreed")

  expect small == calls_at([17, 500, 998])
  expect tries < 100 + simplification.list_for(small).size
}

test "passengers who don't disagree aren't returned as a case" {
  expect shrink(tower, calls_at(each([], [1], [1, 2, 3])), _ => false) is none
}

test "a passenger is tried again once an earlier one has gone" {
  failing = [calls_at([1, 2, 3]), calls_at([2, 3]), calls_at([2])]
  expect shrink(tower, failing[0], passengers => failing.any(one => one == passengers))
    == calls_at([2])
}

test "times and floors are brought down as far as the test allows" {
  small = shrink(tower, passengers_of([(400, 9, 20), (1000, 17, 6)]), passengers => {
    [first, second] = passengers else return false
    second.second - first.second >= 7 and second.trip.from >= second.trip.to + 3
  })

  expect small == passengers_of([(0, 0, 1), (7, 3, 0)])
}

test "a passenger who is needless only after a trip is simplified is removed" {
  small = shrink(tower, passengers_of([(0, 0, 9), (0, 0, 9)]), passengers => {
    passengers.size == 2 or passengers == passengers_of([(0, 0, 1)])
  })

  expect small == passengers_of([(0, 0, 1)])
}

test "a trip is only brought down to floors that one car serves" {
  small = shrink(annex(), passengers_of([(0, 9, 8)]), passengers => {
    passengers.any(one => one.trip.from > 0 and one.trip.to > 5)
  })

  expect small == passengers_of([(0, 6, 7)])
}
