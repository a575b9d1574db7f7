import ./building { CarPlan, Site }
import ./helpers { World, annex }
import ./passenger { is_runnable }

const office = Site.office.building()

test "traffic has the size asked for, in order, on real floors" (
  site: Site,
  pattern: Pattern,
  count: u8,
  seed: Int,
) {
  passengers = generate(site.building(), pattern, count, seed)
  expect passengers.size == count and is_runnable(site.building(), passengers)
}

test "any small building gets as many passengers as were asked for, and can serve them" (
  world: World,
  pattern: Pattern,
  count: u8,
  seed: Int,
) {
  passengers = generate(world.building(), pattern, count, seed)
  expect passengers.size == count and is_runnable(world.building(), passengers)
}

test "nobody is given a trip that only a car that's out of service serves" (
  world: World,
  out: u8,
  pattern: Pattern,
  count: u8,
  seed: Int,
) {
  (building, _) = world.with_outage(out)
  possible = if building.has_car_in_service() { count } else { 0 }
  passengers = generate(building, pattern, possible, seed)
  expect passengers.size == possible and is_runnable(building, passengers)
}

test "a seed gives the same passengers with a car out, if the others serve its trips" {
  var zoned = annex()
  zoned.cars.push(CarPlan { seats: 1, start: 7, floors: [0, 7] })
  (whole, out) = each((office, 1), (zoned, 2))
  var short = copy whole
  short.cars[out].is_in_service = false
  pattern = each(Pattern.all)
  expect generate(short, pattern, 200, 1) == generate(whole, pattern, 200, 1)
}

test "with the lobby's only car out, people still travel between the other floors" {
  cars: List<CarPlan> = [
    CarPlan { seats: 1, start: 0, floors: [0, 2], is_in_service: false },
    CarPlan { seats: 1, start: 2, floors: [2, 4] },
  ]

  passengers = generate(Building { ..annex(), cars }, each(Pattern.all), 200, 1)
  expect Set.of(passengers.map(one => "{one.trip.from}>{one.trip.to}")).keys().sorted().join(" ")
    == "2>4 4>2"
}

test "every trip that's served comes up, even one that's cut off from the lobby" {
  cars: List<CarPlan> = [
    CarPlan { seats: 1, start: 0, floors: [0, 2] },
    CarPlan { seats: 1, start: 2, floors: [2, 4] },
    CarPlan { seats: 1, start: 7, floors: [7, 8] },
  ]

  passengers = generate(Building { ..annex(), cars }, each(Pattern.all), 2000, 1)
  expect Set.of(passengers.map(one => "{one.trip.from}>{one.trip.to}")).keys().sorted().join(" ")
    == "0>2 2>0 2>4 4>2 7>8 8>7"
}

test "a seed repeats, and another seed differs" {
  expect generate(office, :lunch, 50, 1) == generate(office, :lunch, 50, 1)
  expect generate(office, :lunch, 50, 1) != generate(office, :lunch, 50, 2)
}

test "people go up in the morning and down in the evening" {
  building = each(office, annex())
  expect generate(building, :morning, 1000, 1).count(person => person.trip.from == 0) is 820..=900
  expect generate(building, :evening, 1000, 1).count(person => person.trip.to == 0) is 820..=900
}

test "people call at the pattern's rate, to within a tenth" {
  pattern = each(Pattern.all)
  expected_seconds = 10_000 * 60 * 100 / (24 * pattern.load)
  seconds = generate(each(office, annex()), pattern, 10_000, 1)[9999].second
  expect (seconds - expected_seconds).abs() < expected_seconds / 10
}
