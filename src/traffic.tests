import ./building { Site }
import ./passenger { is_runnable }

const office = Site.office.building()

test "traffic has the size asked for, in order, on real floors" (
  site: Site,
  pattern: Pattern,
  count: u8,
  seed: Int,
) {
  passengers = generate(site.building(), pattern, count, seed)
  expect passengers.size == count and is_runnable(site.building(), passengers)
}

test "a seed repeats, and another seed differs" {
  expect generate(office, :lunch, 50, 1) == generate(office, :lunch, 50, 1)
  expect generate(office, :lunch, 50, 1) != generate(office, :lunch, 50, 2)
}

test "people go up in the morning and down in the evening" {
  expect generate(office, :morning, 1000, 1).count(person => person.trip.from == 0) is 820..=900
  expect generate(office, :evening, 1000, 1).count(person => person.trip.to == 0) is 820..=900
}

test "people call at the pattern's rate, to within a tenth" {
  pattern = each(Pattern.all)
  expected_seconds = 10_000 * 60 * 100 / (24 * pattern.load)
  seconds = generate(office, pattern, 10_000, 1)[9999].second
  expect (seconds - expected_seconds).abs() < expected_seconds / 10
}
