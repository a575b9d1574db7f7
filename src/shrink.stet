// Cuts a list of passengers down to a small one that still shows a disagreement.
import ./building { Building }
import ./passenger { Passenger, can_all_travel }
import ./simplification

// Returns none if `passengers` themselves don't disagree.
pub fn shrink<E>(
  building: Building,
  passengers: [Passenger],
  disagrees: fn([Passenger]) -> Bool fails E,
) -> List<Passenger>? {
  // The result was seen to disagree, and was seen to agree without each one of its passengers.
  claim if succeeds and result is some(small) { replay(candidate: small) returned true }
  claim if succeeds and result is some(small) {
    every i in 0..small.size { replay(candidate: small.without(i)) returned false }
  }

  claim if succeeds and result is none { replay(candidate: passengers) returned false }

  // Shrinking never leaves anybody without a car to take them.
  claim if succeeds and result is some(small) and can_all_travel(building, passengers) {
    can_all_travel(building, small)
  }

  if not replay(passengers, disagrees) { return none }

  var best = copy passengers, length = passengers.size / 2
  while length > 1 {
    _ = remove_runs(edit best, length, disagrees)
    length = min(length, best.size) / 2
  }

  // Any change can make another passenger needless, so this goes on until nothing changes.
  loop {
    if remove_runs(edit best, 1, disagrees) { continue }
    if not simplify_trips(building, edit best, disagrees) { return best }
  }
}

// Tries each simplification in turn. Returns whether any was kept.
fn simplify_trips<E>(
  building: Building,
  edit best: List<Passenger>,
  disagrees: fn([Passenger]) -> Bool fails E,
) -> Bool {
  claim if succeeds {
    if result { replay(candidate: best) returned true } else { best == old best }
  }

  var has_changed = false
  for change in simplification.list_for(best) {
    candidate = change.apply(building, best) else continue
    if replay(candidate, disagrees) {
      best = candidate
      has_changed = true
    }
  }

  has_changed
}

// Tries removing each run of `length` passengers, from the last to the first. Returns whether any
// was removed.
fn remove_runs<E>(
  edit best: List<Passenger>,
  length: Size,
  disagrees: fn([Passenger]) -> Bool fails E,
) -> Bool {
  require length >= 1
  claim if succeeds {
    if result { replay(candidate: best) returned true } else { best == old best }
  }

  claim if succeeds and not result and length == 1 {
    every i in 0..best.size { replay(candidate: best.without(i)) returned false }
  }

  var end = best.size, has_changed = false
  while end > 0 {
    start = max(end - length, 0)
    candidate = without(best, start, end)
    if replay(candidate, disagrees) {
      best = candidate
      has_changed = true
    }

    end = start
  }

  has_changed
}

// Every try goes through here, so that the claims above can speak of what was tried. A claim can't
// call a `disagrees` that runs Rust, so it's `comparison.shrunken` that claims what this returns.
fn replay<E>(candidate: [Passenger], disagrees: fn([Passenger]) -> Bool fails E) -> Bool {
  disagrees(candidate)
}

fn without(passengers: [Passenger], start: Size, end: Size) -> List<Passenger> {
  require start <= end <= passengers.size
  claim result == passengers[..start] + passengers[end..]

  var rest = copy passengers
  rest.remove_range(start, end)
  rest
}
