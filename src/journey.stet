// Reads a log as one passenger would. This is only for claims.
import ./event { Event }

pub type Stage = calling | sent_for | aboard | delivered | mishandled

// The car and the ticks are 0 until there's an event to set them.
pub spec data Journey { stage: Stage, car: Int = 0, sent_at: Int = 0, arrived_at: Int = 0 }

// How far a passenger has got by the end of the log.
pub spec fn journey(log: [Event], passenger: Int) -> Journey {
  last = log.last() else return Journey { stage: :calling }
  so_far = journey(log[..log.size - 1], passenger)
  if last.passenger == passenger { continued(so_far, last) } else { so_far }
}

// A call may be held. Then one car is sent, and they get on that car and off it, once each. Nothing
// makes up for any other event.
pub spec fn continued(so_far: Journey, event: Event) -> Journey {
  match (so_far.stage, event.what) {
    (:calling, :decided(_, answer)) => match answer.car {
      some(car) => Journey { stage: :sent_for, car, sent_at: event.tick }
      none => so_far
    }
    (:sent_for, :boarded(car)) if car == so_far.car => Journey { ..so_far, stage: :aboard }
    (:aboard, :arrived(car)) if car == so_far.car => Journey {
      ..so_far,
      stage: :delivered,
      arrived_at: event.tick,
    }
    else => Journey { ..so_far, stage: :mishandled }
  }
}

// A check on the two functions above: `delivered` means just what it seems to.
pub proof fn each_event_comes_once(log: [Event], passenger: Int) {
  spec stage = journey(log, passenger).stage
  spec sends = log.count(event => {
    event.passenger == passenger and event.what is :decided(_, answer) and answer.car is not none
  })

  spec gets_on = log.count(event => event.passenger == passenger and event.what is :boarded(_))
  spec gets_off = log.count(event => event.passenger == passenger and event.what is :arrived(_))
  claim match stage {
    :calling => sends == 0 and gets_on == 0 and gets_off == 0
    :sent_for => sends == 1 and gets_on == 0 and gets_off == 0
    :aboard => sends == 1 and gets_on == 1 and gets_off == 0
    :delivered => sends == 1 and gets_on == 1 and gets_off == 1
    :mishandled => true
  }
}
