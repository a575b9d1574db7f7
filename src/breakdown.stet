// Says why a check stopped a simulation.
import ./comparison { OutOfStep, Unrepeatable }
import ./old_simulator { Stalled, UnsafeStep }
import ./outcome { broke_down }
import ./simulator { Incident }
import ./wording { car_letter, clock, person }

// Runs some simulations, and turns whatever stops one into the command's Failure.
pub fn simulating<T>(
  label: Str,
  work: fn() -> T fails Incident | UnsafeStep | Stalled | OutOfStep | Unrepeatable,
) -> T {
  work() catch cause {
    message = match cause {
      Incident(incident) => describe(incident)
      UnsafeStep(step) =>
        "in the old simulator, " + describe(:unsafe_step(step.tick, step.car, step.hazard))
      Stalled(stall) => "in the old simulator, at {clock(stall.tick)}, the cars have stalled"
      OutOfStep(step) => "the simulators differ at event {step.at + 1}, but not over an assignment"
      Unrepeatable(_) => "the disagreement didn't come back when the same passengers were run again"
    }

    fail broke_down("{label}: {message}")
  }
}

fn describe(incident: Incident) -> Text {
  match incident {
    :unsafe_step(tick, car, hazard) => "at {clock(tick)}, car {car_letter(car)} {hazard.message}"
    :overdue(tick, car, passenger) =>
      "at {clock(tick)}, car {car_letter(car)} is overdue to deliver {person(passenger)}"
  }
}
