// Old simulators that go wrong in ways that no fault of the real one does.
import glue
import ./building { Building }
import ./old_simulator { Fault, OldSimulator, Step }
import ./passenger { Passenger }

pub type Quirk =
  | wears_off(faulty_runs: Size)  // It only has the fault that it's given for so many runs.
  | looks_ahead                   // It breaks a tie wrongly if somebody else is going to call.

// An old simulator that chooses for itself which fault each run has.
pub data Fickle { quirk: Quirk, runs: Size = 0 }

pub Fickle is OldSimulator {
  fn run(
    edit self,
    building: Building,
    passengers: [Passenger],
    fault: Fault?,
  ) -> OldSimulator.RunStep {
    @runs += 1
    chosen: Fault? = match @quirk {
      :wears_off(faulty_runs) => if @runs <= faulty_runs { fault } else { none }
      :looks_ahead => if passengers.size > 1 { :last_tie } else { none }
    }

    :ok(OldSimulator.run(building, passengers, chosen, _ => {}))
  }

  fn run_watch(self, take _call: glue.Paused) -> OldSimulator.RunStep { panic("it shows no steps") }
}

// What the cars do forever, once they've stopped delivering anybody.
pub type Stall = parked | rocking | parked_with_clock_stopped

// An old simulator that delivers the first few passengers properly, and then stalls.
pub data Stalling { delivers: Size, stall: Stall, last_steps: List<Step> = [], batches: Size = 0 }

pub Stalling is OldSimulator {
  fn run(
    edit self,
    building: Building,
    passengers: [Passenger],
    fault: Fault?,
  ) -> OldSimulator.RunStep {
    var shown = List.filled_by(building.cars.size, car => {
      Step { tick: 0, car, height: building.height_of(building.cars[car].start), speed: 0 }
    })

    _ = OldSimulator.run(
      building,
      passengers.first_items(@delivers),
      fault,
      steps => shown.extend(steps),
    )
    @last_steps = shown.last_items(building.cars.size)
    :watch(glue.Paused.made_up(), shown)
  }

  fn run_watch(edit self, take _call: glue.Paused) -> OldSimulator.RunStep {
    if @batches == 100 { panic("the stalled run was never stopped") }

    // A rocking car goes a millimeter toward the middle of its shaft, and back.
    var steps = List<Step>()
    for round in 0..200 {
      for Step { tick, car, height, .. } in @last_steps {
        sway = if @stall is not :rocking { 0 } else if height == 0 { 1 } else { -1 }
        (offset, speed) = if round % 2 == 0 { (sway, sway) } else { (0, -sway) }
        later = if @stall is :parked_with_clock_stopped { 0 } else { 200 * @batches + round + 1 }
        steps.push(Step { tick: tick + later, car, height: height + offset, speed })
      }
    }

    @batches += 1
    :watch(glue.Paused.made_up(), steps)
  }
}
