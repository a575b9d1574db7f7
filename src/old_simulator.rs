//! The Rust side of old_simulator.stet. It converts between the two programs' types, and
//! gathers the cars' steps into batches.

mod stet;
use legacy::dispatch::{self, Call, Dispatcher, Duty};
use legacy::motion::{Drive, Motion};
use legacy::simulator;
use stet::{
    Answer, Building, CarPlan, Direction, Event, Fault, Passenger, Status, Step, Stopped, What,
};

const TICKS_PER_SECOND: i64 = 10;
const STEPS_PER_BATCH: usize = 1024;

pub fn run(
    building: &Building,
    passengers: &[Passenger],
    fault: Option<Fault>,
    watch: impl Fn(&[Step]) -> Result<(), Stopped>,
) -> Vec<Event> {
    let old_building = simulator::Building {
        floor_height: building.floor_height,
        starting_floors: building.cars.iter().map(|car| car.start).collect(),
        door_ticks: building.door_ticks,
        drive: Drive { max_speed: building.max_speed, acceleration: building.acceleration },
    };
    let fault = fault.map(|fault| old_fault(fault, building));
    let dispatcher = Dispatcher { duties: building.cars.iter().map(old_duty).collect(), fault };
    let passengers: Vec<_> = passengers.iter().map(old_passenger).collect();

    let mut steps = Vec::with_capacity(STEPS_PER_BATCH);
    let gather = |tick, car, Motion { height, speed, .. }, delivered| {
        steps.push(Step { tick: tick as usize, car, height, speed, delivered });
        if steps.len() == STEPS_PER_BATCH {
            watch(&steps)?;
            steps.clear();
        }
        Ok(())
    };
    let outcome = simulator::run(&old_building, &dispatcher, &passengers, gather);

    // Once `watch` has stopped the run, the call fails, and what's returned here is dropped.
    let log = outcome.and_then(|log| watch(&steps).map(|()| log)).unwrap_or_default();
    log.into_iter().map(new_event).collect()
}

fn old_duty(car: &CarPlan) -> Duty {
    let floors = car.floors.iter().fold(0, |floors, &floor| floors | dispatch::bit(floor));
    Duty { seats: car.seats, floors, in_service: car.is_in_service }
}

fn old_fault(fault: Fault, building: &Building) -> dispatch::Fault {
    match fault {
        Fault::LastTie => dispatch::Fault::LastTie,
        Fault::LoadBlind => dispatch::Fault::LoadBlind,
        Fault::Overfill => dispatch::Fault::Overfill,
        Fault::Beeline => dispatch::Fault::Beeline,
        Fault::ShortMask => dispatch::Fault::ShortMask,
        Fault::DeafTop => dispatch::Fault::Deaf { floor: building.top_floor },
        Fault::ZoneBlind => dispatch::Fault::ZoneBlind,
    }
}

fn old_passenger(passenger: &Passenger) -> simulator::Passenger {
    simulator::Passenger {
        tick: passenger.second as i64 * TICKS_PER_SECOND,
        call: Call { from: passenger.trip.from, to: passenger.trip.to },
    }
}

fn new_event(event: simulator::Event) -> Event {
    let what = match event.what {
        simulator::What::Decided(cars, answer) => What::Decided {
            cars: cars.iter().map(new_status).collect(),
            answer: Answer { costs: answer.costs, car: answer.car },
        },
        simulator::What::Boarded(car) => What::Boarded { car },
        simulator::What::Arrived(car) => What::Arrived { car },
    };
    Event { tick: event.tick as usize, passenger: event.passenger, what }
}

fn new_status(car: &dispatch::Status) -> Status {
    Status {
        floor: car.floor,
        heading: if car.heading == dispatch::UP { Direction::Up } else { Direction::Down },
        load: car.load as usize,
        stops: (0..64).filter(|&floor| car.stops & dispatch::bit(floor) != 0).collect(),
    }
}
