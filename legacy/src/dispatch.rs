//! The old dispatcher. It keeps a car's stops as a bit for each floor, and prices a call by walking
//! the car's route one floor at a time.

const FLOOR_COST: i64 = 2;
const BOOKED_STOP_COST: i64 = 5;
const NEW_STOP_COST: i64 = 10;

pub const UP: i64 = 1;
pub const DOWN: i64 = -1;

#[derive(Clone, Copy, Debug)]
pub struct Call {
    pub from: i64,
    pub to: i64,
}

impl Call {
    pub fn direction(&self) -> i64 {
        (self.to - self.from).signum()
    }
}

/// What the dispatcher is told about a car.
#[derive(Clone, Copy, Debug)]
pub struct Status {
    /// The floor that it stands at, or the next one that it can stop at.
    pub floor: i64,
    pub heading: i64,
    /// Its riders, and the people that it has been sent for.
    pub load: i64,
    /// Bit n is set if one of them gets on or off at floor n.
    pub stops: u64,
}

#[derive(Clone, Debug)]
pub struct Answer {
    /// Each car's cost, or None if it can't take the call.
    pub costs: Vec<Option<i64>>,
    /// None holds the call.
    pub car: Option<usize>,
}

/// A bug that can be switched on, to show that a comparison catches it.
#[derive(Clone, Copy, Debug, PartialEq)]
pub enum Fault {
    /// An exact tie goes to the last car.
    LastTie,
    /// A tie on cost ignores the cars' loads.
    LoadBlind,
    /// A full car is thought to have one more seat.
    Overfill,
    /// A busy car is priced as if it could turn round at once.
    Beeline,
    /// A car's stops are cut to 16 bits.
    ShortMask,
    /// A call from this floor is always held.
    Deaf { floor: i64 },
    /// A car is thought to serve any destination.
    ZoneBlind,
}

/// What a car may be asked to do.
#[derive(Clone, Copy, Debug)]
pub struct Duty {
    pub seats: i64,
    /// Bit n is set if it serves floor n.
    pub floors: u64,
    pub in_service: bool,
}

pub struct Dispatcher {
    /// One for each car.
    pub duties: Vec<Duty>,
    pub fault: Option<Fault>,
}

impl Dispatcher {
    /// The cheapest car with room wins. A tie goes to the lighter load, and then to the first car.
    pub fn assign(&self, cars: &[Status], call: Call) -> Answer {
        let costs: Vec<_> =
            cars.iter().enumerate().map(|(i, car)| self.cost(car, self.duties[i], call)).collect();
        let mut best: Option<(usize, (i64, i64))> = None;
        for (index, cost) in costs.iter().enumerate() {
            let Some(cost) = *cost else { continue };
            let rank = (cost, if self.has(Fault::LoadBlind) { 0 } else { cars[index].load });
            let wins_ties = self.has(Fault::LastTie);
            if best.is_none_or(|(_, rival)| rank < rival || (wins_ties && rank == rival)) {
                best = Some((index, rank));
            }
        }
        Answer { costs, car: best.map(|(index, _)| index) }
    }

    fn has(&self, fault: Fault) -> bool {
        self.fault == Some(fault)
    }

    fn cost(&self, car: &Status, duty: Duty, call: Call) -> Option<i64> {
        let needed = bit(call.from) | if self.has(Fault::ZoneBlind) { 0 } else { bit(call.to) };
        if !duty.in_service || duty.floors & needed != needed {
            return None;
        }
        let seats = duty.seats + i64::from(self.has(Fault::Overfill));
        if car.load >= seats || self.has(Fault::Deaf { floor: call.from }) {
            return None;
        }
        let mask = if self.has(Fault::ShortMask) { 0xffff } else { u64::MAX };
        let car = &Status { stops: car.stops & mask, ..*car };
        let is_free = car.load == 0 || self.has(Fault::Beeline);
        let floors = if is_free { (car.floor - call.from).abs() } else { walk(car, call) };
        let new_stops = (bit(call.from) | bit(call.to)) & !car.stops;
        Some(
            FLOOR_COST * floors
                + BOOKED_STOP_COST * i64::from(car.stops.count_ones())
                + NEW_STOP_COST * i64::from(new_stops.count_ones()),
        )
    }
}

pub fn bit(floor: i64) -> u64 {
    1 << floor
}

/// Counts the floors that a busy car travels until it's at the caller's floor, going their way.
fn walk(car: &Status, call: Call) -> i64 {
    let stops = car.stops | bit(call.from);
    let (mut floor, mut heading, mut floors) = (car.floor, car.heading, 0);
    while floor != call.from || heading != call.direction() {
        let ahead = if heading == UP { stops >> floor >> 1 } else { stops & (bit(floor) - 1) };
        if ahead == 0 {
            heading = -heading;
        } else {
            floor += heading;
            floors += 1;
        }
    }
    floors
}

#[cfg(test)]
mod tests {
    use super::*;

    fn dispatcher() -> Dispatcher {
        let duty = Duty { seats: 2, floors: u64::MAX, in_service: true };
        Dispatcher { duties: vec![duty; 3], fault: None }
    }

    fn car(floor: i64, heading: i64, load: i64, stops: &[i64]) -> Status {
        Status { floor, heading, load, stops: stops.iter().map(|&floor| bit(floor)).sum() }
    }

    #[test]
    fn a_busy_car_finishes_its_sweep_first() {
        let rising = car(4, UP, 1, &[9]);
        assert_eq!(walk(&rising, Call { from: 6, to: 7 }), 2);
        assert_eq!(walk(&rising, Call { from: 6, to: 0 }), 5 + 3);
        assert_eq!(walk(&rising, Call { from: 3, to: 7 }), 5 + 6);
    }

    #[test]
    fn a_shared_stop_is_cheaper_than_a_new_one() {
        let cars = [car(0, UP, 0, &[]), car(0, UP, 1, &[5])];
        let answer = dispatcher().assign(&cars, Call { from: 0, to: 5 });
        assert_eq!((answer.costs, answer.car), (vec![Some(20), Some(15)], Some(1)));
    }

    #[test]
    fn a_tie_goes_to_the_lighter_load_and_then_the_first_car() {
        let cars = [car(0, UP, 1, &[0, 3]), car(0, UP, 0, &[]), car(0, UP, 0, &[])];
        let answer = dispatcher().assign(&cars, Call { from: 0, to: 5 });
        assert_eq!((answer.costs, answer.car), (vec![Some(20); 3], Some(1)));
    }

    #[test]
    fn each_fault_changes_a_choice() {
        let idle = |floor| car(floor, UP, 0, &[]);
        let cases = [
            (Fault::LastTie, [idle(0), idle(0)], Some(0), Some(1)),
            (Fault::LoadBlind, [car(0, UP, 1, &[0, 3]), idle(0)], Some(1), Some(0)),
            (Fault::Overfill, [car(0, UP, 2, &[5]), idle(0)], Some(1), Some(0)),
            (Fault::Beeline, [car(1, UP, 1, &[5]), idle(1)], Some(1), Some(0)),
            (Fault::ShortMask, [car(0, UP, 1, &[5, 16, 17]), idle(0)], Some(1), Some(0)),
            (Fault::Deaf { floor: 0 }, [idle(0), idle(0)], Some(0), None),
        ];
        for (fault, cars, right, wrong) in cases {
            let call = Call { from: 0, to: 5 };
            let faulty = Dispatcher { fault: Some(fault), ..dispatcher() };
            assert_eq!(dispatcher().assign(&cars, call).car, right, "{fault:?}");
            assert_eq!(faulty.assign(&cars, call).car, wrong, "{fault:?}");
        }
    }

    #[test]
    fn each_car_has_its_own_seats() {
        let mut mixed = dispatcher();
        mixed.duties[1].seats = 3;
        let answer = mixed.assign(&[car(0, UP, 2, &[5]); 2], Call { from: 0, to: 5 });
        assert_eq!(answer.costs, [None, Some(15)]);
    }

    #[test]
    fn a_car_has_to_serve_both_floors() {
        let mut zoned = dispatcher();
        zoned.duties[0].floors = bit(0) | bit(1);
        zoned.duties[1].floors = bit(1) | bit(63);
        let answer = zoned.assign(&[car(1, UP, 0, &[]); 3], Call { from: 0, to: 63 });
        assert_eq!((answer.costs, answer.car), (vec![None, None, Some(22)], Some(2)));
    }

    #[test]
    fn zone_blind_still_checks_the_callers_floor() {
        let mut blind = Dispatcher { fault: Some(Fault::ZoneBlind), ..dispatcher() };
        blind.duties[0].floors = bit(0) | bit(1);
        blind.duties[1].floors = bit(1) | bit(5);
        let answer = blind.assign(&[car(1, UP, 0, &[]); 2], Call { from: 0, to: 5 });
        assert_eq!(answer.costs, [Some(22), None]);
    }

    #[test]
    fn a_car_that_is_out_of_service_has_no_cost() {
        let mut short = dispatcher();
        short.duties[0].in_service = false;
        let answer = short.assign(&[car(0, UP, 0, &[]); 2], Call { from: 0, to: 5 });
        assert_eq!((answer.costs, answer.car), (vec![None, Some(20)], Some(1)));
    }

    #[test]
    fn a_call_is_held_when_every_car_is_full() {
        assert_eq!(dispatcher().assign(&[car(0, UP, 2, &[5])], Call { from: 0, to: 5 }).car, None);
    }
}
