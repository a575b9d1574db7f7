//! Runs a list of passengers through a building, and logs what happens to each.

use crate::dispatch::{bit, Answer, Call, Dispatcher, Status, UP};
use crate::motion::{Drive, Motion};

pub struct Building {
    pub floor_height: i64,
    /// One for each car.
    pub starting_floors: Vec<i64>,
    /// How long the doors stay open after the last person has stepped through them.
    pub door_ticks: i64,
    pub drive: Drive,
}

#[derive(Clone, Copy)]
pub struct Passenger {
    pub tick: i64,
    pub call: Call,
}

#[derive(Debug)]
pub struct Event {
    pub tick: i64,
    pub passenger: usize,
    pub what: What,
}

#[derive(Debug)]
pub enum What {
    Decided(Vec<Status>, Answer),
    Boarded(usize),
    Arrived(usize),
}

#[derive(Clone)]
struct Job {
    passenger: usize,
    call: Call,
    aboard: bool,
}

impl Job {
    fn next_floor(&self) -> i64 {
        if self.aboard {
            self.call.to
        } else {
            self.call.from
        }
    }
}

#[derive(Clone, Default)]
struct Car {
    floor: i64,
    heading: i64,
    jobs: Vec<Job>,
    motion: Motion,
    doors_shut_at: i64,
}

impl Car {
    fn new(building: &Building, floor: i64) -> Car {
        let motion = Motion { height: floor * building.floor_height, ..Motion::default() };
        Car { floor, heading: UP, motion, ..Car::default() }
    }

    fn status(&self) -> Status {
        let stops = self.jobs.iter().fold(0, |s, job| s | bit(job.next_floor()) | bit(job.call.to));
        Status { floor: self.floor, heading: self.heading, load: self.jobs.len() as i64, stops }
    }

    fn accept(&mut self, passenger: usize, call: Call) {
        if self.jobs.is_empty() {
            let toward = (call.from - self.floor).signum();
            self.heading = if toward == 0 { call.direction() } else { toward };
        }
        self.jobs.push(Job { passenger, call, aboard: false });
    }

    fn is_due(&self, job: &Job) -> bool {
        job.next_floor() == self.floor && job.call.direction() == self.heading
    }

    /// Runs one tick. Returns whether anybody got off.
    fn run(&mut self, building: &Building, index: usize, tick: i64, log: &mut Vec<Event>) -> bool {
        let standing =
            self.motion.speed == 0 && self.motion.height == self.floor * building.floor_height;
        let wanted_here = self.jobs.iter().any(|job| self.is_due(job));
        let wanted_ahead =
            self.jobs.iter().any(|j| (j.next_floor() - self.floor) * self.heading > 0);
        let load = self.jobs.len();

        if wanted_here {
            if standing {
                self.exchange(index, tick, log);
                self.doors_shut_at = tick + building.door_ticks;
            }
        } else if wanted_ahead {
            if (standing && tick >= self.doors_shut_at) || (!standing && self.motion.must_brake) {
                self.floor += self.heading;
            }
        } else if standing && load > 0 {
            self.heading = -self.heading;
        }

        self.motion = building.drive.step(self.motion, self.floor * building.floor_height);
        self.jobs.len() < load
    }

    /// Lets riders off, and then callers on.
    fn exchange(&mut self, index: usize, tick: i64, log: &mut Vec<Event>) {
        let jobs = std::mem::take(&mut self.jobs);
        let (leaving, mut staying): (Vec<_>, Vec<_>) =
            jobs.into_iter().partition(|job| job.aboard && self.is_due(job));
        for job in leaving {
            log.push(Event { tick, passenger: job.passenger, what: What::Arrived(index) });
        }
        for job in staying.iter_mut().filter(|job| self.is_due(job)) {
            job.aboard = true;
            log.push(Event { tick, passenger: job.passenger, what: What::Boarded(index) });
        }
        self.jobs = staying;
    }
}

/// The passengers must be in order of time. Calls are answered in that order, so one that's held
/// holds up the rest, and is tried again when somebody gets off a car.
///
/// After each tick, `watch` is given the tick, each car's index and motion, and whether anybody got
/// off it. It may stop the run.
pub fn run<E>(
    building: &Building,
    dispatcher: &Dispatcher,
    passengers: &[Passenger],
    mut watch: impl FnMut(i64, usize, Motion, bool) -> Result<(), E>,
) -> Result<Vec<Event>, E> {
    let mut cars: Vec<_> =
        building.starting_floors.iter().map(|&floor| Car::new(building, floor)).collect();
    let mut log = Vec::new();
    let (mut tick, mut next, mut held) = (0, 0, false);
    loop {
        if cars.iter().all(|car| car.jobs.is_empty()) {
            if held || next == passengers.len() {
                return Ok(log);
            }
            tick = tick.max(passengers[next].tick);
        }

        while !held && next < passengers.len() && passengers[next].tick <= tick {
            let (passenger, call) = (next, passengers[next].call);
            let statuses: Vec<_> = cars.iter().map(Car::status).collect();
            let answer = dispatcher.assign(&statuses, call);
            match answer.car {
                Some(index) => {
                    cars[index].accept(passenger, call);
                    next += 1;
                }
                None => held = true,
            }
            log.push(Event { tick, passenger, what: What::Decided(statuses, answer) });
        }

        for (index, car) in cars.iter_mut().enumerate() {
            let delivered = car.run(building, index, tick, &mut log);
            if delivered {
                held = false;
            }
            watch(tick, index, car.motion, delivered)?;
        }
        tick += 1;
    }
}

#[cfg(test)]
mod tests {
    use super::*;
    use crate::dispatch::Duty;

    /// Runs (tick, from, to) trips in one car, and returns a line for each event.
    fn story(seats: i64, trips: &[(i64, i64, i64)]) -> Vec<String> {
        let drive = Drive { max_speed: 100, acceleration: 10 };
        let building =
            Building { floor_height: 3000, starting_floors: vec![0], door_ticks: 30, drive };
        let passengers: Vec<_> = trips
            .iter()
            .map(|&(tick, from, to)| Passenger { tick, call: Call { from, to } })
            .collect();
        let line = |event: &Event| {
            let verb = match event.what {
                What::Decided(_, Answer { car: None, .. }) => "held",
                What::Decided(..) => "sent",
                What::Boarded(_) => "on",
                What::Arrived(_) => "off",
            };
            format!("{} {verb} {}", event.tick, event.passenger)
        };
        let duty = Duty { seats, floors: u64::MAX, in_service: true };
        let dispatcher = Dispatcher { duties: vec![duty], fault: None };
        let log = run(&building, &dispatcher, &passengers, |_, _, _, _| Ok::<_, ()>(()));
        log.unwrap().iter().map(line).collect()
    }

    #[test]
    fn a_ride_takes_the_door_time_and_the_flight() {
        // 3 s of doors, 6 m at 1 m/s, and 1 s to speed up and brake.
        assert_eq!(story(1, &[(0, 0, 2)]), ["0 sent 0", "0 on 0", "100 off 0"]);
    }

    #[test]
    fn a_car_stops_on_its_way_only_for_people_going_its_way() {
        let lines = story(4, &[(0, 0, 3), (0, 1, 0), (0, 2, 3)]);
        let order: Vec<_> = lines[3..].iter().map(|line| line.split_once(' ').unwrap().1).collect();
        assert_eq!(order, ["on 0", "on 2", "off 0", "off 2", "on 1", "off 1"]);
    }

    #[test]
    fn a_held_call_is_tried_again_when_somebody_gets_off() {
        let lines = story(1, &[(0, 0, 2), (0, 2, 0)]);
        assert_eq!(lines[..5], ["0 sent 0", "0 held 1", "0 on 0", "100 off 0", "101 sent 1"]);
        assert_eq!(lines[5..], ["101 on 1", "201 off 1"]);
    }
}
