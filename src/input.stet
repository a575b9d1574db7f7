// Gets the building or the case that a command asks for, or refuses it before anything is run.
import io
import ./building { Building, Site }
import ./case_file
import ./command_line { Compare }
import ./outage
import ./outcome { bad_input }
import ./scenario { Scenario }

pub fn read_case(path: Path) -> Scenario {
  text = io.read_text(path) catch e { fail bad_input("can't read {e.unquoted()}") }
  case_file.parse(text) catch mistake { fail bad_input("{path}, {mistake}") }
}

pub fn case_to_shrink(path: Path, save: Path?) -> Scenario {
  scenario = read_case(path)
  if would_overwrite(save, path) {
    fail bad_input("--save would overwrite the file that's being shrunk")
  }

  scenario
}

pub fn building_to_compare(options: Compare) -> Building {
  building = with_outage(chosen_building(options), options.out_of_service)
  if options.passengers > 0 and not building.has_car_in_service() {
    fail bad_input("--out-of-service leaves no car to take the passengers")
  }

  building
}

fn chosen_building(options: Compare) -> Building {
  path = options.building_file?.path() else return (options.building else Site.office).building()
  if options.building is not none {
    fail bad_input("give --building or --building-file, but not both")
  }

  scenario = read_case(path)
  if scenario.fault is not none or not scenario.passengers.is_empty() {
    fail bad_input("{path}: a building file can't have a fault or passengers")
  }

  if scenario.building.cars.any(car => not car.is_in_service) {
    fail bad_input("{path}: a building file can't have an `out-of-service` line")
  }

  if would_overwrite(options.save?.path(), path) {
    fail bad_input("--save would overwrite the building file")
  }

  scenario.building
}

// The option's uses add up. If the last one won, a car would be back in service unnoticed.
fn with_outage(building: Building, lists: [Text]) -> Building {
  if lists.is_empty() { return building }
  outage.take_out(building, lists.join(",")) catch bad {
    fail bad_input("--out-of-service: {bad.message}")
  }
}

fn would_overwrite(save: Path?, input: Path) -> Bool {
  output = save else return false
  io.is_same_file(input, output) catch e { fail bad_input("can't save {e.unquoted()}") }
}
