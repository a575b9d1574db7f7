// What can be wrong with a case file, and how it's put to the user.
import ./building { max_cars }
import ./description { Figure, max_seats }
import ./outage { BadList }

// Something that's missing from the end of a file is on the line after its last one.
pub data Mistake { line: Int, problem: Problem }

pub type Problem =
  // In the lines that name the building, the fault and the cars that are out
  | no_building
  | bad_building
  | bad_fault
  | repeated
  | repeated_outage
  | bad_outage(BadList)
  // In a building's description
  | bad_name
  | built_in_name(described_on: Int)
  | described_late
  | repeated_figure(Figure)
  | bad_figure(Figure)
  | bad_car
  | too_many_cars
  | bad_seats
  | bad_floor_list
  | too_few_floors
  | above_top
  | bad_start
  | missing(keywords: List<Text>)
  | no_lobby
  // In a passenger's line
  | bad_passenger
  | bad_second
  | bad_floor
  | going_nowhere
  | unserved
  | stranded

pub Mistake is Shown {
  fn text(self) -> Text { "line {@line}: {@problem.message()}" }
}

fn Problem.message(self) -> Text {
  match self {
    :no_building => "expected a line such as `building office` first"
    :bad_building => "there's no such building"
    :bad_fault => "there's no such fault"
    :repeated => "only one building and one fault may be given"
    :repeated_outage => "only one `out-of-service` line may be given"
    :bad_outage(list) => list.message

    :bad_name => "a building's name may only have ASCII letters, digits and hyphens"
    :built_in_name(line) => "this name is built in, so it can't have the description on line {line}"
    :described_late => "the building has to be described before any passenger"
    :repeated_figure(figure) => "`{figure.name}` may only be given once"
    :bad_figure(figure) => "`{figure.name}` takes {figure.limits()}"
    :bad_car => "expected seats, a starting floor and the floors served, as in `car 8 0 0,6-9`"
    :too_many_cars => "a building has at most {max_cars} cars"
    :bad_seats => "a car has from 1 to {max_seats} seats"
    :bad_floor_list => "expected floors and rising ranges within the building, as in `0,6-9`"
    :too_few_floors => "a car has to serve at least two floors"
    :above_top => "the car serves a floor above the top one"
    :bad_start => "a car has to start on a floor that it serves"
    :missing(keywords) => "the description ends with no line for `{keywords.join("`, `")}`"
    :no_lobby => "the description ends with no car that serves floor 0"

    :bad_passenger => "expected a second, a floor to leave and a floor to reach, as in `12 0 5`"
    :bad_second => "the second is too large"
    :bad_floor => "the building has no such floor"
    :going_nowhere => "the two floors are the same"
    :unserved => "no car serves both floors"
    :stranded => "every car that serves both floors is out of service"
  }
}
