// The log of a run. Passengers and cars are given by their positions in their lists.
import ./dispatch { Answer, Status }

pub data Event { tick: Size, passenger: Size, what: What }

pub type What =
  | decided(cars: List<Status>, answer: Answer)
  | boarded(car: Size)
  | arrived(car: Size)
