import ./building { Building, Floor }

pub type Direction = up | down

pub fn Direction.opposite(self) -> Direction {
  if self is :up { :down } else { :up }
}

pub data Trip { from: Floor, to: Floor } where from != to

pub fn Trip.direction(self) -> Direction {
  if @from < @to { :up } else { :down }
}

pub fn Trip.fits(self, building: Building) -> Bool { max(@from, @to) <= building.top_floor }
