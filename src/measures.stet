// The four measures that towns are compared on. Lower is better in each.
import ./grid { Block }
import ./buildings { Buildings }
import ./roll { Roll }

// What is kept of a year once it has been played.
pub data Outcome { pupils: Int, crowding: Int, meters_walked: Int, cost: Int, moved: Int }

// Spare places at one school don't make up for crowding at another.
pub fn crowding_at(school: Block, buildings: Buildings, roll: Roll) -> Int {
  max(roll.count_at(school) - buildings.places(school, roll.year), 0)
}

pub fn Outcome.of(buildings: Buildings, roll: Roll) -> Outcome {
  claim result.moved == roll.moved

  Outcome {
    pupils: roll.pupils.size,
    crowding: buildings.schools(roll.year).sum(school => crowding_at(school, buildings, roll)),
    meters_walked: roll.pupils.map((child, school) => child.home.meters_to(school)).sum(),
    cost: buildings.cost(roll.year),
    moved: roll.moved,
  }
}

pub data Measures { crowding: Int, walk: Int, cost: Int, moved: Int }

// The walk is the average over all of these years' pupils, in meters. The others are totals.
pub fn Measures.over(years: [Outcome]) -> Measures {
  pupils = years.sum(year => year.pupils)
  meters = years.sum(year => year.meters_walked)
  Measures {
    crowding: years.sum(year => year.crowding),
    walk: meters.mul_div(1, pupils, :half_even) else panic("every year has pupils"),
    cost: years.sum(year => year.cost),
    moved: years.sum(year => year.moved),
  }
}

// This town's place on each measure, where 1 is the best. Towns that are level share a place.
pub fn Measures.ranks_among(self, all: [Measures]) -> Measures {
  Measures {
    crowding: 1 + all.count(other => other.crowding < @crowding),
    walk: 1 + all.count(other => other.walk < @walk),
    cost: 1 + all.count(other => other.cost < @cost),
    moved: 1 + all.count(other => other.moved < @moved),
  }
}
