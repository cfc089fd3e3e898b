// The four measures that towns are compared on. Lower is better in each.
import ./grid { Block, blocks_apart }
import ./buildings { Buildings, cost_in, finished_places, is_open_school }
import ./roll { Roll }

// What is kept of a year once it has been played.
pub data Outcome { pupils: Int, crowding: Int, meters_walked: Int, cost: Int, moved: Int }

pub spec fn pupils_too_many(school: Block, buildings: Buildings, roll: Roll) -> Int {
  pupils = roll.pupils.entry_list().count(pupil => pupil.value == school)
  max(pupils - buildings.projects.sum(project => finished_places(project, school, roll.year)), 0)
}

// The measures as README.md gives them to players.
pub spec fn Outcome.measures(self, buildings: Buildings, roll: Roll) -> Bool {
  schools = buildings.projects
    .filter(project => is_open_school(project, roll.year))
    .map(project => project.site)
  @pupils == roll.pupils.size
    and @crowding == schools.sum(school => pupils_too_many(school, buildings, roll))
    and @meters_walked
      == roll.pupils.entry_list().sum(pupil => 200 * blocks_apart(pupil.key.home, pupil.value))
    and @cost == buildings.projects.sum(project => cost_in(project, roll.year))
}

// Spare places at one school don't make up for crowding at another.
pub fn crowding_at(school: Block, buildings: Buildings, roll: Roll) -> Int {
  claim result == pupils_too_many(school, buildings, roll)

  max(roll.count_at(school) - buildings.places(school, roll.year), 0)
}

pub fn Outcome.of(buildings: Buildings, roll: Roll) -> Outcome {
  claim result.measures(buildings, roll) and result.moved == roll.moved

  // No school's crowding is hidden, however new it is, or however empty the others are.
  claim every site: Block {
    if buildings.has_school(site, roll.year) {
      result.crowding >= pupils_too_many(site, buildings, roll)
    }
  }

  Outcome {
    pupils: roll.pupils.size,
    crowding: buildings.schools(roll.year).sum(school => crowding_at(school, buildings, roll)),
    meters_walked: roll.pupils.map((child, school) => child.home.meters_to(school)).sum(),
    cost: buildings.cost(roll.year),
    moved: roll.moved,
  }
}

pub data Measures { crowding: Int, walk: Int, cost: Int, moved: Int }

// The walk is the average over all of these years' pupils, to the nearest meter. The others are
// totals.
pub spec fn Measures.add_up(self, years: [Outcome]) -> Bool {
  pupils = years.sum(year => year.pupils)
  @crowding == years.sum(year => year.crowding)
    and 2 * (@walk * pupils - years.sum(year => year.meters_walked)).abs() <= pupils.abs()
    and @cost == years.sum(year => year.cost)
    and @moved == years.sum(year => year.moved)
}

pub fn Measures.over(years: [Outcome]) -> Measures {
  claim result.add_up(years)

  pupils = years.sum(year => year.pupils)
  meters = years.sum(year => year.meters_walked)
  Measures {
    crowding: years.sum(year => year.crowding),
    walk: meters.mul_div(1, pupils, :half_even) else panic("every year has pupils"),
    cost: years.sum(year => year.cost),
    moved: years.sum(year => year.moved),
  }
}

// This town's rank on each measure, where 1 is the best. Towns that are level share a rank.
pub fn Measures.ranks_among(self, all: [Measures]) -> Measures {
  Measures {
    crowding: 1 + all.count(other => other.crowding < @crowding),
    walk: 1 + all.count(other => other.walk < @walk),
    cost: 1 + all.count(other => other.cost < @cost),
    moved: 1 + all.count(other => other.moved < @moved),
  }
}
