// The children that a town can expect, going by its census alone. Who will really be born or arrive
// is in population.stet.
import ./grid { Block, block_count, blocks }
import ./population {
  arrivals_per_thousand_new_homes, arrivals_per_thousand_other_homes, Child, Estate,
  newly_filled_homes, oldest_age, Population, young_homes,
}

// This is the middle of the wave, since a census doesn't say where the town is in it.
const births_per_thousand_homes = 42

// What every member can see of a population. It has no seed.
pub data Census {
  year: Int,
  homes: [Int; block_count],
  estates: List<Estate>,
  children: Set<Child>,
}

pub fn Census.of(population: Population) -> Census {
  Census {
    year: population.year,
    homes: population.homes(),
    estates: population.estates,
    children: population.children,
  }
}

// How many of a block's homes will be filled between the census and this later year.
pub fn Census.new_homes(self, block: Block, year: Int) -> Int {
  here = @estates.filter(estate => estate.block == block)
  here.sum(estate => estate.homes_filled_by(year) - estate.homes_filled_by(@year))
}

// Children are whole, so what's left of one is carried on to the next block, and the next year.
type RunningTotal { thousandths: Int = 0 }

// Returns the children that this completes, each by their position in the total, from 0.
fn RunningTotal.add(edit self, thousandths: Int) -> List<Int> {
  before = @thousandths / 1000
  @thousandths += thousandths
  List.filled_by(@thousandths / 1000 - before, i => before + i)
}

// Those who are expected to be born or to arrive in each of the next years.
pub fn Census.newcomers(self, years: Size) -> List<List<Child>> {
  var births = RunningTotal {}, arrivals = RunningTotal {}, by_year = List<List<Child>>()
  var id = 0  // These count down, so that nobody is mistaken for a real child, whose ids count up.
  for year in @year + 1..=@year + years {
    var newcomers = List<Child>()
    for home in blocks {
      homes = @homes[home.index] + @new_homes(home, year)
      filled = newly_filled_homes(@estates, home, year)
      babies = births.add(births_per_thousand_homes * (homes + young_homes(@estates, home, year)))
      arrived = arrivals.add(
        arrivals_per_thousand_new_homes * filled
          + arrivals_per_thousand_other_homes * (homes - filled)
      )

      for age in babies.map(_ => 0) + arrived.map(position => 1 + position % oldest_age) {
        id -= 1
        newcomers.push(Child { id, home, born: year - age })
      }
    }

    by_year.push(newcomers)
  }

  by_year
}
