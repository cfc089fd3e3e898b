// Where some plans would take a town. It uses only what the census shows, so it gives nobody a look
// at future births and arrivals.
import json { Json }
import ./expected { Census }
import ./grid { Block }
import ./measures { Measures }
import ./plans { Refusal, refusal_of }
import ./reports { Results }
import ./town { Plan, Town }
import ./towns { SchoolReply }

pub data SchoolOutlook {
  site: Block,
  places: Int,
  pupils: Int,
  grades: List<Int>,
  area: List<Block>,
  crowding: Int,
  new_homes: Int,  // Those that will have filled in its area since the census.
  known: Int,      // Its pupils who are in the census.
}

pub data YearOutlook {
  year: Int,
  this_year: Measures,
  so_far: Measures,
  schools: List<SchoolOutlook>,
}

pub data Forecast is Json { years: List<YearOutlook> }

// Plays a year for each plan, with the census's children and those who are expected by then. It
// fails with the Refusal of the first plan that isn't allowed.
pub fn forecast(town: Town, plans: [Plan], census: Census) -> Forecast {
  newcomers = census.newcomers(plans.size)
  var future = town, children = copy census.children, years = List<YearOutlook>()
  for i, plan in plans {
    if refusal_of(plan, future) is some(refusal) {
      fail Refusal { ..refusal, year: future.year() + 1 }
    }

    children.extend(newcomers[i])
    future = future.after_checked(plan, children)
    years.push(year_outlook(future, census))
  }

  Forecast { years }
}

fn year_outlook(town: Town, census: Census) -> YearOutlook {
  Results { this_year, so_far } = reports.results(town, town.year())
  schools = town.areas.sites().map(site => school_outlook(town, site, census))
  YearOutlook { year: town.year(), this_year, so_far, schools }
}

fn school_outlook(town: Town, site: Block, census: Census) -> SchoolOutlook {
  SchoolReply { places, pupils, grades, area, .. } = towns.school_reply(town, site)
  SchoolOutlook {
    site,
    places,
    pupils,
    grades,
    area,
    crowding: measures.crowding_at(site, town.buildings, town.roll),
    new_homes: area.sum(block => census.new_homes(block, town.year())),
    known: town.roll.pupils.count((child, school) => school == site and census.children.has(child)),
  }
}
