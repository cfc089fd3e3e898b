// The route that shows a member where their plan is heading. It uses only what the census shows,
// so it gives nobody a look at future births and arrivals.
import json { Json }
import server/http { Request, SignedIn }
import server/verbs { Verbs }
import ./access
import ./expected { Census }
import ./grid { Block }
import ./measures { Measures }
import ./reports { Results }
import ./state { database, State }
import ./town { Plan, Town }
import ./towns { SchoolReply }

pub fn add_routes(edit router: http.Router<Text>) { router.read("GET /games/:id/forecast", show) }

const forecast_years = 5

pub data SchoolOutlook {
  site: Block,
  places: Int,
  pupils: Int,
  grades: List<Int>,
  area: List<Block>,
  crowding: Int,
  new_homes: Int,  // Those that will have filled in its area since the census.
  known: Int,      // Its pupils who are in the census.
}

pub data YearOutlook {
  year: Int,
  this_year: Measures,
  so_far: Measures,
  schools: List<SchoolOutlook>,
}

pub data Forecast is Json { years: List<YearOutlook> }

pub fn forecast_for(state: State, member_id: Str, id: Str) -> Forecast {
  seat = access.seat(state, member_id, id)
  saved = state.plan_of(seat.game_id, seat.member_id)
  years = min(forecast_years, seat.game.years - seat.game.years_played())
  forecast(
    state.town_of(seat.game_id, seat.member_id),
    List.filled_by(years, i => if i == 0 { saved } else { Plan {} }),
    Census.of(state.world_of(seat.game_id).population),
  )
}

fn show(caller: SignedIn<Text>, request: Request, id: Str) -> Forecast {
  database.read(request, state => forecast_for(state, caller.id, id))
}

// Plays a year for each plan, with the census's children and those who are expected by then.
fn forecast(town: Town, plans: [Plan], census: Census) -> Forecast {
  newcomers = census.newcomers(plans.size)
  var future = town, children = copy census.children, years = List<YearOutlook>()
  for i, plan in plans {
    children.extend(newcomers[i])
    future = future.after_checked(plan, children)
    years.push(year_outlook(future, census))
  }

  Forecast { years }
}

fn year_outlook(town: Town, census: Census) -> YearOutlook {
  Results { this_year, so_far } = reports.results(town, town.year())
  schools = town.areas.sites().map(site => school_outlook(town, site, census))
  YearOutlook { year: town.year(), this_year, so_far, schools }
}

fn school_outlook(town: Town, site: Block, census: Census) -> SchoolOutlook {
  SchoolReply { places, pupils, grades, area, .. } = towns.school_reply(town, site)
  SchoolOutlook {
    site,
    places,
    pupils,
    grades,
    area,
    crowding: measures.crowding_at(site, town.buildings, town.roll),
    new_homes: area.sum(block => census.new_homes(block, town.year())),
    known: town.roll.pupils.count((child, school) => school == site and census.children.has(child)),
  }
}
