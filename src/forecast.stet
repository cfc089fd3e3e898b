// The route that shows a member where their plan is heading. It uses only what the census shows,
// so it gives nobody a look at future births and arrivals.
import json { Json }
import server/http { Request, SignedIn }
import server/verbs { Verbs }
import ./access
import ./grid { Block }
import ./measures
import ./population { Child, Estate, first_school_age }
import ./state { database, State }
import ./town { Plan, Town }

pub fn add_routes(edit router: http.Router<Text>) { router.read("GET /games/:id/forecast", show) }

// Any later year has pupils who aren't born yet.
const years_ahead = first_school_age

// `new_homes` will have filled in the school's area by then. Their children aren't in `pupils`.
pub data SchoolOutlook { site: Block, places: Int, pupils: Int, crowding: Int, new_homes: Int }
pub data YearOutlook { year: Int, schools: List<SchoolOutlook> }
pub data Forecast is Json { years: List<YearOutlook> }

pub fn forecast_for(state: State, member_id: Str, id: Str) -> Forecast {
  seat = access.seat(state, member_id, id)
  population = state.world_of(seat.game_id).population
  forecast(
    state.town_of(seat.game_id, seat.member_id),
    state.plan_of(seat.game_id, seat.member_id),
    population.children,
    population.estates,
    last_year: seat.game.years,
  )
}

fn show(caller: SignedIn<Text>, request: Request, id: Str) -> Forecast {
  database.read(request, state => forecast_for(state, caller.id, id))
}

// Plays the plan, and then empty ones, with the children who live here now.
fn forecast(
  town: Town,
  plan: Plan,
  children: Set<Child>,
  estates: [Estate],
  last_year: Int,
) -> Forecast {
  var future = town, next_plan = plan, years = List<YearOutlook>()
  while future.year() < min(town.year() + years_ahead, last_year) {
    future = future.after_checked(replace(edit next_plan, Plan {}), children)
    schools = future.areas.sites().map(site => outlook(future, site, estates, since: town.year()))
    years.push(YearOutlook { year: future.year(), schools })
  }

  Forecast { years }
}

fn outlook(town: Town, site: Block, estates: [Estate], since: Int) -> SchoolOutlook {
  in_area = estates.filter(estate => town.areas.school_for(estate.block) == site)
  SchoolOutlook {
    site,
    places: town.buildings.places(site, town.year()),
    pupils: town.roll.count_at(site),
    crowding: measures.crowding_at(site, town.buildings, town.roll),
    new_homes: in_area.sum(
      estate => estate.homes_filled_by(town.year()) - estate.homes_filled_by(since)
    ),
  }
}
