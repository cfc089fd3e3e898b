// The route that compares a game's towns.
import error
import json { Json }
import server/http { Request, SignedIn }
import server/verbs { Verbs }
import ./access
import ./measures { Measures }
import ./state { database }
import ./town { Town }

pub fn add_routes(edit router: http.Router<Text>) {
  router.read("GET /games/:id/years/:year/report", show)
}

data Results { this_year: Measures, so_far: Measures }
data Standing { member: Text, this_year: Measures, so_far: Measures, ranks: Measures }
data Report is Json { year: Int, towns: List<Standing>, untended: Results }

fn results(town: Town, year: Int) -> Results {
  Results {
    this_year: Measures.over(town.history[year - 1..year]),
    so_far: Measures.over(town.history[..year]),
  }
}

fn show(caller: SignedIn<Text>, request: Request, id: Str, year: Int) -> Report {
  database.read(request, state => {
    seat = access.seat(state, caller.id, id)
    if year < 1 or year > seat.game.years_played {
      fail error.not_found("that year hasn't been played")
    }

    all = seat.game.members.map(
      member => (member.name, results(state.town_of(seat.game_id, member.id), year))
    )
    totals = all.map(((_, each)) => each.so_far)
    towns = all.map(((member, Results { this_year, so_far })) => {
      Standing { member, this_year, so_far, ranks: so_far.ranks_among(totals) }
    })

    Report { year, towns, untended: results(state.world_of(seat.game_id).untended, year) }
  })
}
