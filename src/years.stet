// Playing a year, for every town of a game in one change. That happens each week, or sooner if the
// chair says so.
import server/http { Request, Response, SignedIn }
import server/jobs
import server/saved_state { Tx }
import server/verbs { Verbs }
import ./access
import ./calendar
import ./state { database, State }
import ./town { Plan }

pub fn add_routes(edit router: http.Router<Text>) {
  router.write("POST /games/:id/years/:year/end", end_early)
  router.background(
    () => jobs.when_due(database, state => state.games.times(it => it.deadline), play_year)
  )
}

// The year is in the path so that a request that's sent twice can't end two years.
fn end_early(caller: SignedIn<Text>, request: Request, id: Str, year: Int) -> Response {
  database.write(request, caller, (state, tx) => {
    seat = access.seat(state, tx.user_id, id)
    seat.check_is_chair()
    seat.game.check_is_open(year)
    play_year(edit state, edit tx, seat.game_id)
    http.empty(204)
  })
}

fn play_year(edit state: State, edit tx: Tx, game_id: Str) {
  var game = state.games.get(game_id) else panic("only a game that exists is played")
  var world = state.world_of(game_id)
  world.population.advance()
  world.untended = world.untended.after_checked(Plan {}, world.population.children)

  for member in game.members {
    (town, plan) = (state.town_of(game_id, member.id), state.plan_of(game_id, member.id))
    state.towns.put((game_id, member.id), town.after_checked(plan, world.population.children))
    state.plans.remove((game_id, member.id))
  }

  game.years_played += 1
  game.deadline = calendar.next_deadline(game.deadline, tx.now)
  state.worlds.put(game_id, world)
  state.games.put(game_id, game)
}
