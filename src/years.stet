// Playing a year, for every town of a game in one change. That happens each week, or sooner if the
// chair says so.
import server/http { Request, Response, SignedIn }
import server/jobs
import server/saved_state { Tx }
import server/verbs { Verbs }
import ./access
import ./state { database, State }

pub fn add_routes(edit router: http.Router<Text>) {
  router.write("POST /games/:id/years/:year/end", end_early)
  router.background(
    () => jobs.when_due(database, state => state.games.times(it => it.deadline), play_year)
  )
}

// The year is in the path so that a request that's sent twice can't end two years.
fn end_early(caller: SignedIn<Text>, request: Request, id: Str, year: Int) -> Response {
  database.write(request, caller, (state, tx) => {
    membership = access.membership(state, tx.user_id, id)
    membership.check_is_chair()
    membership.game.check_is_open(year)
    play_year(edit state, edit tx, membership.game_id)
    http.empty(204)
  })
}

fn play_year(edit state: State, edit tx: Tx, game_id: Str) { state.play_year(game_id, tx.now) }
