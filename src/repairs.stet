// Mends data that older builds left behind.
import server/http
import server/members
import server/rules
import server/saved_state { Tx }
import ./state { database, State }

// An older build may have stopped between deleting an account and taking it out of its games.
pub fn add_background_task(edit router: http.Router<Text>) {
  members.on_removed(edit router, database, finish_deletion)
}

// The library makes this change as the deleted account, so the id that it passes is `tx.user_id`.
// The rules are about `tx.user_id`, and their proofs wouldn't know that the two are the same.
fn finish_deletion(edit state: State, edit tx: Tx, _account_id: Str) {
  state.forget_account(tx.user_id)
}

// Older builds kept a name and a town for everyone who had ever joined. Those take no seat, so the
// server can start without this, as it has to if the disk is full.
pub fn forget_people_without_seats() {
  stored = database.state()
  for (game_id, game) in stored.games.all().to_list() {
    people = stored.towns.keys_in(:under(game_id))
      .map(key => key.1)
      .filter(id => not game.has_seat_for(id))
    if people.is_empty() { continue }
    database.change(rules.no_caller(), (state, _) => {
      for id in people { state.forget_unless_seated(game_id, id) }
    }) catch e {
      return Log.line("the towns of those who have no seat stay until the next start: {e}")
    }
  }
}
