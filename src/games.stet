// The routes for starting a game.
import json { Json }
import server/http { Created, Reply, Request, Response, SignedIn }
import server/saved_state { Tx }
import server/verbs { Verbs }
import ./state { database, Game, GameName, Member, YearCount }

pub fn add_routes(edit router: http.Router<Text>) { router.write("POST /games", create) }

data GameReply is Json { id: Text, name: Text, years: Int, members: List<Text> }

fn reply_for(id: Str, game: Game) -> GameReply {
  GameReply { id, name: game.name, years: game.years, members: game.members.map(each => each.name) }
}

fn calling_member(tx: Tx) -> Member {
  account = tx.members.get(tx.user_id) else panic("a signed-in write has an account")
  Member { id: tx.user_id, name: account.name }
}

data NewGame is Json { name: GameName, years: YearCount = 15 }

fn create(caller: SignedIn<Text>, request: Request, new: NewGame) -> Response {
  database.write(request, caller, (state, tx) => {
    id = tx.new_id()
    game = Game { name: new.name, years: new.years, members: [calling_member(tx)] }
    state.games.insert(id, game)
    Created(reply_for(id, game)).respond()
  })
}
