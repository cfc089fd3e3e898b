// The routes for starting, joining and leaving a game, and for replacing its invitation.
import codec
import error
import json { Json }
import server/http { Created, Reply, Request, Response, SignedIn }
import server/saved_state { Tx }
import server/verbs { Verbs }
import ./access
import ./calendar
import ./state { database, Game, GameName, Member, State, YearCount }

pub fn add_routes(edit router: http.Router<Text>) {
  router.write("POST /games", create)
  router.write("POST /games/join", join_game)
  router.read("GET /games", list)
  router.read("GET /games/:id", show)
  router.write("DELETE /games/:id/me", leave_game)
  router.write("POST /games/:id/invitation", replace_invitation)
}

pub data GameReply {
  id: Text,
  name: Text,
  years: Int,
  open_year: Int?,
  open_until: Moment?,
  invitation: Text,
  members: List<Text>,
}

GameReply is Json { writes_null = true }

fn reply_for(id: Str, game: Game) -> GameReply {
  GameReply {
    id,
    name: game.name,
    years: game.years,
    open_year: game.open_year(),
    open_until: game.open_until(),
    invitation: game.invitation,
    members: game.members.map(each => game.member_name(each)),
  }
}

fn calling_member(tx: Tx) -> Member {
  account = tx.members.get(tx.user_id) else panic("a signed-in write has an account")
  Member { id: tx.user_id, name: account.name }
}

fn new_invitation() -> Text {
  // Whoever has it may join, so there have to be too many to try.
  claim last Random.bytes returned drawn and drawn.size == 16 and result == codec.hex(drawn)

  codec.hex(Random.bytes(16))
}

data NewGame is Json { name: GameName, years: YearCount = 15 }

fn create(caller: SignedIn<Text>, request: Request, new: NewGame) -> Response {
  database.write(request, caller, (state, tx) => {
    (id, chair) = (tx.new_id(), calling_member(tx))
    game = Game {
      name: new.name,
      years: new.years,
      invitation: new_invitation(),
      names: Map.of_pairs([(chair.id, chair.name)]),
      members: [chair.id],
      deadline: tx.now + calendar.week,
    }

    state.start_game(id, game, seed: Random.below(Int.max_value()))
    tx.mark_response_secret()
    Created(reply_for(id, game)).respond()
  })
}

data Invitation is Json { invitation: Text }

fn join_game(caller: SignedIn<Text>, request: Request, given: Invitation) -> Response {
  database.write(request, caller, (state, tx) => {
    (id, game) = access.invited_game(state, given.invitation)
    if game.has_member(tx.user_id) {
      fail error.conflict("you're already in this game", code: "already_joined")
    }

    joined = state.join_game(id, calling_member(tx))
    tx.mark_response_secret()
    Created(reply_for(id, joined)).respond()
  })
}

pub data GamesReply is Json { games: List<GameReply> }

pub fn list_for(state: State, member_id: Str) -> GamesReply {
  // It shows only games that the caller is in now.
  claim every reply in result.games {
    state.games.row(reply.id) is some(game)
      and game.members.has(member_id)
      and reply == reply_for(reply.id, game)
  }

  own = state.games.all_with_key(it => it.member, member_id).to_list()
  GamesReply { games: own.map(((id, game)) => reply_for(id, game)) }
}

fn list(caller: SignedIn<Text>, request: Request) -> GamesReply {
  database.read(request, state => list_for(state, caller.id))
}

pub fn game_for(state: State, member_id: Str, id: Str) -> GameReply {
  reply_for(id, access.membership(state, member_id, id).game)
}

fn show(caller: SignedIn<Text>, request: Request, id: Str) -> GameReply {
  database.read(request, state => game_for(state, caller.id, id))
}

data Leaving is http.Query { delete_game: Bool = false }

fn leave_game(caller: SignedIn<Text>, request: Request, id: Str, asked: Leaving) -> Response {
  claim if not asked.delete_game { State.leave_or_delete_game never called }

  database.write(request, caller, (state, tx) => {
    membership = access.membership(state, tx.user_id, id)
    if asked.delete_game {
      state.leave_or_delete_game(membership.game_id, membership.member_id)
    } else {
      state.leave_game(membership.game_id, membership.member_id)
    }

    http.empty(204)
  })
}

fn replace_invitation(caller: SignedIn<Text>, request: Request, id: Str) -> Response {
  database.write(request, caller, (state, tx) => {
    membership = access.membership(state, tx.user_id, id)
    membership.check_is_chair()
    game = Game { ..membership.game, invitation: new_invitation() }
    state.games.put(membership.game_id, game)
    tx.mark_response_secret()
    http.json_of(200, reply_for(id, game))
  })
}
