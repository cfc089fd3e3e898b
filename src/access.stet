// Who may do what. Handlers reach a game only through these functions, and don't test the caller
// themselves.
import error
import settings { Secret }
import sha256
import ./state { Game, State }
import ./town { Town }

// Shows that the caller is a member of a game.
pub check Membership { pub game_id: Text, pub member_id: Text, pub game: Game }

// Another committee's game gets 404, as if it didn't exist.
pub fn membership(state: State, member_id: Str, game_id: Str) -> Membership {
  claim if succeeds { result.game.members.any(member => member == member_id) }

  game = error.found(state.games.get(game_id))
  if not game.has_member(member_id) { fail error.not_found() }
  Membership { game_id, member_id, game }
}

pub fn Membership.check_is_chair(self) {
  if @game.members[0] != @member_id {
    fail error.forbidden("only the chair may do that", code: "not_chair")
  }
}

// Members may look at each other's towns, which show only the years that have been played.
// Nobody sees a leaver's.
pub fn Membership.town_of(self, state: State, name: Str) -> Town {
  member = error.found(@game.members.first_where(each => @game.member_name(each) == name))
  state.town_of(@game_id, member)
}

// Returns the game that an invitation is to, and its id. Whoever has the invitation may join.
pub fn invited_game(state: State, invitation: Str) -> (Text, Game) {
  error.found(state.games.find(it => it.invitation, invitation))
}

// Anyone may sign up if the district has set no code.
pub data SignUpPolicy { code: Secret? }

pub fn SignUpPolicy.check_code(self, sent: Str?) {
  if @code is some(code) and not (sent is some(text) and is_secret(text, code)) {
    fail error.forbidden("signing up needs the district's code", code: "bad_code")
  }
}

// It compares hashes, so that the time taken doesn't give away even the secret's length.
fn is_secret(text: Str, secret: Secret) -> Bool {
  sha256.constant_time_eq(sha256.sha256(text), sha256.sha256(secret.expose()))
}
