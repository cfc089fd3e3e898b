// The stored data, and the rules that every change to it has to pass.
import server/saved_state { Tx }
import server/store

pub const max_games_each = 20
pub const max_members = 30

pub type GameName = Text where 1 <= it.char_count() <= 80
pub type YearCount = Int where 1 <= it <= 40

pub data Member { id: Text, name: Text }

// The members are in the order that they joined, and the first of them is the chair.
pub data Game { name: GameName, years: YearCount, invitation: Text, members: List<Member> }

pub fn Game.has_member(self, id: Str) -> Bool { @members.any(member => member.id == id) }

pub data GameIndexes { invitation: store.Index<Text>, member: store.Index<Text> }

pub GameIndexes is store.Indexes<Text, Game> {
  fn add_keys(edit self, _id: Text, game: Game) {
    @invitation.add_unique(game.invitation)
    for member in game.members { @member.add(member.id) }
  }
}

pub type State { pub games: store.Table<Text, Game, store.InMemory, GameIndexes> = store.Table() }
pub State is store.Tables

pub const database = saved_state.Database<State>.new()

// Takes a member out of a game. The last one to leave takes the game with them.
pub fn State.leave(edit self, game_id: Str, member_id: Str) {
  State { games: _ } = self  // A new table won't compile until it's listed here.
  var game = @games.get(game_id) else panic("a member leaves only a game that exists")
  game.members.retain(member => member.id != member_id)
  if game.members.is_empty() { @games.remove(game_id) } else { @games.put(game_id, game) }
}

// The library calls this as a member whose account was deleted.
pub fn State.remove_member(edit self, edit tx: Tx, _member_id: Str) {
  for id in @games.all_with_key(it => it.member, tx.user_id).keys() { @leave(id, tx.user_id) }
}

pub State is saved_state.Stored {
  keeps_members = true

  fn rules(before: State, after: State, edit tx: Tx) {
    State { games } = after  // A new table won't compile until it's listed here.

    tx.guard_rule(
      "a member is in at most 20 games",
      games.count_by(it => it.member, tx.user_id) <= max_games_each,
      message: "You're in too many games. Leave one first.",
    )

    tx.guard_rule(
      "a game has at most 30 members",
      games.all_new_values(before.games, game => game.members.size, size => size <= max_members),
      message: "This game is full.",
    )
  }
}
