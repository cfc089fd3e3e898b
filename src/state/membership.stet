// Starting, joining and leaving a game, and what becomes of a deleted account's games.
part of state

pub fn State.start_game(edit self, game_id: Str, game: Game, seed: Int) {
  population = Population(seed)
  untended = Town(population.children)
  for member in game.members { @towns.insert((game_id, member), untended) }
  @worlds.insert(game_id, World { population, untended })
  @games.insert(game_id, game)
}

// Someone who kept their seat still has their town. A newcomer takes over the untended one, so
// they've had the same children too.
pub fn State.join_game(edit self, game_id: Str, member: Member) -> Game {
  var game = @games.get(game_id) else panic("a member joins only a game that exists")
  game.members.push(member.id)
  if not game.names.has(member.id) {
    game.names[member.id] = member.name
    @towns.insert((game_id, member.id), @world_of(game_id).untended)
  }

  @games.put(game_id, game)
  game
}

// It fails for the last member, since a game can't go on with none.
pub fn State.leave_game(edit self, game_id: Str, member_id: Str) {
  // Leaving never costs anyone a game.
  claim every id: Text { (@games.row(id) is none) == ((old @games).row(id) is none) }

  var game = @games.get(game_id) else panic("a member leaves only a game that exists")
  if game.has_nobody_but(member_id) {
    fail error.conflict(
      "you're the last member. Add ?delete_game=true to leave and delete the game, with its towns and reports",
      code: "last_member",
    )
  }

  game.members.retain(member => member != member_id)
  @plans.remove((game_id, member_id))
  @games.put(game_id, game)
  @forget_unless_seated(game_id, member_id)
}

// Like `leave_game`, but the last member takes the whole game with them.
pub fn State.leave_or_delete_game(edit self, game_id: Str, member_id: Str) {
  claim if succeeds { has_only_left(old self, self, member_id) }

  State { games: _, worlds: _, towns: _, plans: _ } = self  // This has to list every table.

  game = @games.get(game_id) else panic("a member leaves only a game that exists")
  if not game.has_nobody_but(member_id) { return @leave_game(game_id, member_id) }
  @games.remove(game_id)
  @worlds.remove(game_id)
  _ = @towns.remove_range(:under(game_id))
  _ = @plans.remove_range(:under(game_id))
}

// A game keeps nothing of someone who has no seat in it. No plan of theirs was ever played, so
// their town is only the untended one.
pub fn State.forget_unless_seated(edit self, game_id: Str, id: Str) {
  require not @plans.has((game_id, id))

  var game = @games.get(game_id) else panic("only a game that exists has towns")
  if game.has_seat_for(id) { return }
  _ = game.names.swap_remove(id)
  @games.put(game_id, game)
  @towns.remove((game_id, id))
}

// Takes a deleted account out of its games, and its name out of their reports. Its towns stay if
// they're in a report.
pub fn State.forget_account(edit self, account_id: Str) {
  claim if succeeds { has_only_left(old self, self, account_id) }

  for game_id in @games.all_with_key(it => it.member, account_id).keys() {
    invariant has_only_left(old self, self, account_id)

    @leave_or_delete_game(game_id, account_id)
  }

  for game_id in @games.all_with_key(it => it.named, account_id).keys() {
    invariant has_only_left(old self, self, account_id)

    _ = @games.update(game_id, game => { _ = game.names.swap_remove(account_id) })
  }
}

// This user may have left some games, and nothing else has changed in one that's still there.
spec fn has_only_left(before: State, after: State, user_id: Text) -> Bool {
  (every game_id: Text { keeps_the_past(before, after, game_id, user_id) })
    and (every game_id: Text {
      after.worlds.row(game_id) is none
        or identical(after.worlds.row(game_id), before.worlds.row(game_id))
    })
    and (every key: (Text, Text) {
      identical(after.towns.row(key), before.towns.row(key))
        or (after.towns.row(key) is none and after.plans.row(key) is none)
    })
    and (every key: (Text, Text) {
      is_deleted = before.games.row(key.0) is not none and after.games.row(key.0) is none
      identical(after.plans.row(key), before.plans.row(key))
        or (after.plans.row(key) is none and (key.1 == user_id or is_deleted))
    })
    and every game_id: Text {
      (old_row, new_row) = (before.games.row(game_id), after.games.row(game_id))
      others_in(old_row, besides: user_id) == others_in(new_row, besides: user_id)
        and if new_row is some(new_game) {
          old_row is some(old_game)
            and new_game.rosters == old_game.rosters
            and new_game.invitation == old_game.invitation
            and new_game.deadline == old_game.deadline
            and (every id in new_game.members { old_game.has_member(id) })
            and (every id, _ in new_game.names { old_game.names.has(id) })
            and every id in old_game.members {
              new_game.has_seat_for(id)
                or (not new_game.names.has(id) and after.towns.row((game_id, id)) is none)
            }
        }
    }
}
