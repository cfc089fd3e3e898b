// The rules on what a game has played. They're proved of every change, and so they never run.
part of state

// A town changes only when its game's year is played. Then they all do, with the same children.
spec fn towns_follow_their_plans(before: State, after: State) -> Bool {
  every key: (Text, Text) {
    if before.towns.row(key) is some(old_town) {
      if was_played(before, after, key.0) {
        after.worlds.row(key.0) is some(new_world)
          and has_followed(before, after, key, new_world.population.children)
      } else {
        after.towns.row(key) is not some(new_town) or identical(new_town, old_town)
      }
    }
  }
}

spec fn was_played(before: State, after: State, game_id: Str) -> Bool {
  before.games.row(game_id) is some(old_game)
    and after.games.row(game_id) is some(new_game)
    and new_game.years_played() != old_game.years_played()
}

// The town has followed the plan that its member had saved, and that plan is used up.
spec fn has_followed(before: State, after: State, key: (Text, Text), children: Set<Child>) -> Bool {
  before.towns.row(key) is some(old_town)
    and after.towns.row(key) is some(new_town)
    and new_town.follows(old_town, before.plans.row(key) else Plan {}, children)
    and after.plans.row(key) is none
}

// No child vanishes from a game before they've finished school.
spec fn children_stay(before: State, after: State) -> Bool {
  every game_id: Text {
    if before.worlds.row(game_id) is some(old_world)
        and after.worlds.row(game_id) is some(new_world) {
      every child in old_world.population.children {
        if new_world.population.year - child.born <= 10 { new_world.population.children.has(child) }
      }
    }
  }
}

// For as long as a game lasts, nothing that has been played in it is lost or rewritten. All that
// may go is the name of the user who makes the change, and whoever has no seat.
pub spec fn keeps_the_past(before: State, after: State, game_id: Text, user_id: Text) -> Bool {
  if before.games.row(game_id) is some(old_game) and after.games.row(game_id) is some(new_game) {
    old_game.rosters.size <= new_game.rosters.size
      and new_game.rosters[..old_game.rosters.size] == old_game.rosters
      and (every id, name in old_game.names {
        new_game.names.get(id) == name
          or (not new_game.names.has(id) and (id == user_id or not new_game.has_seat_for(id)))
      })
      and (every id, _ in new_game.names {
        old_game.names.has(id) or before.towns.row((game_id, id)) is none
      })
      and (if before.worlds.row(game_id) is some(old_world) {
        after.worlds.row(game_id) is some(new_world)
          and has_record_of(new_world.untended, old_world.untended)
      })
      and every member_id: Text {
        if before.towns.row((game_id, member_id)) is some(old_town) {
          match after.towns.row((game_id, member_id)) {
            some(new_town) => has_record_of(new_town, old_town)
            none => not new_game.has_seat_for(member_id)
          }
        }
      }
  }
}

spec fn has_record_of(town: Town, earlier: Town) -> Bool {
  earlier.history.size <= town.history.size
    and town.history[..earlier.history.size] == earlier.history
}
